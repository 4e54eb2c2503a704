// What becomes of a limit once it has fired: it holds its target.
//
// It gives up its slot in `armed` as any one-shot alarm does, so the ids of later alarms don't
// depend on how long it's kept. From then on its id is looked up in `moved`. The limits that hold
// one target are a list, which uses their links by deadline.

part of alarms

pub fn Queue.is_held(self) -> Bool { @holder != no_slot }

fn Alarms.hold(edit self, edit queue: Queue, limit: Alarm) {
  claim queue == Queue { ..old queue, holder: queue.holder } and queue.is_held()

  slot = @held.add(Alarm { ..limit, by_deadline: Links { next: queue.holder } })
  @held.at(queue.holder).by_deadline.previous = slot
  queue.holder = slot
  @moved[limit.id] = :held(slot)
}

fn Alarms.let_go(edit self, edit queue: Queue, slot: Slot) {
  links = @held.at(slot).by_deadline
  if slot == queue.holder {
    queue.holder = links.next
  } else {
    @held.at(links.previous).by_deadline.next = links.next
  }

  @held.at(links.next).by_deadline.previous = links.previous
  @moved.swap_remove(@held.at(slot).id)
  @held.remove(slot)
}
