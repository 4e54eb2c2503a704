// What becomes of a limit once it has fired: it holds its target, until an extension lets it go.
//
// It gives up its slot in `armed` as any one-shot alarm does, so the ids of later alarms don't
// depend on how long it's kept. From then on its id is looked up in `fired_limits`, even once it's
// armed again in another slot.

part of alarms

pub fn Queue.is_held(self) -> Bool { not @holders.is_empty() }

pub fn Alarms.is_limit(self, place: Place) -> Bool { @at(place).has(limit_flag) }

// Adds to a limit's deadline, and returns where it's now kept. This fires nothing.
pub fn Alarms.extend(
  edit self,
  edit queue: Queue,
  place: Place,
  amount: Amount,
  used: Ticks,
) -> ignorable Place {
  spec before = (old self).at(place)
  spec deadline = before.schedule.deadline + amount
  claim @at(result).is_extended_from(before, amount) and @firings.waiting == old @firings.waiting

  // It lets go exactly when its deadline is beyond the time used.
  claim (result is :held(_)) == (place is :held(_) and deadline <= used)

  match place {
    :armed(slot) => {
      @dequeue(edit queue, slot)
      @armed.at(slot).schedule.extend(amount)
      @enqueue(edit queue, slot)
      place
    }
    :held(slot) => {
      @held.at(slot).schedule.extend(amount)
      if @held.at(slot).schedule.is_due(used) { place } else { :armed(@rearm(edit queue, slot)) }
    }
  }
}

fn Alarms.fire_limit(edit self, edit queue: Queue, slot: Slot, target: Target, used: Ticks) {
  require @armed.at(slot).has(limit_flag)

  spec before = (old @armed).slots()[slot]

  // Each stop has its own firing, and the limit is kept with the deadline that it fired for.
  claim @firings.waiting.size == old @firings.waiting.size + 1
    and @firings.waiting.last()?.alarm == before.id
  claim queue.is_held() and @at(:held(queue.holders.first)).is_extended_from(before, 0)
  claim @has_only_reported(old self, target, used)

  limit = @armed.at(slot)
  @fire(slot, target, used)
  @remove(edit queue, slot)
  @hold(edit queue, limit)
}

fn Alarms.rearm(edit self, edit queue: Queue, held: Slot) -> Slot {
  limit = Alarm { ..@held.at(held), links: Links {}, cutoff_links: Links {} }
  @let_go(edit queue, held)
  slot = @armed.add(limit)
  @enqueue(edit queue, slot)
  @fired_limits[limit.id] = :armed(slot)
  slot
}

fn Alarms.hold(edit self, edit queue: Queue, limit: Alarm) {
  claim queue == Queue { ..old queue, holders: queue.holders } and queue.is_held()

  slot = @held.add(limit)
  queue.holders.push(edit @held, slot)
  @fired_limits[limit.id] = :held(slot)
}

fn Alarms.let_go(edit self, edit queue: Queue, slot: Slot) {
  queue.holders.remove(edit @held, slot)
  @fired_limits.swap_remove(@held.at(slot).id)
  @held.remove(slot)
}

// It's the same limit, with the same tolerance and place among ties, and is due this much later.
spec fn Alarm.is_extended_from(self, before: Alarm, amount: Int) -> Bool {
  (@id, @serial, @owner) == (before.id, before.serial, before.owner)
    and @schedule.deadline == before.schedule.deadline + amount
    and (@schedule.period, @schedule.tolerance)
      == (before.schedule.period, before.schedule.tolerance)
}
