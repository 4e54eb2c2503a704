// How the alarms on one target are kept in order, in pairing heaps that link them by slot.
//
// Alarms fire in order of deadline, but a process has to plan for the earliest *cutoff*, which is a
// deadline plus that alarm's tolerance. The two orders are the same until a queue's tolerances
// differ, so only then does it keep a second heap, which lasts until the queue is empty.

part of alarms

// The alarms on one thread or process, as a pairing heap in order of deadline and serial.
pub type Queue {
  root: Slot = no_slot,
  tightest: Slot = no_slot,   // The root of its heap in order of cutoff, if it has one.
  holders: Chain = Chain {},  // The limits that hold its target.
}

type Order = deadline | cutoff

// An alarm's place in a heap or a Chain. In a heap, a first child's `previous` is its parent.
type Links { child: Slot = no_slot, next: Slot = no_slot, previous: Slot = no_slot }

pub fn Queue.new() -> Queue { Queue {} }

pub fn Queue.is_mixed(self) -> Bool { @tightest != no_slot }

// Returns `no_deadline` if the queue is empty.
pub inline fn Alarms.next_deadline(self, queue: Queue) -> Deadline {
  claim result == @first_deadline(queue)

  @armed.at(queue.root).schedule.deadline
}

// Returns the schedule with the earliest cutoff. It has `no_deadline` if the queue is empty.
pub inline fn Alarms.tightest(self, queue: Queue) -> Schedule {
  claim result == @first_by_cutoff(queue)

  @armed.at(if queue.is_mixed() { queue.tightest } else { queue.root }).schedule
}

pub inline fn Alarms.has_due(self, queue: Queue, used: Int) -> Bool {
  @armed.at(queue.root).schedule.is_due(used)
}

// Starts to load the alarms that `fire_due` will read.
pub inline fn Alarms.prefetch(self, queue: Queue) {
  @armed.prefetch(queue.root)
  @armed.prefetch(@armed.at(queue.root).links.child)
}

inline fn Alarms.enqueue(edit self, edit queue: Queue, slot: Slot) {
  claim @has_only_relinked(old self)
  claim every used: Int { @owes_as_much_as(old self, used) }

  if queue.root == no_slot {
    // Any alarms that are paused are still in the second heap.
    if queue.is_mixed() { queue.tightest = @meld(:cutoff, queue.tightest, slot) }
    queue.root = slot
    return
  }

  is_odd = @armed.at(slot).schedule.tolerance != @armed.at(queue.root).schedule.tolerance
  if is_odd and not queue.is_mixed() { queue.tightest = @order_by_cutoff(queue.root) }
  if queue.is_mixed() { queue.tightest = @meld(:cutoff, queue.tightest, slot) }
  queue.root = @meld(:deadline, queue.root, slot)
}

inline fn Alarms.dequeue(edit self, edit queue: Queue, slot: Slot) {
  claim @has_only_relinked(old self)
  claim every used: Int { @owes_as_much_as(old self, used) }

  if queue.is_mixed() { queue.tightest = @detach(:cutoff, queue.tightest, slot) }
  @dequeue_by_deadline(edit queue, slot)
}

// Leaves the alarm in any heap by cutoff.
inline fn Alarms.dequeue_by_deadline(edit self, edit queue: Queue, slot: Slot) {
  claim @has_only_relinked(old self)
  claim every used: Int { @owes_as_much_as(old self, used) }

  if slot == queue.root and @heap_links(:deadline, slot).child == no_slot {
    queue.root = no_slot
  } else {
    queue.root = @detach(:deadline, queue.root, slot)
  }
}

// Mends any heap by cutoff, once this alarm's deadline has changed.
inline fn Alarms.reorder_by_cutoff(edit self, edit queue: Queue, slot: Slot) {
  claim @has_only_relinked(old self)
  claim every used: Int { @owes_as_much_as(old self, used) }

  if not queue.is_mixed() { return }
  rest = @detach(:cutoff, queue.tightest, slot)
  queue.tightest = @attach(:cutoff, rest, slot)
}

// Makes the second heap for alarms that all have one tolerance, as a copy of their first.
fn Alarms.order_by_cutoff(edit self, root: Slot) -> Slot {
  claim @has_only_relinked(old self)

  var rest: List<Slot> = [root]
  while rest.pop() is some(slot) {
    links = @armed.at(slot).links
    @armed.at(slot).cutoff_links = links
    if links.child != no_slot { rest.push(links.child) }
    if links.next != no_slot and slot != root { rest.push(links.next) }
  }

  root
}

// A repeating alarm soon has the rest of its queue under one child, so this is its usual case.
inline fn Alarms.is_still_first(self, root: Slot) -> Bool {
  child = @armed.at(@heap_links(:deadline, root).child)
  child.links.next == no_slot and @armed.at(root).schedule.deadline < child.schedule.deadline
}

// Joins two heaps that aren't empty, and returns the root.
fn Alarms.meld(edit self, order: Order, one: Slot, other: Slot) -> Slot {
  claim @has_only_relinked(old self)

  (root, child) = if @armed.at(one).key(order) < @armed.at(other).key(order) {
    (one, other)
  } else {
    (other, one)
  }

  sibling = replace(edit @heap_links(order, root).child, child)
  @heap_links(order, child).previous = root
  @heap_links(order, child).next = sibling
  @heap_links(order, sibling).previous = child
  root
}

// Adds an alarm to a heap that may be empty, and returns the root.
inline fn Alarms.attach(edit self, order: Order, root: Slot, slot: Slot) -> Slot {
  claim @has_only_relinked(old self) and (result == root or result == slot)
  claim every used: Int { @owes_as_much_as(old self, used) }

  if root == no_slot { slot } else { @meld(order, root, slot) }
}

// Takes an alarm out of a heap, and returns the root of what's left.
fn Alarms.detach(edit self, order: Order, root: Slot, slot: Slot) -> Slot {
  claim @has_only_relinked(old self)

  children = @meld_siblings(order, replace(edit @heap_links(order, slot).child, no_slot))
  if slot == root { return children }

  (previous, next) = (@heap_links(order, slot).previous, @heap_links(order, slot).next)
  edit before = @heap_links(order, previous)
  if before.child == slot { before.child = next } else { before.next = next }
  @heap_links(order, next).previous = previous
  if children == no_slot { root } else { @meld(order, root, children) }
}

// Joins a list of heaps in pairs, and then joins the pairs from the last to the first.
fn Alarms.meld_siblings(edit self, order: Order, first: Slot) -> Slot {
  claim @has_only_relinked(old self)

  var rest = first, pairs = no_slot
  while rest != no_slot {
    (one, other) = (rest, @heap_links(order, rest).next)
    rest = @heap_links(order, other).next
    pair = if other == no_slot { one } else { @meld(order, one, other) }
    @heap_links(order, pair).next = replace(edit pairs, pair)
  }

  var root = pairs
  rest = @heap_links(order, root).next
  while rest != no_slot {
    pair = replace(edit rest, @heap_links(order, rest).next)
    root = @meld(order, root, pair)
  }

  root
}

inline fn Alarms.heap_links(self, order: Order, slot: Slot) -> edit Links {
  if order is :deadline { @armed.at(slot).links } else { @armed.at(slot).cutoff_links }
}

inline fn Alarm.key(self, order: Order) -> (Int, Int) {
  (if order is :deadline { @schedule.deadline } else { @schedule.cutoff() }, @serial)
}

pub spec fn Alarms.first_deadline(self, queue: Queue) -> Int {
  @armed.slots().get(queue.root)?.schedule.deadline else no_deadline
}

pub spec fn Alarms.first_by_cutoff(self, queue: Queue) -> Schedule {
  slot = if queue.tightest == no_slot { queue.root } else { queue.tightest }
  @armed.slots().get(slot)?.schedule else Schedule.empty()
}

spec fn Alarms.has_only_relinked(self, before: Alarms) -> Bool {
  (alarms, earlier) = (@armed.slots(), before.armed.slots())
  alarms.size == earlier.size and every slot, alarm in alarms {
    alarm == Alarm { ..earlier[slot], links: alarm.links, cutoff_links: alarm.cutoff_links }
  }
}
