// The instants at which a run has something to do, which it takes in order.
//
// Most are known as the run starts, and are sorted once. Only those that turn up later need a heap.

import sorted/numbers
import ./rounds { Instant }

const lanes = 16
const small_batch = 3 * lanes

pub type Agenda {
  pub readonly end: Instant = 0,  // Anything later than this is left out.
  batch: List<Instant> = [],      // Only `next..size` is in use. The rest is spare room.
  next: Size = 0,
  size: Size = 0,
  later: Heap<Instant> = Heap(),
}
  claim @size <= @batch.size and is_heap(@later.items(), (a, b) => a < b)

pub fn Agenda.new() -> Agenda {
  claim result.end == 0

  Agenda {}
}

// Empties the agenda, and makes room for this many calls of `add_unsorted`.
pub inline fn Agenda.restart(edit self, end: Instant, room: Size) {
  claim @end == end and @is_fresh()

  (@end, @next, @size) = (end, 0, 0)
  @later.clear()
  if @batch.size < room + lanes { @batch.grow_to(room + lanes, 0) }
}

// Adds an instant with no branch, since it's hard to predict which are late. `sort` has to follow.
pub inline fn Agenda.add_unsorted(edit self, instant: Instant) {
  claim if (old self).is_fresh() { @is_fresh() and @covers_all(old self) and @covers(instant) }

  @batch[@size] = instant
  @size += Int(instant <= @end)
}

pub inline fn Agenda.sort(edit self) {
  claim if (old self).is_fresh() { @is_in_order() and @covers_all(old self) }

  if @size > small_batch {
    numbers.sort_ints(edit @batch[..@size])
  } else if @size > 1 {
    sort_by_counting(edit @batch, @size)
  }
}

pub inline fn Agenda.add(edit self, instant: Instant) {
  claim @extends(old self) and @covers(instant)

  if instant <= @end { @add_later(instant) }
}

pub inline fn Agenda.cut_short(edit self, end: Instant) {
  claim @end == end and @is_in_order() == (old self).is_in_order()
  claim every instant: Int {
    if end <= old @end and (old self).covers(instant) { @covers(instant) }
  }

  @end = end
}

// Removes and returns the first instant after `now`. So one that was added twice only comes once.
pub inline fn Agenda.pop_after(edit self, now: Instant) -> Instant? {
  spec is_ready = (old self).is_in_order() and now >= 0
  claim @end == old @end and if result is some(first) { now < first <= @end }

  // It skips nothing, and keeps all that comes later.
  claim if is_ready {
    @is_in_order() and every instant: Int {
      if instant > now and (old self).covers(instant) {
        instant == result or (instant > (result else @end) and @covers(instant))
      }
    }
  }

  loop {
    invariant if is_ready {
      @is_in_order() and every instant: Int {
        if instant > now and (old self).covers(instant) { @covers(instant) }
      }
    }

    spec before = self
    var first = if @next < @size { @batch[@next] } else { Int.max_value() }
    if @later.peek() is some(instant) and instant < first {
      first = instant
      @later.pop((a, b) => a < b)
    } else {
      @next += 1
    }

    prove if is_ready {
      every instant: Int {
        if instant > 0 and before.has(instant) {
          instant == first or (instant > first and @has(instant))
        }
      }
    }

    if first > @end { return none }
    if first > now { return first }
  }
}

fn Agenda.add_later(edit self, instant: Instant) { @later.push(instant, (a, b) => a < b) }

// Places each of the first `size` instants by counting those before it, which takes no branches.
// Equal ones share a place, and leave zeros after it for `pop_after` to skip.
simd fn sort_by_counting(edit batch: [Instant], size: Size) {
  require size <= small_batch and size + lanes <= batch.size
  spec items = (old batch)[..size]
  claim is_sorted_but_for_zeros(batch[..size]) and every item in items { batch[..size].has(item) }

  var sorted = [0; small_batch]
  for start in 0..size by lanes {
    var row = [0; lanes], places = [0; lanes]
    for lane in 0..lanes { row[lane] = batch[start + lane] }
    for counted, other in batch[..size] {
      invariant every lane in 0..lanes {
        places[lane] == items[..counted].count(item => item < row[lane])
      }

      for lane in 0..lanes { places[lane] += Int(other < row[lane]) }
    }

    for lane in 0..min(lanes, size - start) {
      invariant has_placed(sorted, items, start + lane)

      sorted[places[lane]] = batch[start + lane]
    }
  }

  batch[..size].copy_from(sorted[..size])
  prove every item in items { batch[..size][place_of(item, items)] == item }
}

// The run either comes to this instant, or ends before it. No run comes to instant 0.
pub spec fn Agenda.covers(self, instant: Int) -> Bool {
  opaque

  claim if instant <= 0 or instant > @end { result }

  instant <= 0 or instant > @end or @has(instant)
}

pub spec fn Agenda.covers_all(self, before: Agenda) -> Bool {
  @end == before.end and every instant: Int {
    if before.covers(instant) { @covers(instant) }
  }
}

pub spec fn Agenda.extends(self, before: Agenda) -> Bool {
  @covers_all(before) and @is_in_order() == before.is_in_order()
}

// Nothing has been taken since the restart.
pub spec fn Agenda.is_fresh(self) -> Bool { @next == 0 }

pub spec fn Agenda.is_in_order(self) -> Bool {
  opaque

  is_sorted_but_for_zeros(@batch[..@size])
}

spec fn Agenda.has(self, instant: Int) -> Bool {
  @later.items().has(instant) or any at in @next..@size { @batch[at] == instant }
}

spec fn is_sorted_but_for_zeros(batch: [Int]) -> Bool {
  every later in 0..batch.size {
    every earlier in 0..later {
      batch[later] == 0 or batch[earlier] == 0 or batch[earlier] <= batch[later]
    }
  }
}

// The first `count` items are in their places, and the other places hold zeros.
spec fn has_placed(sorted: [Int], items: [Int], count: Int) -> Bool {
  (every at in 0..min(count, items.size) { sorted.get(place_of(items[at], items)) == items[at] })
    and every place, item in sorted { item == 0 or place == place_of(item, items) }
}

spec fn place_of(item: Int, items: [Int]) -> Int {
  opaque

  claim result >= 0 and if items.has(item) { result < items.size }

  items.count(other => other < item)
}

proof fn places_are_in_order(low: Int, high: Int, items: [Int]) {
  about place_of(low, items), place_of(high, items)
  claim if low < high {
    place_of(low, items) + Int(items.has(low)) <= place_of(high, items)
  }
}
