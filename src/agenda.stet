// The instants at which a run has something to do, which it takes in order.
//
// Most are known as the run starts, and are sorted once. Only those that turn up later need a heap.

import sorted/numbers
import ./rounds { Instant }

const lanes = 16
const small_batch = 3 * lanes

pub type Agenda {
  pub end: Instant = 0,       // Anything later than this is left out.
  batch: List<Instant> = [],  // Only `next..size` is in use. The rest is spare room.
  next: Size = 0,
  size: Size = 0,
  later: Heap<Instant> = Heap(),
}

pub fn Agenda.new() -> Agenda { Agenda {} }

// Empties the agenda, and makes room for this many calls of `add_unsorted`.
pub inline fn Agenda.restart(edit self, end: Instant, room: Size) {
  (@end, @next, @size) = (end, 0, 0)
  @later.clear()
  if @batch.size < room + lanes { @batch.grow_to(room + lanes, 0) }
}

// Adds an instant with no branch, since it's hard to predict which are late. `sort` has to follow.
pub inline fn Agenda.add_unsorted(edit self, instant: Instant) {
  @batch[@size] = instant
  @size += Int(instant <= @end)
}

pub inline fn Agenda.sort(edit self) {
  if @size > small_batch {
    numbers.sort_ints(edit @batch[..@size])
  } else if @size > 1 {
    sort_by_counting(edit @batch, @size)
  }
}

pub inline fn Agenda.add(edit self, instant: Instant) {
  if instant <= @end { @add_later(instant) }
}

// Removes and returns the first instant after `now`. So one that was added twice only comes once.
pub inline fn Agenda.pop_after(edit self, now: Instant) -> Instant? {
  loop {
    var first = if @next < @size { @batch[@next] } else { Int.max_value() }
    if @later.peek() is some(instant) and instant < first {
      first = instant
      @later.pop((a, b) => a < b)
    } else {
      @next += 1
    }

    if first > @end { return none }
    if first > now { return first }
  }
}

fn Agenda.add_later(edit self, instant: Instant) { @later.push(instant, (a, b) => a < b) }

// Places each of the first `size` instants by counting those before it, which takes no branches.
// Equal ones share a place, and leave zeros after it for `pop_after` to skip.
simd fn sort_by_counting(edit batch: [Instant], size: Size) {
  require size <= small_batch and size + lanes <= batch.size

  var sorted = [0; small_batch]
  for start in 0..size by lanes {
    var row = [0; lanes], places = [0; lanes]
    for lane in 0..lanes { row[lane] = batch[start + lane] }
    for other in batch[..size] {
      for lane in 0..lanes { places[lane] += Int(other < row[lane]) }
    }

    for lane in 0..min(lanes, size - start) { sorted[places[lane]] = batch[start + lane] }
  }

  batch[..size].copy_from(sorted[..size])
}
