import random

test "each instant up to the end comes once, in order" (seed: u32, size: u8, later: List<u8>) {
  var rng = random.new(seed), agenda = Agenda.new(), added = Set<Int>()
  end = rng.below(256)
  agenda.restart(end, size)
  for _ in 0..size {
    instant = rng.below(256)
    agenda.add_unsorted(instant)
    added.add(instant)
  }

  agenda.sort()
  for instant in later {
    agenda.add(instant)
    added.add(instant)
  }

  var now = 0
  for instant in 1..=end {
    if added.has(instant) {
      expect agenda.pop_after(now) == instant
      now = instant
    }
  }

  expect agenda.pop_after(now) is none
}
