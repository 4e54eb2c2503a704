// The firings that are waiting for the caller to take them.
//
// An alarm has no more than one here, and its later periods become that one's overruns. So a caller
// who's slow to take them costs no memory. Only a limit can have several, one for each stop.

import ../cpualarm { AlarmId, Firing }

// How many firings came before this one. An alarm keeps its latest, to find that firing again. It
// wraps, which is harmless, since the firing that it finds has to be that alarm's own.
pub type FiringNumber = u32

pub type Firings { pub readonly waiting: List<Firing> = [], first_number: FiringNumber = 0 }

// The list starts with this much room, so that it seldom has to grow.
const usual_firings = 32

pub fn Firings.new() -> Firings { Firings {} }

// Says whether an alarm's latest firing has yet to be taken.
inline fn Firings.is_waiting(self, alarm: AlarmId, latest: FiringNumber) -> Bool {
  position = @position_of(latest)
  position < @waiting.size and @waiting[position].alarm == alarm
}

// Adds a firing, or adds it to the overruns of its alarm's latest one, if that's still waiting.
// Returns true if it was an overrun.
pub inline fn Firings.report(edit self, firing: Firing, edit latest: FiringNumber) -> Bool {
  spec was_waiting = firing.action is :notify
    and (old @waiting).get(old latest -% old @first_number)?.alarm == firing.alarm
  claim result == was_waiting
  claim @waiting.size == old @waiting.size + Int(not was_waiting)
    and (was_waiting or @waiting.last() == firing)
  claim @waiting.get(latest -% @first_number)?.alarm == firing.alarm
    and keeps_firings(old @waiting, @waiting)
  claim every id: AlarmId {
    reported(@waiting, id)
      == reported(old @waiting, id) + if id == firing.alarm { 1 + firing.overruns } else { 0 }
  }

  if firing.action is :notify and @is_waiting(firing.alarm, latest) {
    @waiting[@position_of(latest)].overruns += 1 + firing.overruns
    return true
  }

  latest = @first_number +% u32(@waiting.size)
  if @waiting.is_empty() { @waiting.reserve(usual_firings) }
  @waiting.push(firing)
  false
}

pub fn Firings.take_all(edit self) -> List<Firing> {
  claim result == old @waiting and @waiting.is_empty()

  @first_number = @first_number +% u32.wrap(@waiting.size)
  @waiting.take()
}

inline fn Firings.position_of(self, number: FiringNumber) -> u32 { number -% @first_number }

// An alarm's firings plus its overruns.
pub spec fn reported(firings: [Firing], id: AlarmId) -> Int {
  opaque

  firings.sum(firing => if firing.alarm == id { 1 + firing.overruns } else { 0 })
}

// Only their overruns may differ.
pub spec fn keeps_firings(before: [Firing], after: [Firing]) -> Bool {
  before.size <= after.size and every at, firing in before {
    after[at] == Firing { ..firing, overruns: after[at].overruns }
  }
}
