// The alarms that are set, and the firings that the caller hasn't taken yet.

import idmap { Id, IdMap }
import sorted { SortedMap }
import ./kernel { Action, Firing, Target }
import ./schedule { Schedule }

pub type AlarmId = Id<Alarm>

// `serial` keeps alarms with the same deadline in the order they were set.
pub type Alarm { target: Target, action: Action, schedule: Schedule, tolerance: Int, serial: Int }

// The alarms on one thread or process, by deadline and serial.
pub type Queue { entries: SortedMap<(Int, Int), AlarmId> }

pub type Alarms {
  armed: IdMap<Alarm> = IdMap.new(),
  pending: Map<AlarmId, Firing> = Map(),
  next_serial: Int = 0,
}

pub fn Queue.new() -> Queue { Queue { entries: SortedMap.new() } }

pub fn Queue.next_deadline(self) -> Int? { @entries.first()?.key.0 }

pub fn Queue.has_due(self, used: Int) -> Bool { @next_deadline() is some(due) and due <= used }

pub fn Alarms.new() -> Alarms { Alarms {} }

// Returns the deadline and the tolerance of the alarm that has to fire soonest.
pub fn Alarms.tightest(self, queue: Queue) -> (Int, Int)? {
  var all = List<(Int, Int)>()
  for entry in queue.entries.iter() { all.push((entry.key.0, @armed.at(entry.value).tolerance)) }
  all.min_by(((deadline, tolerance)) => deadline + tolerance)
}

// Returns none if the alarm is no longer set.
pub fn Alarms.target_of(self, id: AlarmId) -> Target? { @armed.get(id)?.target }

pub fn Alarms.add(
  edit self,
  edit queue: Queue,
  target: Target,
  action: Action,
  schedule: Schedule,
  tolerance: Int,
) -> AlarmId {
  alarm = Alarm { target, action, schedule, tolerance, serial: @next_serial }
  @next_serial += 1
  id = @armed.add(alarm)
  _ = queue.entries.put(alarm.key(), id)
  id
}

pub fn Alarms.remove(edit self, edit queue: Queue, id: AlarmId) {
  _ = queue.entries.remove(@armed.at(id).key())
  _ = @armed.remove(id)
}

pub fn Alarms.remove_all(edit self, edit queue: Queue) {
  while queue.entries.pop_first() is some(entry) { _ = @armed.remove(entry.value) }
}

// Fires every alarm in the queue whose deadline `used` has reached. Returns true if one was a
// limit.
pub fn Alarms.fire_due(edit self, edit queue: Queue, used: Int) -> Bool {
  var has_hit_limit = false
  while queue.has_due(used) {
    entry = queue.entries.pop_first() else panic("the queue has a deadline")
    (due, id) = (entry.key.0, entry.value)
    edit alarm = @armed.at(id)
    expiries = alarm.schedule.catch_up(used)
    if alarm.action is :stop { has_hit_limit = true }

    // An alarm has one pending firing at most, so a caller who's slow to take them costs no memory.
    if edit @pending.get(id) is some(firing) {
      firing.overruns += expiries
    } else {
      @pending[id] = Firing {
        alarm: id,
        target: alarm.target,
        action: alarm.action,
        due,
        used,
        overruns: expiries - 1,
      }
    }

    if alarm.schedule.deadline() is none {
      _ = @armed.remove(id)
    } else {
      _ = queue.entries.put(alarm.key(), id)
    }
  }

  has_hit_limit
}

pub fn Alarms.has_firings(self) -> Bool { not @pending.is_empty() }

pub fn Alarms.take_firings(edit self) -> List<Firing> {
  if @pending.is_empty() { return [] }
  replace(edit @pending, Map()).values()
}

fn Alarm.key(self) -> (Int, Int) {
  (@schedule.deadline() else panic("an alarm is removed after its last expiry"), @serial)
}
