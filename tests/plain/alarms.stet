// The alarms that are set, and the firings that the caller hasn't taken yet.

import idmap { Id, IdMap }
import sorted { SortedMap }
import ./kernel { Action, Firing, Target }
import ./schedule { Schedule }

pub type AlarmId = Id<Alarm>

// `serial` keeps alarms with the same deadline in the order they were set.
pub type Alarm { target: Target, action: Action, schedule: Schedule, tolerance: Int, serial: Int }

// The alarms on one thread or process, by deadline and serial, and the limits that hold it.
pub type Queue { entries: SortedMap<(Int, Int), AlarmId>, holders: Set<AlarmId> = Set() }

pub type Alarms {
  // This only makes ids. An alarm leaves it as it leaves its queue.
  ids: IdMap<Alarm> = IdMap.new(),
  all: Map<AlarmId, Alarm> = Map(),
  pending: List<Firing> = [],
  next_serial: Int = 0,
}

pub fn Queue.new() -> Queue { Queue { entries: SortedMap.new() } }

pub fn Queue.next_deadline(self) -> Int? { @entries.first()?.key.0 }

pub fn Queue.has_due(self, used: Int) -> Bool { @next_deadline() is some(due) and due <= used }

pub fn Queue.is_held(self) -> Bool { not @holders.is_empty() }

pub fn Alarms.new() -> Alarms { Alarms {} }

// Returns the deadline and the tolerance of the alarm that has to fire soonest.
pub fn Alarms.tightest(self, queue: Queue) -> (Int, Int)? {
  var all = List<(Int, Int)>()
  for entry in queue.entries.iter() { all.push((entry.key.0, @all[entry.value].tolerance)) }
  all.min_by(((deadline, tolerance)) => deadline + tolerance)
}

// Returns none if the alarm has ended.
pub fn Alarms.target_of(self, id: AlarmId) -> Target? { @all.get(id)?.target }

pub fn Alarms.is_limit(self, id: AlarmId) -> Bool { @all[id].action is :stop }

pub fn Alarms.is_holding(self, id: AlarmId) -> Bool { @all[id].schedule.deadline() is none }

// A limit that has fired keeps its deadline.
pub fn Alarms.deadline_of(self, id: AlarmId) -> Int {
  @all[id].schedule.deadline() else @all[id].schedule.first
}

pub fn Alarms.add(
  edit self,
  edit queue: Queue,
  target: Target,
  action: Action,
  schedule: Schedule,
  tolerance: Int,
) -> AlarmId {
  alarm = Alarm { target, action, schedule, tolerance, serial: @next_serial }
  @next_serial += 1
  id = @ids.add(alarm)
  @all[id] = alarm
  _ = queue.entries.put(alarm.key(), id)
  id
}

pub fn Alarms.extend(edit self, edit queue: Queue, id: AlarmId, amount: Int, used: Int) {
  was_holding = @is_holding(id)
  edit limit = @all[id]
  if not was_holding { _ = queue.entries.remove(limit.key()) }
  limit.schedule.extend(amount, used)
  if limit.schedule.deadline() is none { return }
  queue.holders.swap_remove(id)
  _ = queue.entries.put(limit.key(), id)
}

pub fn Alarms.remove(edit self, edit queue: Queue, id: AlarmId) {
  _ = queue.entries.remove(@all[id].key())
  @forget(id)
}

pub fn Alarms.remove_all(edit self, edit queue: Queue) {
  while queue.entries.pop_first() is some(entry) { @forget(entry.value) }
  for id in queue.holders { @forget(id) }
}

fn Alarms.forget(edit self, id: AlarmId) {
  _ = @ids.remove(id)
  @all.swap_remove(id)
}

// Fires every alarm in the queue whose deadline `used` has reached.
pub fn Alarms.fire_due(edit self, edit queue: Queue, used: Int) {
  while queue.has_due(used) {
    entry = queue.entries.pop_first() else panic("the queue has a deadline")
    (due, id) = (entry.key.0, entry.value)
    edit alarm = @all[id]
    expiries = alarm.schedule.catch_up(used)

    // An alarm has one pending firing at most, but a limit has one for each stop.
    if alarm.action is :notify and @pending.find_where(firing => firing.alarm == id) is some(at) {
      @pending[at].overruns += expiries
    } else {
      @pending.push(Firing {
        alarm: id,
        target: alarm.target,
        action: alarm.action,
        due,
        used,
        overruns: expiries - 1,
      })
    }

    if alarm.action is :stop {
      _ = @ids.remove(id)
      queue.holders.add(id)
    } else if alarm.schedule.deadline() is none {
      @forget(id)
    } else {
      _ = queue.entries.put(alarm.key(), id)
    }
  }
}

pub fn Alarms.has_firings(self) -> Bool { not @pending.is_empty() }

pub fn Alarms.take_firings(edit self) -> List<Firing> { @pending.take() }

fn Alarm.key(self) -> (Int, Int) {
  (@schedule.deadline() else panic("an alarm leaves its queue after its last expiry"), @serial)
}
