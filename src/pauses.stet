// How a process's loose alarms sit out the sums that its tighter ones take during a run.
//
// While an alarm's firing waits, a sum can only add to its overruns and put off its cutoff. So at
// an overrun it's paused: it leaves the heap by deadline, and sums no longer find it due. It stays
// in the heap by cutoff, where it can only be too early, and it catches up if it comes first there.
// So the process plans for the same cutoffs as if nothing were paused.

part of alarms

// The paused alarms of one process, and the total that its latest check found.
type Pause { alarms: Chain = Chain {}, checked: Ticks = 0 }

// Does what `fire_due` does, for a process whose tolerances differ. `unpause_all` has to follow.
pub fn Alarms.fire_or_pause(
  edit self,
  edit queue: Queue,
  process: Slot,
  target: Target,
  used: Ticks,
) -> Bool {
  claim not @has_due(queue, used) and @has_only_reported(old self, target, used)
  claim queue.is_held() == (result or (old queue).is_held())

  var has_hit_limit = false
  while @has_due(queue, used) {
    // The alarm that this sum was for would most likely have to be unpaused at once.
    if queue.root != queue.tightest and @can_only_overrun(queue.root) {
      @fire(queue.root, target, used)
      @pause(edit queue, queue.root)
    } else if @fire_first(edit queue, target, used) {
      has_hit_limit = true
    }
  }

  while @armed.at(queue.tightest).is_paused { @unpause(edit queue, queue.tightest, target, used) }

  if edit @pauses.get(process) is some(pause) { pause.checked = used }
  has_hit_limit
}

// Returns a process that `unpause_all` has to be given, or none if there are no more.
pub inline fn Alarms.any_pausing_process(self) -> Slot? {
  if @pauses.is_empty() { none } else { @pauses.key_at(0) }
}

// Brings a process's paused alarms up to its latest check, and puts them back in its queue.
pub fn Alarms.unpause_all(edit self, edit queue: Queue, process: Slot, target: Target) {
  claim @has_only_reported(old self, target, (old @pauses).get(process)?.checked else 0)

  used = @pauses.get(process)?.checked else return
  while not @pauses[process].alarms.is_empty() {
    @unpause(edit queue, @pauses[process].alarms.first, target, used)
  }

  @pauses.swap_remove(process)
}

inline fn Alarms.can_only_overrun(self, slot: Slot) -> Bool {
  alarm = @armed.at(slot)
  alarm.schedule.period != 0 and @firings.is_waiting(alarm.id, alarm.last_firing)
}

// Pauses an alarm that has just fired.
fn Alarms.pause(edit self, edit queue: Queue, slot: Slot) {
  claim every used: Int { @owes_as_much_as(old self, used) }

  queue.root = @detach(:deadline, queue.root, slot)
  @move_cutoff(edit queue, slot)
  @armed.at(slot).is_paused = true
  @pauses.get_or_insert(@armed.at(slot).owner, Pause {}).alarms.push(edit @armed, slot)
}

fn Alarms.unpause(edit self, edit queue: Queue, slot: Slot, target: Target, used: Ticks) {
  claim not @armed.at(slot).schedule.is_due(used) and @has_only_reported(old self, target, used)
  claim if not (old self).has_due(old queue, used) { not @has_due(queue, used) }

  @unlink_paused(slot)
  if @armed.at(slot).schedule.is_due(used) {
    @fire(slot, target, used)
    @move_cutoff(edit queue, slot)
  }

  queue.root = @attach(:deadline, queue.root, slot)
}

inline fn Alarms.unlink_paused(edit self, slot: Slot) {
  claim every used: Int { @owes_as_much_as(old self, used) }

  @pauses[@armed.at(slot).owner].alarms.remove(edit @armed, slot)
  @armed.at(slot).is_paused = false
}

inline fn Alarms.move_cutoff(edit self, edit queue: Queue, slot: Slot) {
  claim @has_only_relinked(old self)
  claim every used: Int { @owes_as_much_as(old self, used) }

  rest = @detach(:cutoff, queue.tightest, slot)
  queue.tightest = @attach(:cutoff, rest, slot)
}
