test "a scan finds just the cores that are due, whatever the floors have been through" (
  steps: List<(u8, u8?, u8)>,
) {
  var interrupts = Interrupts.new(200), rounds = List.filled(200, no_interrupt), due = List<Int>()
  cores = List.filled_by(200, core => core)
  for (pick, round, last_round) in steps {
    core = Int(pick) % 200
    if round is some(at) { interrupts.set(core, at) } else { interrupts.clear(core) }
    rounds[core] = if round is some(at) { at } else { no_interrupt }
    interrupts.find_due(last_round, edit due)
    expect due == cores.filter(each => rounds[each] <= last_round)
    expect rounds.all(each => interrupts.floor <= each)
  }
}
