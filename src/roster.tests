test "a roster agrees with a sorted list, as its cores leave" (
  numbers: List<u8>,
  places: List<u8>,
) {
  var cores = numbers.map(number => Int(number))
  var roster = Roster.new(cores)
  roster.sort()
  cores.sort()
  for place in places {
    if cores.is_empty() { break }
    roster.remove(Int(place) % cores.size)
    cores.remove(Int(place) % cores.size)
    expect roster.size == cores.size
      and roster.count_up_to(place) == cores.count(core => core <= place)
    for at, core in cores { expect roster.at(at) == core }
  }

  expect roster.into_list() == cores
}
