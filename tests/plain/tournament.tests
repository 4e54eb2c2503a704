test "the winner is the first of the smallest keys" (
  first: u8,
  rest: List<u8>,
  changes: List<(u8, u8)>,
) {
  var keys = [first] + rest, tree = Tournament.new(1 + rest.size)
  tree.set_all(keys.size, index => keys[index])
  for (pick, key) in changes {
    index = Int(pick) % keys.size
    keys[index] = key
    tree.set(index, key)
    expect tree.winner() == keys.find_min_by(each => each)
    expect tree.smallest() == keys[tree.winner()]
  }
}
