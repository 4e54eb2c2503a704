// A tournament tree, which finds the smallest of a fixed number of keys as they change.

// The root is node 1, and node n holds the smaller of nodes 2n and 2n + 1. The keys start at node
// `leaves`, which is a power of two so that they're in order from left to right.
pub type Tournament { nodes: List<Int>, leaves: Int }

// Makes a tree whose keys are all the largest Int.
pub fn Tournament.new(size: Int) -> Tournament {
  leaves = 1 << u64(size - 1).bit_width()
  Tournament { nodes: List.filled(2 * leaves, Int.max_value()), leaves }
}

pub fn Tournament.smallest(self) -> Int { @nodes[1] }

// Returns the first index that has the smallest key.
pub fn Tournament.winner(self) -> Int {
  var node = 1
  while node < @leaves { node = 2 * node + Int(@nodes[2 * node] != @nodes[1]) }
  node - @leaves
}

pub fn Tournament.set(edit self, index: Int, key: Int) {
  var node = @leaves + index, smallest = key
  while node > 0 and @nodes[node] != smallest {
    @nodes[node] = smallest
    smallest = min(smallest, @nodes[node ^ 1])
    node /= 2
  }
}

// Sets the first `count` keys, in linear time.
pub fn Tournament.set_all(edit self, count: Int, key_at: fn(Int) -> Int) {
  for index in 0..count { @nodes[@leaves + index] = key_at(index) }
  for node in reverse 1..@leaves { @nodes[node] = min(@nodes[2 * node], @nodes[2 * node + 1]) }
}
