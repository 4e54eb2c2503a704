// A gang's cores. Once they're sorted, any of them can be found or removed in logarithmic time.
//
// Most gangs never lose a core, so a roster starts as a plain list. The first removal turns it into
// a row of seats, which is read as a binary tree: the middle seat is the root, and the seats on
// each side are its subtrees. A core that leaves only empties its seat.

import sorted/numbers

pub type Roster {
  pub readonly size: Size,
  layout: Layout,
  pub readonly cores: ProofOnly<List<Int>>,
}
  claim @size == @cores.size and @layout.holds(@cores)

type Layout = plain(List<Int>) | tree(List<Seat>)

// `gaps` counts the empty seats in its left subtree.
type Seat { core: Int, is_taken: Bool = true, gaps: u32 = 0 }

pub inline fn Roster.new(take cores: List<Int>) -> Roster {
  claim result.cores == old cores

  Roster { size: cores.size, cores: proof_only(cores), layout: :plain(cores) }
}

pub fn Roster.sort(edit self) {
  claim is_ascending(@cores) and is_permutation(@cores, old @cores)

  if edit @layout is :plain(cores) {
    numbers.sort_ints(edit cores)
    @cores = proof_only(cores)
  }
}

pub inline fn Roster.at(self, place: Int) -> Int {
  claim if 0 <= place < @size { result == @cores[place] }

  match @layout {
    :plain(cores) => cores[place]
    :tree(seats) => core_at(seats, place)
  }
}

pub inline fn Roster.count_up_to(self, last: Int) -> Int {
  claim if is_ascending(@cores) { is_count_up_to(@cores, last, result) }

  match @layout {
    :plain(cores) => cores.partition_point(core => core <= last)
    :tree(seats) => count_seated_up_to(seats, last)
  }
}

// The roster has to be sorted.
pub fn Roster.remove(edit self, place: Int) {
  require 0 <= place < @size
  claim @cores == (old @cores).without(place)

  if @layout is :plain(cores) {
    if not cores.is_sorted() { panic("a roster is sorted before a core leaves") }
    seats = cores.map(core => Seat { core })
    proof a_full_row_is_a_tree(seats, cores)
    @layout = :tree(seats)
  }

  if edit @layout is :tree(seats) { empty_seat(edit seats, place) }
  @size -= 1
  @cores = proof_only(@cores.without(place))
}

pub inline fn Roster.into_list(take self) -> List<Int> {
  claim result == old @cores

  match take @layout {
    :plain(cores) => cores
    :tree(seats) => {
      var cores = List<Int>()
      add_seated(edit cores, seats)
      cores
    }
  }
}

// allow(may-not-terminate): each call has half as many seats.
fn core_at(seats: [Seat], place: Int) -> Int {
  claim if is_tree(seats) and 0 <= place < seated(seats).size { result == seated(seats)[place] }

  middle = seats.size / 2
  root = seats[middle]
  before = middle - root.gaps
  if place < before { return core_at(seats[..middle], place) }
  if place == before and root.is_taken { return root.core }
  core_at(seats[middle + 1..], place - before - Int(root.is_taken))
}

// allow(may-not-terminate): each call has half as many seats.
fn count_seated_up_to(seats: [Seat], last: Int) -> Int {
  claim if is_tree(seats) { is_count_up_to(seated(seats), last, result) }

  middle = seats.size / 2
  root = seats.get(middle) else return 0
  if last < root.core { return count_seated_up_to(seats[..middle], last) }
  middle - root.gaps + Int(root.is_taken) + count_seated_up_to(seats[middle + 1..], last)
}

// allow(may-not-terminate): each call has half as many seats.
fn empty_seat(edit seats: [Seat], place: Int) {
  claim if is_tree(old seats) and 0 <= place < seated(old seats).size {
    is_tree(seats) and seated(seats) == seated(old seats).without(place)
  }

  middle = seats.size / 2
  root = seats[middle]
  before = middle - root.gaps
  if place < before {
    seats[middle].gaps += 1
    empty_seat(edit seats[..middle], place)
  } else if place == before and root.is_taken {
    seats[middle].is_taken = false
  } else {
    empty_seat(edit seats[middle + 1..], place - before - Int(root.is_taken))
  }
}

// allow(may-not-terminate): each call has half as many seats.
fn add_seated(edit cores: List<Int>, seats: [Seat]) {
  claim cores == old cores + seated(seats)

  middle = seats.size / 2
  root = seats.get(middle) else return
  add_seated(edit cores, seats[..middle])
  if root.is_taken { cores.push(root.core) }
  add_seated(edit cores, seats[middle + 1..])
}

pub spec fn is_ascending(cores: [Int]) -> Bool {
  every later in 0..cores.size {
    every earlier in 0..later { cores[earlier] <= cores[later] }
  }
}

pub spec fn is_count_up_to(cores: [Int], last: Int, count: Int) -> Bool {
  0 <= count <= cores.size and every at, core in cores { (at < count) == (core <= last) }
}

spec fn Layout.holds(self, cores: [Int]) -> Bool {
  opaque

  match self {
    :plain(own) => own == cores
    :tree(seats) => is_tree(seats) and seated(seats) == cores and is_ascending(cores)
  }
}

spec fn seated(seats: [Seat]) -> [Int] {
  if seats.size == 0 { return [] }
  middle = seats.size / 2
  own: [Int] = if seats[middle].is_taken { [seats[middle].core] } else { [] }
  seated(seats[..middle]) + own + seated(seats[middle + 1..])
}

spec fn is_tree(seats: [Seat]) -> Bool {
  if seats.size == 0 { return true }
  middle = seats.size / 2
  (left, root, right) = (seats[..middle], seats[middle], seats[middle + 1..])
  is_tree(left)
    and is_tree(right)
    and root.gaps == middle - seated(left).size
    and (every core in seated(left) { core <= root.core })
    and every core in seated(right) { core >= root.core }
}

proof fn a_full_row_is_a_tree(seats: [Seat], cores: [Int]) {
  require is_ascending(cores) and seats.size == cores.size
  require every at, seat in seats { seat.core == cores[at] and seat.is_taken and seat.gaps == 0 }
  claim is_tree(seats) and seated(seats) == cores

  if seats.size > 0 {
    middle = seats.size / 2
    a_full_row_is_a_tree(seats[..middle], cores[..middle])
    a_full_row_is_a_tree(seats[middle + 1..], cores[middle + 1..])
  }
}
