// Values that each stay in one slot for life, so that they can link to each other by slot.
//
// It gives out the same ids as an IdMap would. But each value holds the tag that tells a live id
// from a stale one, so a lookup only reads one place in memory.

import idmap { Id }

pub type Slot = u32

// This slot holds a placeholder, so that an empty link can be followed without a branch.
pub const no_slot: Slot = 0

// A free slot, and the tag that its next value will get.
pub data Vacancy { slot: Slot, tag: u32 }

pub trait Tagged {
  // A tag is how many values a slot has held, counting this one, or 0 if the slot is free.
  get_tag(self) -> u32
  set_tag(edit self, tag: u32)

  // A value that has been removed keeps the next vacancy, in any two fields that it likes.
  get_vacancy(self) -> Vacancy
  set_vacancy(edit self, vacancy: Vacancy)
}

pub type Slab<T: Tagged + Plain> { values: List<T>, vacancy: Vacancy }
  where 1 <= values.size <= 1 << 32

// An id's number is the slot less one, plus this for each value that the slot held before.
const reuse = 1 << 32

pub fn Slab.new(take placeholder: T) -> Slab<T> {
  var values = List<T>()
  values.push(placeholder)
  Slab { values, vacancy: Vacancy { slot: no_slot, tag: 0 } }
}

pub inline fn Slab.at(self, slot: Slot) -> edit T { @values[slot] }

pub inline fn Slab.prefetch(self, slot: Slot) { @values.prefetch(slot) }

// Returns none if the id's value has been removed, or never existed.
pub inline fn Slab.find(self, id: Id<T>) -> Slot? {
  slot = slot_of(id)
  if slot < @values.size and @values[slot].get_tag() == tag_of(id) { Slot(slot) } else { none }
}

pub inline fn Slab.id_at(self, slot: Slot) -> Id<T> {
  Id.from_number(u64(@values[slot].get_tag() - 1) * reuse + u64(slot - 1))
}

pub inline fn Slab.add(edit self, take value: T) -> Slot {
  (slot, tag) = (@vacancy.slot, @vacancy.tag)
  if slot == no_slot {
    value.set_tag(1)
    @values.push(value)
    return Slot(@values.size - 1)
  }

  if @values[slot].get_tag() != 0 { panic("a vacant slot holds no value") }
  @vacancy = @values[slot].get_vacancy()
  value.set_tag(tag)
  @values[slot] = value
  slot
}

pub inline fn Slab.remove(edit self, slot: Slot) {
  tag = @values[slot].get_tag()
  @values[slot].set_tag(0)

  // A slot that has used up its tags is retired, so that no id is given out twice.
  if tag < u32.max_value() {
    @values[slot].set_vacancy(@vacancy)
    @vacancy = Vacancy { slot, tag: tag + 1 }
  }
}

pub spec fn Slab.slots(self) -> [T] { @values }

fn slot_of<T>(id: Id<T>) -> Int { Int(id.number() % reuse) + 1 }

fn tag_of<T>(id: Id<T>) -> Int { Int(id.number() / reuse) + 1 }
