// Values that each stay in one slot for life, so that they can link to each other by slot.
//
// It gives out the same ids as an IdMap would. But each value holds the tag that tells a live id
// from a stale one, so a lookup only reads one place in memory.

import idmap { Id }

pub type Slot = u32

// This slot holds a placeholder, so that an empty link can be followed without a branch.
pub const no_slot: Slot = 0

// A tag is how many values a slot has held, counting this one, or 0 if the slot is free.
pub trait Tagged {
  get_tag(self) -> u32
  set_tag(edit self, tag: u32)
}

pub type Slab<T: Tagged + Plain> {
  values: List<T>,
  free: List<Id<T>>,  // The next id of each free slot.
} where values.size <= 1 << 32

// An id's number is the slot less one, plus this for each value that the slot held before.
const reuse = 1 << 32

pub fn Slab.new(take placeholder: T) -> Slab<T> {
  var values = List<T>()
  values.push(placeholder)
  Slab { values, free: [] }
}

pub inline fn Slab.at(self, slot: Slot) -> edit T { @values[slot] }

pub inline fn Slab.prefetch(self, slot: Slot) { @values.prefetch(slot) }

// Returns none if the id's value has been removed, or never existed.
pub inline fn Slab.find(self, id: Id<T>) -> Slot? {
  slot = slot_of(id)
  if slot < @values.size and @values[slot].get_tag() == tag_of(id) { Slot(slot) } else { none }
}

pub inline fn Slab.id_at(self, slot: Slot) -> Id<T> {
  Id.from_number(u64(@values[slot].get_tag() - 1) * reuse + u64(slot - 1))
}

pub inline fn Slab.add(edit self, take value: T) -> Slot {
  id = @free.pop() else {
    value.set_tag(1)
    @values.push(value)
    return Slot(@values.size - 1)
  }

  value.set_tag(u32(tag_of(id)))
  @values[slot_of(id)] = value
  Slot(slot_of(id))
}

pub inline fn Slab.remove(edit self, slot: Slot) {
  // A slot that has used up its tags is retired, so that no id is given out twice.
  if @values[slot].get_tag() < u32.max_value() {
    @free.push(Id.from_number(@id_at(slot).number() + reuse))
  }

  @values[slot].set_tag(0)
}

fn slot_of<T>(id: Id<T>) -> Int { Int(id.number() % reuse) + 1 }

fn tag_of<T>(id: Id<T>) -> Int { Int(id.number() / reuse) + 1 }
