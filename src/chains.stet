// Lists of alarms in no particular order, from which any one can be removed in constant time.
//
// The limits that hold a target are in a chain, and so are paused alarms. Neither kind is in a heap
// by deadline, so a chain borrows the `links` that such a heap would use.

part of alarms

type Chain { first: Slot = no_slot }

inline fn Chain.is_empty(self) -> Bool { @first == no_slot }

inline fn Chain.push(edit self, edit alarms: Slab<Alarm>, slot: Slot) {
  alarms.at(slot).links.next = @first
  alarms.at(@first).links.previous = slot
  @first = slot
}

inline fn Chain.remove(edit self, edit alarms: Slab<Alarm>, slot: Slot) {
  (previous, next) = (alarms.at(slot).links.previous, alarms.at(slot).links.next)
  if slot == @first { @first = next } else { alarms.at(previous).links.next = next }
  alarms.at(next).links.previous = previous
}
