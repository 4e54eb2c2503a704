import idmap { IdMap }

type Item { number: Int, tag: u32 = 0, link: (u32, u32) = (0, 0) }

Item is Tagged {
  fn get_tag(self) -> u32 { @tag }
  fn set_tag(edit self, tag: u32) { @tag = tag }
  fn get_vacancy(self) -> Vacancy { Vacancy { slot: @link.0, tag: @link.1 } }
  fn set_vacancy(edit self, free: Vacancy) { (@link.0, @link.1) = (free.slot, free.tag) }
}

test "a slab gives out an IdMap's ids, and finds the same values by them" (picks: List<u8?>) {
  var slab = Slab<Item>.new(Item { number: -1 }), map = IdMap<Item>.new(), ids = List<Id<Item>>()
  for number, pick in picks {
    if pick is some(position) and map.size() > 0 {
      id = map.id_at(Int(position) % map.size())
      slab.remove(slab.find(id) else panic("the map has it"))
      _ = map.remove(id)
    } else {
      ids.push(map.add(Item { number }))
      slot = slab.add(Item { number })
      expect ids.last() == slab.id_at(slot)
    }
  }

  for id in ids {
    expect slab.find(id).map(slot => slab.at(slot).number) == map.get(id)?.number
  }
}

test "a made-up id finds nothing, even if it's the next one for a free slot" {
  var slab = Slab<Item>.new(Item { number: -1 })
  slot = slab.add(Item { number: 0 })
  slab.remove(slot)
  number: u64 = each(0, 1, reuse - 1, reuse, u64.max_value() - (reuse - 1), u64.max_value())
  expect slab.find(Id.from_number(number)) is none
}

test "a slot isn't used again after its last tag" {
  var slab = Slab<Item>.new(Item { number: -1 })
  slot = slab.add(Item { number: 0 })
  slab.at(slot).tag = u32.max_value()
  slab.remove(slot)
  expect slab.add(Item { number: 1 }) != slot
}
