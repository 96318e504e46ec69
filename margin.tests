const margin = Margin { length: 256, tag_size: 13, pitch: 16 }

test "a tag that has room is level with its leader" {
  expect margin.slots([20, 36, 200]) == [20, 36, 200].map(middle => Slot { middle, depth: 0 })
}

test "crowded tags spread both ways, but not off the top" {
  expect margin.slots([95, 100, 105]) == [84, 100, 116].map(middle => Slot { middle, depth: 11 })
  expect margin.slots([0, 5]) == [6, 22].map(middle => Slot { middle, depth: 17 })
}

test "tags are apart and in order, and each leader has room to reach its own" (places: List<u8>) {
  entries = places.map(place => Int(place)).sorted()
  slots = margin.slots(entries)
  expect slots.size == entries.size
  for at, slot in slots {
    expect slot.middle >= 6 and slot.middle + 7 - 256 <= slot.depth
    expect (slot.middle - entries[at]).abs() <= slot.depth
    if at == 0 { continue }
    before = slots[at - 1]
    expect slot.middle - before.middle >= 16

    // A leader doesn't pass in front of a tag that's nearer the edge than its own.
    if slot.depth > before.depth { expect entries[at] - before.middle >= 15 }
    if slot.depth < before.depth { expect slot.middle - entries[at - 1] >= 15 }
  }
}
