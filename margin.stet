// Lines up the tags beside or below the layers, so that any number of leaders can fan out to them.
//
// Each leader slants at 45 degrees until it's level with its tag. The tags are in the order of the
// leaders, and all the slants start together, so no two leaders meet.

// `length` is that of the edge which the leaders cross. A tag takes up `tag_size` along it, and
// the middles of two tags are at least `pitch` apart.
pub data Margin { length: Int, tag_size: Int, pitch: Int }

// `middle` is where the tag goes along the margin, and `depth` is the room to leave for slanting.
pub data Slot { middle: Int, depth: Int }

// Tags that had to make way for each other. `pull` adds up where each would like the first to be.
data Bunch { count: Int, pull: Int }

// Returns a slot for each of the places where a leader enters the margin.
pub fn Margin.slots(self, entries: [Int]) -> List<Slot> {
  require entries.is_sorted()

  claim every slot in result { slot.depth >= 0 }

  var slots = List<Slot>()
  for bunch in @bunches(entries) {
    middles = List.filled_by(bunch.count, at => @start_of(bunch) + at * @pitch)

    // The two margins share the corner, so each keeps to its own side of the diagonal.
    var depth = max(middles[bunch.count - 1] - @tag_size / 2 + @tag_size - @length, 0)
    for at, middle in middles {
      depth = max(depth, (middle - entries[slots.size + at]).abs())
    }

    for middle in middles { slots.push(Slot { middle, depth }) }
  }

  slots
}

fn Margin.bunches(self, entries: [Int]) -> List<Bunch> {
  var bunches = List<Bunch>()
  for entry in entries {
    var bunch = Bunch { count: 1, pull: entry }
    while bunches.last() is some(before)
        and @start_of(bunch) < @start_of(before) + before.count * @pitch {
      pull = before.pull + bunch.pull - bunch.count * before.count * @pitch
      bunch = Bunch { count: before.count + bunch.count, pull }
      _ = bunches.pop()
    }

    bunches.push(bunch)
  }

  bunches
}

// Returns the middle of the first tag. The picture can't grow upward or to the left.
fn Margin.start_of(self, bunch: Bunch) -> Int { max(bunch.pull / bunch.count, @tag_size / 2) }
