// Keeps the cables in a channel or a tray from being drawn on top of each other.

// The part of a channel or a tray that one cable runs along.
pub data Stretch { low: Int, high: Int } where low <= high

pub fn Stretch.between(a: Int, b: Int) -> Stretch { Stretch { low: min(a, b), high: max(a, b) } }

// Two cables in one lane are at least this far apart, so that they don't look like one.
const clearance = 4

// Returns a lane for each stretch, from 0. Short ones get the low lanes, which saves crossings.
pub fn assign(stretches: [Stretch]) -> List<Size> {
  shortest_first =
    List.filled_by(stretches.size, i => i).sorted_by(i => stretches[i].high - stretches[i].low)
  var lanes = List<List<Stretch>>(), lane_of = List<Size>.filled(stretches.size, 0)
  for i in shortest_first {
    lane =
      lanes.find_where(taken => taken.all(other => are_clear(other, stretches[i]))) else lanes.size
    lanes.grow_to(lane + 1, [])
    lanes[lane].push(stretches[i])
    lane_of[i] = lane
  }

  lane_of
}

fn are_clear(a: Stretch, b: Stretch) -> Bool {
  a.high + clearance <= b.low or b.high + clearance <= a.low
}

test "a lane is used again once it's clear" {
  expect assign([Stretch.between(0, 100), Stretch.between(40, 10), Stretch.between(60, 70)])
    == [1, 0, 0]
}

test "stretches in one lane never touch" (ends: List<(u8, u8)>) {
  stretches = ends.map(((a, b)) => Stretch.between(a, b))
  lane_of = assign(stretches)
  for i, a in stretches {
    for j, b in stretches[..i] {
      expect lane_of[i] != lane_of[j] or a.high < b.low or b.high < a.low
    }
  }
}
