import random
import ./layout
import ./site_file

// The bays are slots 1 to 6 of A, slots 8 to 10 of A, and all of B.
const equipment = """
  rack A 10U 50kg
  rack B 6U 25kg depth 600mm
  device tray 1U 1kg in A at 7
  device ups 2U 20kg
  device server 1U 9kg depth 700mm
  device switch 1U 4kg
  device radio 1U 2kg in B
  device battery 3U 15kg
  """

fn start(site: Site) -> Stacking { Stacking(site, Room(site), [[1, 2, 3], [], [4, 5]]) }

// Returns the slots of the loose devices after one exchange, or none if it's refused.
fn after(a: (Size, Size, Size), b: (Size, Size, Size)) -> Text? {
  site = site_file.read(equipment)
  var stacking = start(site)
  first = Span { bay: a.0, start: a.1, end: a.2 }
  second = Span { bay: b.0, start: b.1, end: b.2 }
  if not stacking.exchange(site, Room(site), first, second) { return none }
  stacking.spots[1..].map(spot => "{site.racks[spot.rack].name}{spot.slot}").join(" ")
}

test "spans trade places within a bay, and between bays" {
  expect after((0, 0, 0), (0, 0, 0)) == "A1 A3 A4 B4 B1"
  expect after((0, 0, 1), (0, 2, 3)) == "A3 A2 A1 B4 B1"
  expect after((0, 0, 1), (2, 0, 1)) == "B1 A4 A5 B3 A1"
  expect after((0, 1, 2), (1, 3, 3)) == "A1 A10 A3 B4 B1"
}

test "an exchange is refused for overlap, height, weight, depth or a pin" {
  expect after((0, 0, 2), (0, 1, 3)) is none
  expect after((0, 0, 3), (1, 0, 0)) is none
  expect after((0, 0, 1), (2, 0, 0)) is none
  expect after((0, 1, 2), (2, 0, 1)) is none
  expect after((2, 1, 2), (1, 0, 0)) is none
}

fn any_span(stacking: Stacking, edit rng: random.Rng) -> Span {
  bay = rng.below(stacking.stacks.size)
  end = rng.between(0, stacking.stacks[bay].size)
  Span { bay, start: rng.between(0, end), end }
}

test "any series of exchanges keeps to the rules, and each can be undone" (seed: u32) {
  site = site_file.read(equipment)
  room = Room(site)
  var rng = random.new(seed), stacking = start(site)
  for _ in 0..50 {
    a = any_span(stacking, edit rng)
    b = any_span(stacking, edit rng)
    var changed = copy stacking
    if not changed.exchange(site, room, a, b) { expect changed == stacking }
    expect layout.obeys_rules(site, changed.spots)

    var undone = copy changed
    for bay in [a.bay, b.bay] { undone.copy_bay(room, stacking, bay) }
    expect undone == stacking
    stacking = changed
  }
}
