import ./fit
import ./layout
import ./samples
import ./site_file

fn start_for(site: Site) -> Stacking { Stacking(site, Room(site), fit.share_out(site, Room(site))) }

fn search_in(site: Site, favor: Favor = :balance) -> List<Spot> {
  best_layout(site, Room(site), start_for(site), Options { favor, moves_per_device: 1000 })
}

// Returns each device's place, as in "A1 B3".
fn places(text: Str, favor: Favor = :balance) -> Text {
  site = site_file.read(text)
  search_in(site, favor).map(spot => "{site.racks[spot.rack].name}{spot.slot}").join(" ")
}

test "with no cables, the heaviest device is lowest" {
  expect places("rack A 9U 99kg\ndevice a 1U 2kg\ndevice b 1U 30kg\ndevice c 1U 9kg") == "A3 A1 A2"
}

const hanging = """
  rack A 20U 99kg
  stock cat6 data 0.5m 1m 2m
  device panel 1U 1kg in A at 20
    front cat6 1..4
  device switch 1U 5kg
    front cat6 1..4
  slack 0m
  connect panel:1..4 switch:1..4
  """

test "cables lift a light device, unless weight is favored" {
  expect places(hanging) == "A20 A19"
  expect places(hanging, :weight) == "A20 A1"
}

test "a heavy device is lifted just as far as it takes for its cable to reach" {
  // The longest cable goes 871.3 mm sideways, which leaves room for two slots of height.
  expect places(hanging.replace("5kg", "90kg").replace(" 2m", ""), :weight) == "A20 A18"
}

const example: Str = embed "../examples/mine.rack"

// The devices that have an empty slot just below them, by their positions in the site's list.
fn over_a_gap(site: Site, spots: [Spot]) -> List<Int> {
  List.filled_by(spots.size, i => i).filter(i => {
    spots[i].slot > 1
      and not (any j in 0..spots.size {
        spots[j].rack == spots[i].rack and spots[j].slot + site.devices[j].height == spots[i].slot
      })
  })
}

test "light panels with no cables aren't left above an empty slot" {
  set_time_limit(120s)
  panels = List.filled_by(3, i => "device brush{i} 1U 0.4kg\n")
  site = site_file.read("{example}{panels.join("")}")
  options = Options { favor: :cables, seed: 4 }
  spots = best_layout(site, Room(site), start_for(site), options)
  expect over_a_gap(site, spots).all(i => not site.devices[i].name.starts_with("brush"))
}

// The search gets so few moves that it can't be relied on to come across a good layout.
test "no device is left where one step down would be better" (seed: u32, favor: Favor) {
  site = samples.generate(seed).site
  spots = best_layout(site, Room(site), start_for(site), Options { favor, moves_per_device: 2 })
  found = score.of_layout(site, spots, favor)
  for i in over_a_gap(site, spots) {
    if site.devices[i].pin is :at(_) { continue }
    expect site.connections.any(cable => cable.device_ports().any(end => end.device == i))

    var lowered = copy spots
    lowered[i].slot -= 1
    expect score.of_layout(site, lowered, favor) > found
  }

  for upper, above in spots {
    for lower, below in spots {
      if above != (Spot { ..below, slot: below.slot + site.devices[lower].height }) { continue }
      var traded = copy spots
      traded[upper].slot = below.slot
      traded[lower].slot = below.slot + site.devices[upper].height
      expect not layout.obeys_rules(site, traded) or score.of_layout(site, traded, favor) >= found
    }
  }
}

type Few = Int where 0 <= it <= 3
type Height = Int where 1 <= it <= 2

data Small {
  devices: [(Height, u8); 4],
  links: [(Few, Few); 5],
  is_pinned: Bool,
  feeds: [(Few, site.Side)?; 2],
}

fn small_site(small: Small) -> Site {
  var text = "rack A 5U 60kg\nrack B 4U 60kg\nstock cat6 data 0.5m 1m 1.5m 3m\nslack 100mm\n"
  for i, (height, weight) in small.devices {
    pin = if small.is_pinned and i == 0 { "in A at 3" } else { "" }
    text.add("device d{i} {height}U {weight % 30}kg {pin}\nfront cat6 0..11\n")
  }

  for i, (from, to) in small.links { text.add("connect d{from}:{i} d{to}:{i + 5}\n") }
  for i, feed in small.feeds {
    (device, side) = feed else continue
    (near, far) = ("d{device}:{i + 10}", "o{i}:1")
    text.add("outside o{i} {side} 0.5m cat6 1\n")
    text.add(if i == 0 { "connect {near} {far}\n" } else { "connect {far} {near}\n" })
  }

  site_file.read(text)
}

test "on a small site, no layout at all scores better than the one found" (small: Small) {
  set_time_limit(120s)
  site = small_site(small)
  var best: Score? = none
  for choice in 0..9.pow(4) {
    spots = List.filled_by(4, device => {
      place = choice / 9.pow(device) % 9
      Spot { rack: place / 5, slot: place % 5 + 1 }
    })

    if not layout.obeys_rules(site, spots) { continue }
    total = score.of_layout(site, spots, :balance)
    best = min(best else total, total)
  }

  found = search_in(site)
  expect layout.obeys_rules(site, found)
  expect score.of_layout(site, found, :balance) == best
}

test "the running score stays equal to one that's worked out afresh" (small: Small, seed: u32) {
  site = small_site(small)
  room = Room(site)
  problem = Problem.new(site, room, :balance)
  var search = Search.new(problem, start_for(site), random.new(seed))
  for _ in 0..100 {
    _ = search.try_move(problem, 500_000.0, 1.0)
    expect search.score == score.of_layout(site, search.current.spots, :balance)
    expect search.trial == search.current
  }
}

test "groups that start out interleaved in one rack get a rack each" {
  var text = "rack A 20U 900kg\nrack B 20U 900kg\nstock cat6 data 1m 2m 9m\nslack 0m\n"
  for group in 0..2 { text.add("device hub{group} 1U 5kg\nfront cat6 0..99\n") }
  for i in 0..16 {
    text.add("device s{i} 1U {10 + i}kg\nfront cat6 0..5\n")
    text.add("connect s{i}:0..5 hub{i % 2}:{6 * i}..{6 * i + 5}\n")
  }

  // The search is kept cold, so that it can't get there by melting everything.
  site = site_file.read(text)
  room = Room(site)
  problem = Problem.new(site, room, :balance)
  var search = Search.new(problem, start_for(site), random.new(each(1, 2, 3)))
  for _ in 0..20_000 { _ = search.try_move(problem, 0.0, 1.0) }

  racks = search.best.stacking.spots.map(spot => spot.rack)
  expect racks[0] != racks[1] and every i in 0..16 { racks[2 + i] == racks[i % 2] }
}

test "a rescue brings chains of short cables into reach, though other cables pull them apart" {
  var text =
    "rack A 14U 900kg\nrack B 14U 900kg\nstock dac data 1.3m\nstock cat6 data 9m\nslack 0m\n"
  for i in 0..20 {
    text.add("device d{i} 1U {2 + i * 7 % 19}kg depth full\nrear dac a b\nrear cat6 c d\n")
  }

  for i in 2..20 { text.add("connect d{i - 2}:a d{i}:b\n") }
  for i in 1..20 { text.add("connect d{i - 1}:c d{i}:d\n") }

  site = site_file.read(text)
  room = Room(site)
  expect score.of_layout(site, start_for(site).spots, :balance).shortfall > 0
  found = rescue(Problem.new(site, room, :balance), start_for(site), 50_000, random.new(each(1, 2)))
  expect layout.obeys_rules(site, found.stacking.spots)
  expect score.of_layout(site, found.stacking.spots, :balance).shortfall == 0
}

// Two or three racks with no free slot, and up to 30 devices. It's made around a layout that works,
// with groups that are joined by cables too short to go between racks.
data Full { seed: u32, has_no_spare_weight: Bool, has_pins: Bool, has_long_cables: Bool }

// Returns the site, and the layout that it was made around.
fn full_site(full: Full) -> (Site, List<Spot>) {
  var rng = random.new(full.seed), racks = "", cables = "", devices = List<(Text, Spot)>()
  rack_count = rng.between(2, 3)
  for rack in 0..rack_count {
    depth = [600, 1000][rng.below(2)]
    var top = 0, kilograms = 0, group_size = 0
    for _ in 0..rng.between(4, 30 / rack_count) {
      i = devices.size
      (height, weight) = (rng.between(1, 4), rng.between(1, 40))
      pins = [" in R{rack}", " in R{rack} at {top + 1}"]
      pin = if full.has_pins and rng.chance(0.15) { pins[rng.below(2)] } else { "" }
      line = "device d{i} {height}U {weight}kg depth {[400, 400, depth][rng.below(3)]}mm{pin}"
      devices.push(("{line}\nfront dac 0..3\nrear cat6 e0..29\n", Spot { rack, slot: top + 1 }))
      top += height
      kilograms += weight

      // It starts a group, or joins one of the three devices below it.
      if rng.chance(0.15) { group_size = 0 }
      if group_size > 0 {
        below = rng.between(1, min(group_size, 3))
        cables.add("connect d{i}:0 d{i - below}:{below}\n")
      }

      group_size += 1
      if full.has_long_cables and i > 0 { cables.add("connect d{i}:e0 d{rng.below(i)}:e{i}\n") }
    }

    limit = if full.has_no_spare_weight { kilograms } else { 900 }
    racks.add("rack R{rack} {top}U {limit}kg depth {depth}mm\n")
  }

  rng.shuffle(edit devices)
  stock = "stock dac data 1m 2m\nstock cat6 data 3m 20m\n"
  lines = devices.map(device => device.0).join("")
  site = site_file.read("{racks}{stock}{lines}{cables.replace("\n", " slack 100mm\n")}")
  (site, devices.map(device => device.1))
}

fn is_a_plan(site: Site, spots: [Spot]) -> Bool {
  layout.obeys_rules(site, spots) and score.of_layout(site, spots, :balance).shortfall == 0
}

// The search gets so few moves that it can't be relied on to come across a layout that works.
test "full racks get a plan, though their groups can't be split" (full: Full, seed: u32) {
  set_time_limit(120s)
  (site, known) = full_site(full)
  expect is_a_plan(site, known)
  options = Options { seed, moves_per_device: 200 }
  expect is_a_plan(site, best_layout(site, Room(site), start_for(site), options))
}
