import ./site_file

// Between these racks, a cable needs about 3.4m from the top, and 5.1m from the bottom.
fn site_with(devices: [Str], cables: [Str]) -> Site {
  var text = "rack A 20U 99kg\nrack B 20U 99kg depth 600mm\nstock dac data 6m\n"
  for i, device in devices { text.add("device d{i} {device}\nfront dac a b\n") }
  for cable in cables { text.add("connect {cable}\n") }
  site_file.read(text)
}

test "a group is joined by the cables that can't go between racks from that level" {
  site = site_with(["1U 1kg"; 5], [
    "d0:a d1:b slack 4m", "d1:a d2:b slack 2m", "d2:a d3:b slack 0m", "d4:a d4:b slack 0m",
  ])

  expect find(site, :top).map(found => found.map(group => group.members)) == [[0, 1], [2], [3], [4]]
  expect find(site, :bottom).map(found => found.map(group => group.members))
    == [[0, 1, 2], [3], [4]]
}

test "a group has all its members' height and weight, and each one's depth and pin" {
  site = site_with(["2U 5kg depth 0.4m", "1U 3kg depth 0.7m in A at 9"], ["d0:a d1:b slack 4m"])
  expect find(site, :top).map(found => copy found[0].merged)
    == Device { name: "d0", height: 3, weight: 8000, depth: :exactly(700_000), pin: :in_rack(0) }
}

test "there are no groups to try if a cable can't reach, or no rack could hold its group" {
  chain = ["d0:a d1:b slack 4m", "d1:a d2:b slack 4m"]
  expect find(site_with(["1U 1kg"; 2], ["d0:a d1:b slack 6m"]), :top) is none
  expect find(site_with(["1U 1kg in A", "1U 1kg", "1U 1kg in B"], chain), :top) is none

  long_chain = List.filled_by(5, i => "d{i}:a d{i + 1}:b slack 4m")
  expect find(site_with(["20U 1kg"; 6], long_chain.map(cable => cable[..])), :top) is none
}

test "each group is pinned to one rack, in a way that varies, and fixed devices stay" {
  site = site_with(
    ["5U 1kg", "5U 1kg", "10U 1kg", "10U 1kg", "9U 1kg", "1U 1kg in B at 20"],
    ["d0:a d1:b slack 4m", "d4:a d5:b slack 4m"],
  )

  found = find(site, :top) else panic("the groups fit")
  var rng = random.new(1), ways = Set<Text>()
  for _ in 0..30 {
    devices = pin_to_racks(site, found, edit rng).devices
    expect devices[5] == site.devices[5]
    ways.add(
      devices[..5].map(device => if device.pin is :in_rack(i) { "{i}" } else { "?" }).join("")
    )
  }

  expect ways == Set.of(["00011", "00101", "11001"])
}

// From the top of the nearer rack, the outside cable needs about 2.4m to the left, or 1.8m to the
// right. From the other rack it needs 0.6m more.
fn fed_site(side: Str, slack: Str) -> Site {
  site_file.read("""
    rack A 20U 99kg
    rack B 20U 99kg
    stock dac data 6m
    device d0 1U 1kg
      front dac a
    device d1 1U 1kg
      front dac a b
    outside telco {side} 0.5m dac 1
    connect d0:a d1:a slack 4m
    connect telco:1 d1:b slack {slack}
    """)
}

test "a group is only pinned to a rack that its outside cable can reach from" {
  (side, slack, rack) = each(("left", "3.5m", 0), ("right", "4m", 1))
  site = fed_site(side, slack)
  found = find(site, each(Level.all)) else panic("the cable reaches from the top of one rack")
  var rng = random.new(1)
  for _ in 0..10 {
    expect pin_to_racks(site, found, edit rng).devices.all(device => device.pin == :in_rack(rack))
  }

  expect find(fed_site(side, "5m"), :top) is none
}
