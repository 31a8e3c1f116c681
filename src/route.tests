// The lengths here are worked out by hand, in micrometers, from README.md's account of a route. In
// a rack that's 600 mm wide, each channel is 270.65 mm from the middle.
import ./site_file

const equipment = """
  rack A 10U 100kg
  rack B 20U 100kg width 800mm depth 800mm gap 1m power right
  stock cat6 data 1m
  stock iec power 1m
  device switch 1U 1kg depth 300mm
    front cat6 left right
    rear iec psu _
  device server 2U 1kg depth full
    front cat6 console
    rear cat6 eth
    rear iec psu
  slack 0m
  """

// The switch is in slot 5 of rack A, and the server is at the bottom of its rack.
fn route_of(ends: Str, server_rack: Size) -> Route {
  site = site_file.read("{equipment}\nconnect {ends}")
  spots = [Spot { rack: 0, slot: 5 }, Spot { rack: server_rack, slot: 1 }]
  Row(site).route(site, spots, site.connections[0])
}

const rise = 155_575  // 3.5 slots, from the middle of the server to the middle of the switch.

test "within a rack, a cable goes by the side channel" {
  channel = Channel { rack: 0, side: :right }
  expect route_of("switch:left server:console", 0)
    == Route { from: channel, to: channel, tray: none, length: 380_650 + rise + 270_650 }
  expect route_of("switch:right server:console", 0).length == 160_650 + rise + 270_650
  expect route_of("switch:left switch:right", 0).length == 380_650 + 160_650
}

test "a cable to the other face crosses the rack's depth, where left and right are swapped" {
  expect route_of("switch:right server:eth", 0).length == 160_650 + rise + 1_000_000 + 160_650
}

test "a shallow device's rear cable has to reach the back of the rack" {
  found = route_of("switch:psu server:psu", 0)
  expect found.from?.side == :left and found.length == 700_000 + 380_650 + rise + 160_650
}

test "between racks, data takes the data tray" {
  // The tray is 1489 mm up and 400 mm back. The channels are 570.65 and 1679.35 mm along the row.
  climb = 160_650 + (1_489_000 - 200_025) + 400_000
  descent = 400_000 + (1_489_000 - 44_450) + 320_650
  expect route_of("switch:right server:console", 1) == Route {
    from: Channel { rack: 0, side: :right },
    to: Channel { rack: 1, side: :left },
    tray: :data,
    length: climb + 1_108_700 + descent,
  }
}

test "between racks, power takes the power tray" {
  // The tray is 1189 mm up and 400 mm back. The channels are 29.35 and 2320.65 mm along the row.
  climb = 700_000 + 380_650 + (1_189_000 - 200_025) + 600_000
  descent = 400_000 + (1_189_000 - 44_450) + 430_650
  expect route_of("switch:psu server:psu", 1) == Route {
    from: Channel { rack: 0, side: :left },
    to: Channel { rack: 1, side: :right },
    tray: :power,
    length: climb + 2_291_300 + descent,
  }
}

test "a route is as long in either direction" {
  rack = each(0, 1)
  expect route_of("switch:left server:eth", rack).length
    == route_of("server:eth switch:left", rack).length
}
