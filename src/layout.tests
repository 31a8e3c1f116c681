import ./site_file
import ./units

fn allows(devices: Str, places: [(Size, units.Slots)]) -> Bool {
  site = site_file.read("rack A 4U 30kg\nrack B 4U 30kg depth 600mm\n{devices}")
  obeys_rules(site, places.map(((rack, slot)) => Spot { rack, slot }))
}

test "devices may touch, but not overlap or stick out" {
  pair = "device a 2U 1kg\ndevice b 2U 1kg"
  expect allows(pair, [(0, 1), (0, 3)]) and allows(pair, [(0, 3), (0, 1)])
  expect allows(pair, [(0, 1), (1, 1)])
  expect not allows(pair, [(0, 1), (0, 2)]) and not allows(pair, [(0, 2), (0, 1)])
  expect not allows(pair, [(0, 1), (0, 4)]) and not allows(pair, [(0, 1), (2, 1)])
  expect not allows(pair, [(0, 1)])
}

test "a rack may be loaded to its limit, and not a gram more" {
  expect allows("device a 1U 20kg\ndevice b 1U 10kg", [(0, 1), (0, 2)])
  expect not allows("device a 1U 20kg\ndevice b 1U 10.001kg", [(0, 1), (0, 2)])
}

test "pins and depths are kept to" {
  expect allows("device a 1U 1kg in B", [(1, 4)]) and not allows("device a 1U 1kg in B", [(0, 4)])
  expect allows("device a 1U 1kg in A at 2", [(0, 2)])
  expect not allows("device a 1U 1kg in A at 2", [(0, 3)])
  expect allows("device a 1U 1kg depth 600mm", [(1, 1)])
  expect not allows("device a 1U 1kg depth 601mm", [(1, 1)])
  expect allows("device a 1U 1kg depth full", [(each(0, 1), 1)])
}
