import ./site_file

fn room_for(devices: Str) -> Room { Room(site_file.read("rack A 8U 30kg\n{devices}")) }

fn reason(devices: Str) -> Text {
  _ = room_for(devices) catch NoFit(no_fit) { return no_fit.reason }
  "none"
}

test "fixed devices split a rack into bays, and use up its weight" {
  expect room_for("device a 2U 5kg in A at 3\ndevice b 1U 1kg\ndevice c 1U 7kg in A at 8") == Room {
    bays: [Bay { rack: 0, first: 1, size: 2 }, Bay { rack: 0, first: 5, size: 3 }],
    spare_weight: [18_000],
    loose: [1],
  }
}

test "fixed devices that can't be where they're put are named" {
  expect reason("device a 2U 1kg in A at 8") == "a would stick out of the top of rack A"
  expect reason("device a 2U 1kg in A at 1\ndevice b 1U 1kg in A at 2")
    == "a and b are both fixed in slot 2 of rack A"
  expect reason("device a 1U 31kg in A at 1")
    == "the devices fixed in rack A weigh 31 kg, and its limit is 30 kg"
  expect reason("device a 1U 1kg depth 1.1m in A at 1")
    == "a is 1.100 m deep, and rack A is 1.000 m"
}
