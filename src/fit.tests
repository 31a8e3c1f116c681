import random
import ./layout
import ./site_file
import ./stacking { Stacking }

const two_racks = "rack A 4U 30kg\nrack B 4U 30kg\n"

fn shares_for(text: Str) -> Shares {
  site = site_file.read(text)
  share_out(site, Room(site))
}

fn reason(devices: Str) -> Text {
  _ = shares_for("{two_racks}{devices}") catch NoFit(no_fit) { return no_fit.reason }
  "none"
}

test "heavy devices are split up, even though their slots would fit in one rack" {
  expect shares_for("{two_racks}device a 1U 20kg\ndevice b 1U 20kg") == [[0], [1]]
}

test "equipment that doesn't fit is refused, with the reason" {
  expect reason("device a 5U 1kg")
    == "no rack open to a (5U, 1 kg) has the slots, depth and strength for it"
  expect reason("device a 3U 1kg\ndevice b 3U 1kg\ndevice c 3U 1kg")
    == "the devices need 9U, and the racks have 8U"
  expect reason("device a 1U 25kg\ndevice b 1U 25kg\ndevice c 1U 25kg")
    == "the devices weigh 75 kg, and the racks hold 60 kg"
  expect reason("device a 3U 1kg\ndevice b 3U 1kg\ndevice c 2U 1kg").starts_with("every way")
  expect reason("device a 1U 20kg in A\ndevice b 1U 20kg in A").starts_with("every way")
}

data Parcel { height: Small, kilograms: Small }
type Small = Int where 1 <= it <= 4
type Parcels = List<Parcel> where 1 <= it.size <= 6

test "a fit is found exactly when one of the ways to split the devices works" (parcels: Parcels) {
  var text = "rack A 6U 5kg\nrack B 5U 8kg\n", can_fit = false
  for i, parcel in parcels {
    text.add("device d{i} {parcel.height}U {parcel.kilograms}kg\n")
  }

  for split in 0..(1 << parcels.size) {
    var slots = [0, 0], kilograms = [0, 0]
    for i, parcel in parcels {
      slots[(split >> i) & 1] += parcel.height
      kilograms[(split >> i) & 1] += parcel.kilograms
    }

    if slots[0] <= 6 and kilograms[0] <= 5 and slots[1] <= 5 and kilograms[1] <= 8 {
      can_fit = true
    }
  }

  if can_fit {
    expect shares_for(text).sum(share => share.size) == parcels.size
  } else {
    expect shares_for(text) fails NoFit { .. }
  }
}

test "four racks with no slot or kilogram to spare are filled" {
  set_time_limit(120s)
  var rng = random.new(each(1, 2, 3)), racks = "", devices = List<Text>()
  for rack in 0..4 {
    var free = 42, kilograms = 0
    while free > 0 {
      height = min(rng.between(1, 4), free)
      weight = height * rng.between(2, 18)
      pin = if rng.below(8) == 0 { "in R{rack}" } else { "" }
      devices.push("device d{devices.size} {height}U {weight}kg {pin}\n")
      free -= height
      kilograms += weight
    }

    racks.add("rack R{rack} 42U {kilograms}kg\n")
  }

  rng.shuffle(edit devices)
  site = site_file.read("{racks}{devices.join("")}")
  room = Room(site)
  expect layout.obeys_rules(site, Stacking(site, room, share_out(site, room)).spots)
}

test "a search that runs out of time doesn't say that a fit is impossible" {
  set_time_limit(120s)
  var text = ""
  for rack in 0..4 { text.add("rack R{rack} 9U 99kg\n") }
  for device in 0..17 { text.add("device d{device} 2U 1kg\n") }
  expect shares_for(text) fails NoFit {
    reason: "the search found no way to fit the devices, though it couldn't try them all",
  }
}
