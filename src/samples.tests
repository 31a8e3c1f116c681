// Random sites that always have a plan, for the tests of several modules.
import random
import ./plan { Plan }
import ./search
import ./site_file

// Up to three racks and eight devices, with power and data ports on both faces.
pub fn site_text(seed: u32) -> Text {
  var rng = random.new(seed), text = "slack {rng.below(500)}mm\n"
  text.add("stock iec power 20m 1m 2m 5m\nstock cat6 data 0.5m 3ft 1.5m 3m 20m\n")
  text.add("tray power {rng.below(900)}mm\ntray data {rng.below(900)}mm\n")
  for rack in 0..rng.between(1, 3) {
    size = "width {rng.between(5, 8)}00mm depth {rng.between(6, 12)}00mm gap {rng.below(9)}00mm"
    side = if rng.chance(0.5) { "left" } else { "right" }
    text.add("rack R{rack} {rng.between(16, 20)}U 400kg {size} power {side}\n")
  }

  racks = text.count("rack R")
  var power = List<Text>(), network = List<Text>()
  for device in 0..rng.between(1, 8) {
    depth = if rng.chance(0.5) { "depth 400mm" } else { "" }
    pin = if rng.chance(0.6) { "in R{rng.below(racks)}" } else { "" }
    text.add("device d{device} {rng.between(1, 2)}U {rng.below(50)}kg {depth} {pin}\n")
    for port in 0..rng.below(8) {
      is_power = rng.chance(0.4)
      face = if rng.chance(0.5) { "front" } else { "rear" }
      text.add("{face} {if is_power { "iec" } else { "cat6" }} p{port}\n")
      if is_power { power.push("d{device}:p{port}") } else { network.push("d{device}:p{port}") }
    }
  }

  rng.shuffle(edit power)
  rng.shuffle(edit network)
  for ends in [power, network] {
    for i in 1..ends.size by 2 { text.add("connect {ends[i - 1]} {ends[i]}\n") }
  }

  text
}

pub fn planned(seed: u32) -> Plan {
  plan.make(site_file.read(site_text(seed)), search.Options { moves_per_device: 20 })
}
