// The plan as text, to print and take along.
import unicode
import ./layout
import ./plan { Plan }
import ./units { weight_text }

pub fn text(plan: Plan) -> Text {
  var sections = List<Text>()
  if not plan.site.title.is_empty() { sections.push("{plan.site.title}\n") }
  for rack in 0..plan.site.racks.size { sections.push(rack_section(plan, rack)) }
  sections.join("\n")
}

fn section(heading: Str, rows: [List<Text>], alignments: [unicode.Align]) -> Text {
  var lines = "{heading}\n"
  for line in unicode.format_table(rows, alignments).lines() { lines.add("  {line.trim_end()}\n") }
  lines
}

// How full a rack is, as in "9 of 42U, 120 kg of 600 kg".
pub fn rack_usage(plan: Plan, index: Size) -> Text {
  rack = plan.site.racks[index]
  used = layout.contents(plan.spots, index).sum(device => Int(plan.site.devices[device].height))
  load = layout.load(plan.site, plan.spots, index)
  "{used} of {rack.slots}U, {weight_text(load)} of {weight_text(rack.weight_limit)}"
}

fn rack_section(plan: Plan, rack: Size) -> Text {
  var rows = List<List<Text>>()
  for index in layout.contents(plan.spots, rack) {
    device = plan.site.devices[index]
    bottom = plan.spots[index].slot
    slots = if device.height == 1 { "U{bottom}" } else { "U{bottom}-{bottom + device.height - 1}" }
    rows.push([slots, device.name, weight_text(device.weight)])
  }

  heading = "RACK {plan.site.racks[rack].name}: {rack_usage(plan, rack)}"
  section(heading, rows, [:left, :left, :right])
}
