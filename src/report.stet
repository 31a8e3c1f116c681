// The plan as text, to print and take along.
import unicode
import unicode/wrapping
import ./cabling { OutOfReach, Run }
import ./layout
import ./packing
import ./plan { Plan }
import ./route { Channel }
import ./site { DevicePort, End, Kind, OutsidePort, Site }
import ./units { length_text, weight_text }

pub fn text(plan: Plan) -> Text {
  var sections = List<Text>()
  if not plan.site.title.is_empty() { sections.push("{plan.site.title}\n") }
  for rack in 0..plan.site.racks.size { sections.push(rack_section(plan, rack)) }
  for kind in Kind.all {
    runs = plan.runs.filter(run => plan.site.kind(run.connection) == kind)
    if not runs.is_empty() { sections.push(runs_section(plan, kind, runs)) }
  }

  unplugged = unplugged_rows(plan.site)
  if not unplugged.is_empty() { sections.push(section("LEFT UNPLUGGED", unplugged, [])) }
  sections.push(packing_section(plan))
  sections.join("\n")
}

fn section(heading: Str, rows: [List<Text>], alignments: [unicode.Align]) -> Text {
  var lines = "{heading}\n"
  for line in unicode.format_table(rows, alignments).lines() { lines.add("  {line.trim_end()}\n") }
  lines
}

// How full a rack is, as in "9 of 42U, 120 kg of 600 kg".
pub fn rack_usage(plan: Plan, index: Size) -> Text {
  rack = plan.site.racks[index]
  used = layout.contents(plan.spots, index).sum(device => Int(plan.site.devices[device].height))
  load = layout.load(plan.site, plan.spots, index)
  "{used} of {rack.slots}U, {weight_text(load)} of {weight_text(rack.weight_limit)}"
}

fn rack_section(plan: Plan, rack: Size) -> Text {
  var rows = List<List<Text>>()
  for index in layout.contents(plan.spots, rack) {
    device = plan.site.devices[index]
    bottom = plan.spots[index].slot
    slots = if device.height == 1 { "U{bottom}" } else { "U{bottom}-{bottom + device.height - 1}" }
    rows.push([slots, device.name, weight_text(device.weight)])
  }

  heading = "RACK {plan.site.racks[rack].name}: {rack_usage(plan, rack)}"
  section(heading, rows, [:left, :left, :right])
}

fn runs_section(plan: Plan, kind: Kind, runs: [Run]) -> Text {
  var rows: List<List<Text>> = [["Label", "From", "", "To", "", "Via", "Route", "Slack", "Cable"]]
  for run in runs {
    connection = run.connection
    rows.push([
      run.label,
      plan.site.end_name(connection.from),
      whereabouts(plan, connection.from),
      plan.site.end_name(connection.to),
      whereabouts(plan, connection.to),
      way(plan.site, run),
      length_text(run.route.length),
      length_text(connection.slack),
      cable_name(plan.site, run),
    ])
  }

  section("{kind.name.upper_ascii()} RUNS (left and right are as seen from the front)", rows, [])
}

// The cable's type and stock length, as in "cat6 2m".
pub fn cable_name(site: Site, run: Run) -> Text {
  cable_type = site.cable_types[run.connection.cable_type]
  "{cable_type.name} {cable_type.stock[run.stock].label}"
}

fn whereabouts(plan: Plan, end: End) -> Text {
  match end {
    :device(at) => {
      spot = plan.spots[at.device]
      "{plan.site.racks[spot.rack].name} U{spot.slot} {plan.site.port(at).face}"
    }
    :outside(at) => "outside {plan.site.outside_places[at.place].side}"
  }
}

fn way(site: Site, run: Run) -> Text {
  var legs = List<Text>()
  if run.route.from is some(channel) { legs.push(channel_name(site, channel)) }
  if run.route.tray is some(tray) {
    legs.push("{tray} tray")
    if run.route.to is some(channel) { legs.push(channel_name(site, channel)) }
  }

  legs.join(", ")
}

fn channel_name(site: Site, channel: Channel) -> Text {
  "{site.racks[channel.rack].name} {channel.side}"
}

// A connection that's missing from the site file is a forgotten cable too. So this lists every free
// power port, a device's data ports of each type that it has no cable of, and every free outside
// port.
fn unplugged_rows(site: Site) -> List<List<Text>> {
  plugged = Set.of(site.connections.flat_map(connection => [connection.from, connection.to]))
  var rows = List<List<Text>>()
  for index, device in site.devices {
    for kind in Kind.all {
      listed = unplugged_ports(site, plugged, index, kind)
      if listed.is_empty() { continue }
      add_wrapped(edit rows, [device.name, kind.name], listed.map(port => device.ports[port].name))
    }
  }

  for index, place in site.outside_places {
    ends = List.filled_by(place.ports.size, port => OutsidePort { place: index, port })
    free = ends.filter(end => not plugged.has(:outside(end)))
    if free.is_empty() { continue }
    kind = site.cable_types[place.cable_type].kind
    add_wrapped(edit rows, [place.name, kind.name], free.map(end => place.ports[end.port]))
  }

  rows
}

// The positions of a device's ports of one kind that may have been forgotten.
fn unplugged_ports(site: Site, plugged: Set<End>, device: Size, kind: Kind) -> List<Size> {
  proved require every end: End { plugged.has(end) == is_connected(site, end) }

  // If none of a device's ports of some type is connected, they're all listed.
  claim every i, port in site.devices[device].ports {
    if site.cable_types[port.cable_type].kind == kind
        and not has_connected(site, device, port.cable_type) {
      result.has(i)
    }
  }

  claim every port in result { not is_connected(site, :device(DevicePort { device, port })) }

  ports = site.devices[device].ports
  positions = List.filled_by(ports.size, i => Size(i))
  taken = positions.filter(port => plugged.has(:device(DevicePort { device, port })))
  types_in_use = Set.of(taken.map(port => ports[port].cable_type))
  positions.filter(port => {
    cable_type = ports[port].cable_type
    site.cable_types[cable_type].kind == kind
      and not plugged.has(:device(DevicePort { device, port }))
      and (kind == :power or not types_in_use.has(cable_type))
  })
}

spec fn is_connected(site: Site, end: End) -> Bool {
  any connection in site.connections { connection.from == end or connection.to == end }
}

// Whether any of a device's ports of this type is connected.
spec fn has_connected(site: Site, device: Size, cable_type: Size) -> Bool {
  device < site.devices.size and any i, port in site.devices[device].ports {
    port.cable_type == cable_type and is_connected(site, :device(DevicePort { device, port: i }))
  }
}

// Adds a row whose last cell is a list of words, which goes on in further rows if it's long.
fn add_wrapped(edit rows: List<List<Text>>, cells: [Text], words: [Text]) {
  lines = wrapping.at_spaces(words.join(" "), 60.0, word => F64(unicode.display_width(word)))
  for i, line in lines {
    var row = if i == 0 { copy cells } else { List<Text>.filled(cells.size, "") }
    row.push(line)
    rows.push(row)
  }
}

fn packing_section(plan: Plan) -> Text {
  lines = packing.list(plan.site.cable_types, plan.runs)
  spares = lines.sum(line => line.spares)

  // The last column before the labels is for spares, and a list with none leaves it out.
  alignments: List<unicode.Align> = [:left, :right, :left, :right, :right]
  columns = if spares > 0 { alignments.size } else { alignments.size - 1 }
  var rows = List<List<Text>>()
  for line in lines {
    add_wrapped(edit rows, packing_cells(plan.site, line)[..columns], line.labels)
  }

  total = (plan.runs.size + spares).with_noun("cable", "cables")
  note = if spares > 0 { " ({spares.with_commas()} spare)" } else { "" }
  section("PACKING LIST: {total}{note}", rows, alignments[..columns])
}

fn packing_cells(site: Site, line: packing.Line) -> List<Text> {
  cable_type = site.cable_types[line.cable_type]
  spares = if line.spares > 0 { "{line.spares} spare" } else { "" }
  ["[ ]", "{line.quantity()} x", cable_type.name, cable_type.stock[line.stock].label, spares]
}

pub fn out_of_reach(site: Site, problem: OutOfReach) -> Text {
  var lines = "the search found no layout in which every cable reaches. In its best one:"
  for shortfall in problem.shortfalls {
    connection = shortfall.connection
    cable_type = site.cable_types[connection.cable_type]
    lines.add("\n  {site.end_name(connection.from)} to {site.end_name(connection.to)}")
    lines.add(" needs {length_text(shortfall.needed)} with its slack,")
    lines.add(" and the longest {cable_type.name} is {cable_type.longest().label}")
  }

  lines
}
