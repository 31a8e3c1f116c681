// Draws the cables, the labels on their ends, and the key to their colors.
import markup
import unicode
import ./plan { Plan }
import ./report
import ./sheet { label_size, tag_length }
import ./site { Site }
import ./svg { Point, Rect }
import ./wiring { Wire, Wiring }

// style.html has this many warm colors for power, and as many cool ones for data.
const colors_per_kind = 6

const small_size = 9

// With less room than this, a label doesn't say where its cable goes.
const roomy_place = 64

// Returns each cable type's class in style.html. A type with no connections doesn't use up a color.
pub fn assign_colors(site: Site) -> List<Text> {
  used = Set.of(site.connections.map(connection => connection.cable_type))
  List.filled_by(site.cable_types.size, index => {
    kind = site.cable_types[index].kind
    earlier = used.count(other => other < index and site.cable_types[other].kind == kind)
    "{kind}{earlier % colors_per_kind}"
  })
}

pub fn cable(plan: Plan, cables: Wiring, wire: Wire, colors: [Text]) -> Html {
  run = wire.run
  names = wire.leads.map(lead => plan.site.end_name(lead.end))
  var shapes: List<Html> = [svg.line("wire", wire.trunk)]
  for i, lead in wire.leads {
    if lead.is_hidden {
      shapes.append(hidden_lead(lead.points))
    } else {
      shapes.push(svg.line("wire", lead.points))
      shapes.append(tag(cables.place(plan, lead.end), run.label, names[1 - i]))
    }
  }

  tip = "{run.label}: {names[0]} to {names[1]}, {report.cable_name(plan.site, run)}"
  svg.group(colors[run.connection.cable_type], tip, shapes)
}

fn hidden_lead(points: [Point]) -> List<Html> {
  [svg.line("wire hidden", points), svg.dot("ring", points[0])]
}

// The label on a port. It says as much as there's room for, but always has the whole of `label`.
fn tag(place: Rect, label: Str, far_end: Str) -> List<Html> {
  Point { x, y } = place.center()
  label_width = svg.text_width(label, label_size)
  if place.width() >= roomy_place {
    area = sheet.socket(place, max(label_width, svg.text_width(far_end, small_size)) + 12)
    destination = shorten_end(far_end, svg.columns_in(area.width() - 2, small_size))
    return [
      svg.rect("tag", area),
      svg.text("pale bold middle", Point { x, y: y - 2 }, label_size, label),
      svg.text("pale middle", Point { x, y: y + 9 }, small_size, destination),
    ]
  }

  if place.width() >= tag_length(label) {
    return [
      svg.rect("tag", sheet.socket(place, max(tag_length(label), 26))),
      svg.text("pale bold middle", Point { x, y: y + 4 }, label_size, label),
    ]
  }

  // The label is white, so any part that's off its tag can't be read. Only a long number has to
  // shrink, since the place is tall enough for a label that was given.
  size = [label_size, small_size, 7].first_where(
    size => svg.text_width(label, size) <= place.height()
  ) else 6
  [
    svg.rect("tag", sheet.socket(place, 26)),
    svg.upright_text("pale bold middle", Point { x: x + 4, y }, size, label),
  ]
}

// Shortens DEVICE:PORT. The device's name gives way first, and then the start of the port's, since
// its end has the number.
fn shorten_end(end_name: Str, columns: Int) -> Text {
  (device, some(port)) = end_name.cut(':') else panic("an end's name has a colon")
  room = columns - unicode.display_width(":{port}")
  if room < 1 { return unicode.truncate_start(port, columns) }
  "{unicode.truncate(device, room)}:{port}"
}

// Returns the key, which is one row at height `y`, and its width.
pub fn legend(site: Site, wires: [Wire], colors: [Text], y: Int) -> (List<Html>, Int) {
  var shapes = List<Html>(), x = 0
  for index, cable_type in site.cable_types {
    if not wires.any(wire => wire.run.connection.cable_type == index) { continue }
    sample = svg.line("wire", [Point { x, y }, Point { x: x + 28, y }])
    shapes.push(svg.group(colors[index], cable_type.name, [sample]))
    shapes.push(svg.text("key", Point { x: x + 36, y: y + 5 }, 14, cable_type.name))
    x += 64 + svg.text_width(cable_type.name, 14)
  }

  if wires.any(wire => wire.leads.any(lead => lead.is_hidden)) {
    note = "ends on the other face"
    shapes.append(hidden_lead([Point { x: x + 28, y }, Point { x, y }]))
    shapes.push(svg.text("key", Point { x: x + 38, y: y + 5 }, 14, note))
    x += 38 + svg.text_width(note, 14)
  }

  (shapes, x)
}
