// Draws the cables, with a tag on each end, and the key to their colors.
import markup
import ./plan { Plan }
import ./port_art
import ./report
import ./site { Site }
import ./svg { Point }
import ./wiring { Wire, Wiring }

// style.html has this many warm colors for power, and as many cool ones for data.
const colors_per_kind = 6

// Returns each cable type's class in style.html. A type with no connections doesn't use up a color.
pub fn assign_colors(site: Site) -> List<Text> {
  used = Set.of(site.connections.map(connection => connection.cable_type))
  List.filled_by(site.cable_types.size, index => {
    kind = site.cable_types[index].kind
    earlier = used.count(other => other < index and site.cable_types[other].kind == kind)
    "{kind}{earlier % colors_per_kind}"
  })
}

pub fn cable(plan: Plan, cables: Wiring, wire: Wire, colors: [Text]) -> Html {
  run = wire.run
  names = wire.leads.map(lead => plan.site.end_name(lead.end))
  var shapes: List<Html> = [svg.line("wire", wire.trunk)]
  for i, lead in wire.leads {
    if lead.is_hidden {
      shapes.append(hidden_lead(lead.points))
    } else {
      shapes.push(svg.line("wire", lead.points))
      shapes.append(port_art.tag(cables.place(plan, lead.end), run.label, names[1 - i]))
    }
  }

  tip = "{run.label}: {names[0]} to {names[1]}, {report.cable_name(plan.site, run)}"
  svg.group(colors[run.connection.cable_type], tip, shapes)
}

fn hidden_lead(points: [Point]) -> List<Html> {
  [svg.line("wire hidden", points), svg.dot("ring", points[0])]
}

// Returns the key, which is one row at height `y`, and its width.
pub fn legend(site: Site, wires: [Wire], colors: [Text], y: Int) -> (List<Html>, Int) {
  var shapes = List<Html>(), x = 0
  for index, cable_type in site.cable_types {
    if not wires.any(wire => wire.run.connection.cable_type == index) { continue }
    sample = svg.line("wire", [Point { x, y }, Point { x: x + 28, y }])
    shapes.push(svg.group(colors[index], cable_type.name, [sample]))
    shapes.push(svg.text("key", Point { x: x + 36, y: y + 5 }, 14, cable_type.name))
    x += 64 + svg.text_width(cable_type.name, 14)
  }

  if wires.any(wire => wire.leads.any(lead => lead.is_hidden)) {
    note = "ends on the other face"
    shapes.append(hidden_lead([Point { x: x + 28, y }, Point { x, y }]))
    shapes.push(svg.text("key", Point { x: x + 38, y: y + 5 }, 14, note))
    x += 38 + svg.text_width(note, 14)
  }

  (shapes, x)
}
