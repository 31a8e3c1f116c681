// Draws the front or the rear of the row as SVG.
import markup
import unicode
import ./cable_art
import ./outskirts { Outskirts }
import ./plan { Plan }
import ./port_art
import ./report
import ./route { Channel }
import ./sheet { Sheet, rail_width }
import ./site { DevicePort, Face, Kind, Site }
import ./svg { Point, Rect }
import ./units { weight_text }
import ./wiring

const margin = 32
const frame_height = 8
const caption_height = 64
const heading_height = 92

pub fn draw(plan: Plan, face: Face) -> Text {
  cables = wiring.lay_out(plan, face)
  view = cables.view
  var shapes = List<Html>()
  for rack in 0..plan.site.racks.size { shapes.append(draw_rack(plan, view, rack)) }
  for device in 0..plan.site.devices.size { shapes.append(draw_device(plan, view, device)) }
  shapes.append(draw_outside(plan.site, cables.outside))
  for kind, area in cables.trays {
    shapes.push(svg.rect(kind.name, area))

    // No cable rises above the middle of a rack, so nothing crosses the name there.
    above = Point { x: view.columns[0].panel.center().x, y: area.top - 4 }
    shapes.push(svg.text("faint middle", above, 12, "{kind} tray"))
  }

  colors = cable_art.assign_colors(plan.site)
  for wire in cables.wires { shapes.push(cable_art.cable(plan, cables, wire, colors)) }

  top = (cables.trays.map((_, area) => area.top).min() else 0) - heading_height
  (legend, legend_width) = cable_art.legend(plan.site, cables.wires, colors, top + 50)
  shapes.append(legend)
  name = "{face.name.upper_ascii()} VIEW"
  title = if plan.site.title.is_empty() { name } else { "{name}: {plan.site.title}" }
  shapes.push(svg.text("bold", Point { x: 0, y: top + 20 }, 26, title))
  var left = 0, right = max(max(view.width, legend_width), svg.text_width(title, 26))
  for _, box in cables.outside.boxes {
    left = min(left, box.left)
    right = max(right, box.right)
  }

  page = Rect {
    left: left - margin,
    top: top - margin,
    right: right + margin,
    bottom: view.levels.floor() + caption_height + margin,
  }

  svg.document(title, page, shapes)
}

fn draw_rack(plan: Plan, view: Sheet, index: Size) -> List<Html> {
  rack = plan.site.racks[index]
  panel = view.columns[index].panel
  frame = Rect {
    left: panel.left - rail_width,
    top: panel.top - frame_height,
    right: panel.right + rail_width,
    bottom: panel.bottom + frame_height,
  }

  var shapes = List<Html>()
  for kind in Kind.all {
    area = view.channel(Channel { rack: index, side: route.channel_side(rack, kind) })
    shapes.push(svg.rect(kind.name, Rect { ..area, top: frame.top, bottom: frame.bottom }))
    below = Point { x: area.center().x, y: frame.bottom + 14 }
    shapes.push(svg.text("faint middle", below, 11, kind.name))
  }

  shapes.push(svg.rect("frame", frame))
  for slot in 1..=rack.slots {
    area = Rect { ..panel, top: view.levels.top_of(slot), bottom: view.levels.top_of(slot - 1) }
    shapes.push(svg.rect("slot", area))
    for x in [panel.left - rail_width / 2, panel.right + rail_width / 2] {
      shapes.push(svg.text("middle", Point { x, y: area.top + 12 }, 10, "{slot}"))
    }
  }

  x = panel.center().x
  name = svg.shorten("Rack {rack.name}", 20, panel.width())
  shapes.push(svg.text("bold middle", Point { x, y: frame.bottom + 26 }, 20, name))
  usage = report.rack_usage(plan, index)
  shapes.push(svg.text("faint middle", Point { x, y: frame.bottom + 46 }, 13, usage))
  shapes
}

fn draw_device(plan: Plan, view: Sheet, index: Size) -> List<Html> {
  device = plan.site.devices[index]
  body = view.device(plan, index)
  facts = "{device.height}U, {weight_text(device.weight)}"
  name = svg.shorten(device.name, 14, body.width() - svg.text_width(facts, 11) - 32)
  var shapes: List<Html> = [
    svg.rect("device", body),
    svg.text("bold", Point { x: body.left + 8, y: body.top + 16 }, 14, name),
    svg.text("faint end", Point { x: body.right - 8, y: body.top + 15 }, 11, facts),
  ]

  for number, port in device.ports {
    if port.face != view.face { continue }
    place = view.place(plan, DevicePort { device: index, port: number })
    shapes.push(port_art.socket(place))
    shapes.push(port_name(place, port.name))
  }

  shapes
}

// The cables come down from above, so the names are below the ports.
fn draw_outside(site: Site, outside: Outskirts) -> List<Html> {
  var shapes = List<Html>()
  for index, box in outside.boxes {
    shapes.push(svg.rect("outside", box))
    at = Point { x: box.center().x, y: box.bottom - 10 }
    shapes.push(svg.text("bold middle", at, outskirts.name_size, site.outside_places[index].name))
  }

  for end, place in outside.ports {
    shapes.push(port_art.socket(place))
    at = Point { x: place.center().x, y: place.bottom + 11 }
    name = site.outside_places[end.place].ports[end.port]
    shapes.push(svg.text("faint middle", at, outskirts.port_name_size, name))
  }

  shapes
}

// A name that's too long gets smaller, and then loses its start, since its end has the number.
fn port_name(place: Rect, name: Str) -> Html {
  size = [9, 8, 7].first_where(size => svg.text_width(name, size) < place.width()) else 6
  shown = unicode.truncate_start(name, svg.columns_in(place.width(), size))
  svg.text("faint middle", Point { x: place.center().x, y: place.top - 3 }, size, shown)
}
