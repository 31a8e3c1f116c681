// Makes a whole plan for a site. Everything that's printed or drawn comes from a Plan.
import ./cabling { Run }
import ./fit
import ./labeling
import ./layout
import ./room { Room }
import ./route_rules
import ./search
import ./site { DevicePort, End, OutsidePort, Rack, Site, Spot }
import ./stacking { Stacking }

pub type Plan {
  pub readonly site: Site,
  pub readonly spots: List<Spot>,
  pub readonly runs: List<Run>,
}
  claim layout.is_safe(@site, @spots)
  claim cabling.is_well_cabled(@site, @spots, @runs)
  claim cabling.has_distinct_labels(@runs)
  claim cabling.has_right_labels(@site, @runs)

pub fn make(site: Site, options: search.Options) -> Plan {
  proved require labeling.has_no_clash(site)
  claim if succeeds { result.site == site }

  room = Room(site)
  stacking = Stacking(site, room, fit.share_out(site, room))
  for_layout(site, search.best_layout(site, room, stacking, options))
}

pub fn for_layout(site: Site, take spots: List<Spot>) -> Plan {
  proved require labeling.has_no_clash(site)
  claim if succeeds { result.site == site and result.spots == old spots }

  if not layout.obeys_rules(site, spots) { panic("the search only proposes safe layouts") }
  runs = cabling.lay(site, spots)
  Plan { site, spots, runs }
}

// The harm that must never happen is a packed cable that doesn't reach. These claims don't use the
// rule for a route, and don't care where on its device a port is.

// With its slack left over, a cable passes every slot between its two devices.
pub proof fn cable_spans_the_slots(plan: Plan, run: Run, low: DevicePort, high: DevicePort) {
  require plan.runs.has(run), joins(run, :device(low), :device(high))
  claim usable_length(plan, run)
    >= (plan.spots[high.device].slot - 1 - top_slot(plan, low)) * 44_450
}

// Between racks, it climbs from both devices to its tray, clear of any rack in the row. It still
// has enough left to cross every rack and gap between the two.
pub proof fn cable_goes_over_the_racks(
  plan: Plan,
  run: Run,
  left: DevicePort,
  right: DevicePort,
  rack: Rack,
) {
  require plan.runs.has(run), joins(run, :device(left), :device(right)), plan.site.racks.has(rack)
  require plan.spots[left.device].rack < plan.spots[right.device].rack

  spec site = plan.site
  spec is_power = site.cable_types[run.connection.cable_type].kind == :power
  spec tray = rack.slots * 44_450 + if is_power { site.power_tray } else { site.data_tray }
  spec climbs = 2 * tray - (top_slot(plan, left) + top_slot(plan, right)) * 44_450
  spec first = plan.spots[left.device].rack
  spec last = plan.spots[right.device].rack
  spec crossing =
    site.racks[first + 1..last].sum(passed => passed.gap + passed.width) + site.racks[last].gap
  claim usable_length(plan, run) >= climbs + crossing

  spec kind = site.cable_types[run.connection.cable_type].kind
  spec start = route_rules.lead(site, plan.spots, left, kind)
  spec end = route_rules.lead(site, plan.spots, right, kind)
  route_rules.middles_are_apart(site.racks, first, last)
  prove end.along - start.along >= crossing
  prove start.height <= top_slot(plan, left) * 44_450
  prove end.height <= top_slot(plan, right) * 44_450
  prove run.route.length >= 2 * tray - start.height - end.height + end.along - start.along
}

// An outside cable climbs from its device to its tray, clear of any rack in the row. It still has
// enough left to cross every rack and gap on its way out, and then go all the way to the place.
pub proof fn cable_reaches_the_place(
  plan: Plan,
  run: Run,
  near: DevicePort,
  far: OutsidePort,
  rack: Rack,
) {
  require plan.runs.has(run), joins(run, :device(near), :outside(far)), plan.site.racks.has(rack)

  spec site = plan.site
  spec place = site.outside_places[far.place]
  spec is_power = site.cable_types[run.connection.cable_type].kind == :power
  spec tray = rack.slots * 44_450 + if is_power { site.power_tray } else { site.data_tray }
  spec climb = tray - top_slot(plan, near) * 44_450
  spec own = plan.spots[near.device].rack
  spec crossing = if place.side == :left {
    site.racks[..own].sum(passed => passed.gap + passed.width)
      + site.racks[own].gap
      - site.racks[0].gap
  } else {
    site.racks[own + 1..].sum(passed => passed.gap + passed.width)
  }

  claim usable_length(plan, run) >= climb + crossing + place.distance
}

// No cable is measured from a depth that wasn't given.
pub proof fn rear_cable_has_a_depth(plan: Plan, run: Run, end: DevicePort, other: End) {
  require plan.runs.has(run), joins(run, :device(end), other)

  spec device = plan.site.devices[end.device]
  claim if device.ports[end.port].face == :rear { device.depth != :unstated }
}

// A label that was given is on its own cable's run as it was written, and on no other run.
pub proof fn given_label_finds_its_cable(plan: Plan, cable: Size, run: Size) {
  require cable < plan.site.connections.size, run < plan.runs.size
  claim if plan.site.connections[cable].label is some(own) {
    (plan.runs[run].label == own) == (run == cable)
  }
}

spec fn joins(run: Run, a: End, b: End) -> Bool {
  (a, b) == (run.connection.from, run.connection.to)
    or (b, a) == (run.connection.from, run.connection.to)
}

spec fn top_slot(plan: Plan, end: DevicePort) -> Int {
  require end.device < plan.spots.size

  plan.spots[end.device].slot + plan.site.devices[end.device].height - 1
}

spec fn usable_length(plan: Plan, run: Run) -> Int {
  require plan.runs.has(run)

  plan.site.cable_types[run.connection.cable_type].stock[run.stock].length - run.connection.slack
}
