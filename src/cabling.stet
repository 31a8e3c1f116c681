// Gives each connection a label, a route and a stock cable.
import ./labeling
import ./route { Route, Row }
import ./route_rules { is_right_route }
import ./site { Connection, Site, Spot, Stock }

// `stock` is a position in the stock list of the connection's cable type.
pub data Run { label: Text, connection: Connection, route: Route, stock: Size }

// A connection that none of its stock lengths would reach.
pub data Shortfall { connection: Connection, needed: Int }
pub data OutOfReach { shortfalls: List<Shortfall> }

pub spec fn is_shortest_cover(stock: [Stock], chosen: Int, needed: Int) -> Bool {
  0 <= chosen < stock.size and stock[chosen].length >= needed and every other in stock {
    other.length < needed or other.length >= stock[chosen].length
  }
}

pub spec fn has_right_cable(site: Site, run: Run) -> Bool {
  run.connection.cable_type < site.cable_types.size
    and is_shortest_cover(
      site.cable_types[run.connection.cable_type].stock,
      run.stock,
      run.route.length + run.connection.slack,
    )
}

pub spec fn share_a_channel(a: Route, b: Route) -> Bool {
  (a.from is not none and (a.from == b.from or a.from == b.to))
    or (a.to is not none and (a.to == b.from or a.to == b.to))
}

pub spec fn is_well_cabled(site: Site, spots: [Spot], runs: [Run]) -> Bool {
  runs.size == site.connections.size
    and (every i in 0..runs.size { runs[i].connection == site.connections[i] })
    and (every run in runs { is_right_route(site, spots, run.connection, run.route) })
    and (every run in runs { has_right_cable(site, run) })
    and (every a in runs {
      every b in runs {
        if share_a_channel(a.route, b.route) {
          site.cable_types[a.connection.cable_type].kind
            == site.cable_types[b.connection.cable_type].kind
        }
      }
    })
}

pub spec fn has_distinct_labels(runs: [Run]) -> Bool {
  every i in 0..runs.size {
    every j in 0..i {
      labeling.in_capitals(runs[i].label.bytes) != labeling.in_capitals(runs[j].label.bytes)
    }
  }
}

pub spec fn has_right_labels(site: Site, runs: [Run]) -> Bool {
  runs.size == site.connections.size
    and every i in 0..runs.size { runs[i].label.bytes == labeling.label_of(site, i) }
}

pub spec fn is_out_of_reach(site: Site, spots: [Spot], connection: Connection) -> Bool {
  route_rules.is_placed(site, spots, connection)
    and every item in site.cable_types[connection.cable_type].stock {
      item.length < route_rules.length(site, spots, connection) + connection.slack
    }
}

pub fn shortest_cover(stock: [Stock], needed: Int) -> Size? {
  claim (result is none) == every item in stock { item.length < needed }
  claim if result is some(chosen) { is_shortest_cover(stock, chosen, needed) }

  var best: Size? = none
  for i, item in stock {
    if item.length < needed { continue }
    if best is some(chosen) and stock[chosen].length <= item.length { continue }
    best = i
  }

  best
}

pub fn lay(site: Site, spots: [Spot]) -> List<Run> {
  proved require labeling.has_no_clash(site)
  claim if succeeds {
    is_well_cabled(site, spots, result) and has_distinct_labels(result)
  }

  claim if succeeds { has_right_labels(site, result) }

  claim fails == any connection in site.connections { is_out_of_reach(site, spots, connection) }

  row = Row(site)
  labels = labeling.assign(site)
  var runs = List<Run>(), shortfalls = List<Shortfall>()
  for i, connection in site.connections {
    invariant runs.size + shortfalls.size == i
    invariant shortfalls.is_empty()
      == every j in 0..i { not is_out_of_reach(site, spots, site.connections[j]) }
    invariant if shortfalls.is_empty() {
      every j in 0..i {
        runs[j].connection == site.connections[j] and runs[j].label == labels[j]
      }
    }

    invariant every run in runs {
      has_right_cable(site, run) and is_right_route(site, spots, run.connection, run.route)
    }

    route = row.route(site, spots, connection)
    needed = route.length + connection.slack
    match shortest_cover(site.cable_types[connection.cable_type].stock, needed) {
      some(stock) => runs.push(Run { label: labels[i], connection, route, stock })
      none => shortfalls.push(Shortfall { connection, needed })
    }
  }

  if not shortfalls.is_empty() { fail OutOfReach { shortfalls } }
  runs
}
