// How good a layout is. Every part is in micrometers of cable, and less is better.
import ./cabling
import ./route { Row }
import ./site { Connection, Device, Site, Spot }
import ./units { meter, slot_height }

// Raising this many grams by some distance is as bad as needing that much more cable.
pub table Favor | grams_per_cable: Int {
  weight        | 200
  balance       | 2_000
  cables        | 20_000
}

// `shortfall` is 0 if every cable reaches. It comes first, since nothing makes up for it.
pub data Score { shortfall: Int = 0, cost: Int = 0 }

pub Score is Ordered

pub fn Score.plus(self, other: Score) -> Score {
  Score { shortfall: @shortfall + other.shortfall, cost: @cost + other.cost }
}

pub fn Score.minus(self, other: Score) -> Score {
  Score { shortfall: @shortfall - other.shortfall, cost: @cost - other.cost }
}

pub fn of_device(device: Device, spot: Spot, favor: Favor) -> Score {
  middle = (spot.slot - 1) * slot_height + device.height * slot_height / 2
  Score { cost: device.weight * middle / favor.grams_per_cable }
}

// The stock length is what's packed, but it only changes in steps. Averaging it with the length
// that's needed rewards each move toward the next step down.
pub fn of_connection(site: Site, row: Row, spots: [Spot], connection: Connection) -> Score {
  needed = row.route(site, spots, connection).length + connection.slack
  cable_type = site.cable_types[connection.cable_type]
  match cabling.shortest_cover(cable_type.stock, needed) {
    some(chosen) => Score { cost: (needed + cable_type.stock[chosen].length) / 2 }
    // The extra meter makes even a near miss worth mending.
    none => Score { shortfall: meter + needed - cable_type.longest().length, cost: needed }
  }
}

pub fn of_layout(site: Site, spots: [Spot], favor: Favor) -> Score {
  row = Row(site)
  var total = Score {}
  for i, device in site.devices { total = total.plus(of_device(device, spots[i], favor)) }
  for connection in site.connections {
    total = total.plus(of_connection(site, row, spots, connection))
  }

  total
}
