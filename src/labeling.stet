// The label that's written on both ends of each cable.
import ./site { Connection, Kind, Site }

// A cable with no label of its own is numbered in the order of the site file: P1, P2 and so on for
// power, and D1, D2 for data.
pub fn assign(site: Site) -> List<Text> {
  claim result.size == site.connections.size
  claim every i in 0..result.size { result[i].bytes == label_of(site, i) }

  var labels = List<Text>(), power_count = 0, data_count = 0
  for i, connection in site.connections {
    invariant power_count == numbered(site, site.connections[..i], :power)
    invariant data_count == numbered(site, site.connections[..i], :data)

    if connection.label is some(own) {
      labels.push(own)
    } else if site.kind(connection) == :power {
      power_count += 1
      labels.push("P{power_count}")
    } else {
      data_count += 1
      labels.push("D{data_count}")
    }
  }

  labels
}

// Two connections whose labels would be the same in capitals, by their positions.
pub data Clash { earlier: Size, later: Size }

pub fn first_clash(site: Site) -> Clash? {
  claim (result is none) == has_no_clash(site)

  labels = assign(site)
  var seen = Map<List<u8>, Size>()
  for later, label in labels {
    invariant every known, at in seen { at < later and in_capitals(labels[at].bytes) == known }

    tag = label.bytes.upper_ascii()
    if seen.get(tag) is some(earlier) { return Clash { earlier, later } }

    seen[tag] = later
  }

  none
}

// Numbers never clash with each other, so a file that gives no labels is never refused for one.
pub proof fn numbers_differ(site: Site, i: Int, j: Int) {
  require 0 <= j < i < site.connections.size
  require site.connections[i].label is none, site.connections[j].label is none
  require every connection in site.connections { connection.cable_type < site.cable_types.size }
  claim in_capitals(label_of(site, i)) != in_capitals(label_of(site, j))

  spec kind = site.cable_types[site.connections[j].cable_type].kind
  prove numbered(site, site.connections[..j], kind) < numbered(site, site.connections[..i], kind)
}

// The harm that must never happen is a tag that no longer matches. Wherever a cable with its own
// label is added, every other cable keeps the label that it had.
pub proof fn adding_renumbers_nothing(
  before: Site,
  after: Site,
  at: Int,
  added: Connection,
  i: Int,
) {
  require 0 <= at <= before.connections.size, 0 <= i < before.connections.size
  require added.label is not none, after.cable_types == before.cable_types
  require after.connections == before.connections[..at] + [added] + before.connections[at..]
  claim label_of(after, if i < at { i } else { i + 1 }) == label_of(before, i)

  spec moved = if i < at { i } else { i + 1 }
  prove after.connections[moved] == before.connections[i]
  if i < at {
    prove after.connections[..moved] == before.connections[..i]
  } else {
    prove after.connections[..moved]
      == before.connections[..at] + [added] + before.connections[at..i]
    prove before.connections[..i] == before.connections[..at] + before.connections[at..i]
  }

  prove numbered(after, after.connections[..moved], :power)
    == numbered(before, before.connections[..i], :power)
  prove numbered(after, after.connections[..moved], :data)
    == numbered(before, before.connections[..i], :data)
}

pub spec fn has_no_clash(site: Site) -> Bool {
  every i in 0..site.connections.size {
    every j in 0..i {
      in_capitals(label_of(site, i)) != in_capitals(label_of(site, j))
    }
  }
}

// How a label is written on a tag.
pub spec fn in_capitals(label: [u8]) -> [u8] { label.map(c => c.upper_ascii()) }

pub spec fn label_of(site: Site, index: Int) -> [u8] {
  require 0 <= index < site.connections.size

  connection = site.connections[index]
  if connection.label is some(own) { return own.bytes }
  kind = if is_of_kind(site, connection, :power) { Kind.power } else { :data }
  spelling(kind, numbered(site, site.connections[..index], kind) + 1)
}

// How many of these cables take a number of this kind.
spec fn numbered(site: Site, connections: [Connection], kind: Kind) -> Int {
  connections.count(connection => connection.label is none and is_of_kind(site, connection, kind))
}

spec fn is_of_kind(site: Site, connection: Connection, kind: Kind) -> Bool {
  connection.cable_type < site.cable_types.size
    and site.cable_types[connection.cable_type].kind == kind
}

spec fn spelling(kind: Kind, count: Int) -> [u8] {
  [if kind == :power { 'P' } else { 'D' }] + signed_decimal(count)
}
