import ./site_file
import ./units { Length }

// The route from a:1 to a:2 is 541.3 mm, wherever the device is.
fn lay_with(stock: Str, connections: Str) -> List<Run> {
  site = site_file.read("""
    rack A 4U 10kg
    stock cat6 data {stock}
    stock iec power 5m
    device a 1U 1kg depth full
      front cat6 1..2
      rear iec in out
      rear cat6 3..4
    {connections}
    """)
  lay(site, [Spot { rack: 0, slot: 1 }])
}

test "a cable that's exactly long enough is chosen, and one a micrometer short isn't" {
  expect lay_with("0.5m 1m 2m", "connect a:1 a:2 slack 458.7mm")[0].stock == 1
  expect lay_with("0.5m 1m 2m", "connect a:1 a:2 slack 458.701mm")[0].stock == 2
}

test "every connection that's out of reach is reported" {
  expect lay_with(
    "1m",
    "slack 1m\nconnect a:1 a:2\nconnect a:in a:out\nconnect a:3 a:4",
  ) fails OutOfReach { shortfalls: [Shortfall { needed: 1_541_300, .. }, _] }
}

test "power and data are numbered apart" {
  runs = lay_with("2m", "slack 0m\nconnect a:1 a:2\nconnect a:in a:out\nconnect a:3 a:4")
  expect runs.map(run => run.label) == ["D1", "P1", "D2"]
}

test "a cable with its own label isn't counted" {
  runs = lay_with("2m", "slack 0m\nconnect a:1 a:2 label P2\nconnect a:in a:out\nconnect a:3 a:4")
  expect runs.map(run => run.label) == ["P2", "P1", "D1"]
}

test "the stock may be in any order" (lengths: List<Length>, needed: Length) {
  stock = lengths.map(length => Stock { length, label: "" })
  expect shortest_cover(stock, needed).map(i => lengths[i])
    == lengths.filter(length => length >= needed).min()
}
