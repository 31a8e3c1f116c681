// Lengths, weights and heights: how they're stored, read and printed.
//
// The upper bounds are far beyond any real rack. They keep every sum and product within an Int.

// Lengths are in micrometers, so that a slot (44.45 mm) and a foot (304.8 mm) are both exact.
pub const millimeter = 1_000
pub const meter = 1_000_000
pub const slot_height = 44_450

pub type Length = Int where 0 <= it <= 10_000 * meter
pub type Grams = Int where 0 <= it <= 100_000_000

// A number of rack slots, or the number of one. The bottom slot is 1.
pub type Slots = Int where 1 <= it <= 100

type Thousandths = Decimal(3)

// A suffix has to come before any shorter one that it ends with.
table LengthUnit | micrometers: Int {
  mm             | millimeter
  cm             | 10 * millimeter
  m              | meter
  ft             | 304_800
}

// Reads a word such as 300mm, 1.5m or 7ft.
pub fn read_length(word: Str) -> Length? {
  unit = try LengthUnit.all.first_where(each_unit => word.ends_with(each_unit.name))
  amount = try Thousandths.read(word.trim_suffix(unit.name))
  if amount < 0 { return none }
  Length.of((try amount.units.checked_mul(unit.micrometers)).ceil_div(1000))
}

// Reads a word such as 12.5kg.
pub fn read_weight(word: Str) -> Grams? {
  Grams.of((try Thousandths.read(try word.strip_suffix("kg"))).units)
}

// Reads a word such as 2U.
pub fn read_height(word: Str) -> Slots? { read_slot(try word.strip_suffix("U")) }

pub fn read_slot(word: Str) -> Slots? { Slots.of(try word.parse_digits(10)) }

// Rounds up to the millimeter, so that a run never looks shorter than it is.
pub fn length_text(length: Int) -> Text { "{Thousandths.units(length.ceil_div(millimeter))} m" }

pub fn weight_text(grams: Int) -> Text {
  "{Thousandths.units(grams).text().without_trailing_zeros()} kg"
}

test "lengths are read exactly, in each unit" {
  expect read_length("300mm") == 300_000 and read_length("30cm") == 300_000
  expect read_length("1.5m") == 1_500_000 and read_length("7ft") == 2_133_600
  expect read_length("0m") == 0 and read_length("10000m") == 10_000_000_000
  expect read_length(each("", "m", "3", "3km", "-1m", "-0.001mm", "1.2345m", "10001m")) is none
  expect read_length("9000000000000000m") is none
}

test "weights and heights need their units" {
  expect read_weight("12.5kg") == 12_500 and read_height("42U") == 42
  expect read_weight(each("12", "kg", "-1kg", "100001kg")) is none
  expect read_height(each("2", "0U", "1.5U", "101U")) is none
}

expect length_text(1_200_001) == "1.201 m"
expect weight_text(12_500) == "12.5 kg" and weight_text(600_000) == "600 kg"
