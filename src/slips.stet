// Finds slips in a site file that would otherwise read as something valid, and so lose a cable. A
// title may have any words and a port any name, so those are where a slip can hide.
//
// Each function returns what to tell the technician, or none if it finds no slip.
import unicode
import ./units
import ./words { Statement, max_port_number }

// A connect line that was joined to a title, with or without a space.
pub fn joined_connection(title: Str) -> Text? {
  parts = title.words().list()
  for i in 2..parts.size {
    if parts[i - 2].ends_with("connect") and parts[i - 1].has(':') and parts[i].has(':') {
      joined = "connect {parts[i - 1]} {parts[i]}"
      advice = "Give it a line of its own, or else reword the title"
      return "'{joined}' in the title looks like a connection. {advice}"
    }
  }

  none
}

// A line of ports, by its own cable type and the names that are declared above it.
pub data PortLine { type_name: Str, racks: read Map<Text, Size>, cable_types: read Map<Text, Size> }

// A slip that starts at one word on a line of ports.
pub fn at_port(line: PortLine, word: Str, next: Str?) -> Text? {
  misplaced_phrase(line, word, next) else dashed_range(word)
}

// Two words in a row that read as the start of an option, a statement or another type's ports.
fn misplaced_phrase(line: PortLine, word: Str, following: Str?) -> Text? {
  next = try following

  // Ports may be named outside or spare, wherever they are on their line.
  is_statement = Statement.from_name(word) is some(statement) and statement is not :outside | :spare
  is_option = word is "depth" | "at"
    or (word == "in" and line.racks.has(next))
    or units.read_length(next) is not none
  is_other_type = word != line.type_name and line.cable_types.has(word)
  if not (is_statement or is_option or is_other_type) { return none }

  advice = "If those are ports, split the line between them"
  "'{word} {next}' doesn't belong among the ports. {advice}"
}

// A name such as 1-24 or eth1-eth4 was likely meant as a range, and would make just one port.
fn dashed_range(name: Str) -> Text? {
  (_, digits) = unicode.split_suffix_where(name, c => c is '0'..='9')
  chars = name.char_list()
  has_dash = any i in 1..chars.size { chars[i - 1] is '0'..='9' and chars[i] is '-' | '–' }
  if name.contains("..") or not has_dash or digits.is_empty() { return none }

  problem = "'{name}' looks like a range. Write one with two dots, as in 1..24 or eth1..4"
  advice = if digits.parse_digits(10) is some(number) and number <= max_port_number {
    "write '{name}..{digits}'"
  } else {
    "rename the port, since a range only goes up to {max_port_number}"
  }

  "{problem}. If it's one port's name, {advice}"
}

// A port may be named spare, so it takes the whole statement to tell that two lines were joined.
pub fn joined_spare_line(line: PortLine, names: [Text]) -> Text? {
  for i in 2..names.size {
    if names[i - 2] == "spare" and names[i - 1] == line.type_name and names[i].ends_with("%") {
      return "'spare' needs a line of its own, and doesn't belong among the ports"
    }
  }

  none
}
