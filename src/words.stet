// One line of a site file, read a word at a time.
import unicode
import ./units { Grams, Length, Slots }

// Stops a slip of the finger in a range from using up all the memory.
pub const max_port_number = 9999

// The first word of a line.
pub type Statement =
  | title
  | rack
  | tray
  | stock
  | spare
  | device
  | front
  | rear
  | outside
  | slack
  | connect

pub data Mistake { line: Int, message: Text }

pub type Words { pub readonly line: Int, words: List<Str>, taken: Size = 0 }

// Reads the whole line, with # as an ordinary character.
pub fn Words.whole(line: Int, text: Str) -> Words {
  words = Words { line, words: text.words().list() }
  if text.chars.any(c => c != '\t' and c.is_unsafe_to_print()) {
    fail words.mistake("the line has a control character in it")
  }

  words
}

// A # starts a comment, which runs to the end of the line.
pub fn Words.before_comment(line: Int, text: Str) -> Words {
  (content, comment) = text.cut('#')
  words = Words.whole(line, content)
  if hides_a_line(comment else "") {
    fail words.mistake("the comment has an unusual line break in it, which would hide what follows")
  }

  if text.words().first_where(word => word.has('#')) is some(word) and is_cut_in_two(word) {
    advice = "A name can't have one, and a comment needs a space before it"
    fail words.mistake("'{word}' has a # in it. {advice}")
  }

  words
}

// Whether the comment starts in the middle of this word, which was likely meant as a name.
fn is_cut_in_two(word: Str) -> Bool {
  (before, after) = word.cut('#')
  not before.is_empty() and after != ""
}

// Only LF and CR LF end a line here, but an editor may also start a new one at each of these.
fn hides_a_line(comment: Str) -> Bool {
  var is_past_break = false
  for c in comment.chars {
    if c is '\r' | '\u{b}' | '\u{c}' | '\u{85}' | '\u{2028}' | '\u{2029}' {
      is_past_break = true
    } else if is_past_break and not c.is_space() {
      return true
    }
  }

  false
}

pub fn Words.mistake(self, message: Str) -> Mistake { Mistake { line: @line, message } }

// Fails with a slip's message, if one was found.
pub fn Words.refuse(self, slip: Text?) {
  if slip is some(message) { fail @mistake(message) }
}

pub fn Words.is_done(self) -> Bool { @taken >= @words.size }

// Takes the next word. `what` describes it, for the message if it's missing.
pub fn Words.word(edit self, what: Str) -> Text {
  word: Text = @peek() else fail @mistake("expected {what}, but the line ends")
  @taken += 1
  word
}

// The word that would be taken next.
pub fn Words.peek(self) -> Str? { @words.get(@taken) }

// The word that was last taken.
pub fn Words.previous(self) -> Text { @words[@taken - 1] }

// Takes the next word only if it's `keyword`.
pub fn Words.accept(edit self, keyword: Str) -> Bool {
  if @peek() != keyword { return false }
  @taken += 1
  true
}

// Takes the next word, and has `read` convert it.
pub fn Words.value<T: Owned>(edit self, what: Str, read: fn(Str) -> T?) -> T {
  word = @word(what)
  read(word) else fail @mistake("expected {what}, but found '{word}'")
}

pub fn Words.length(edit self) -> Length {
  @value("a length such as 300mm, 1.5m or 7ft, up to 10000m", units.read_length)
}

pub fn Words.weight(edit self) -> Grams {
  @value("a weight such as 12.5kg, up to 100000kg", units.read_weight)
}

pub fn Words.height(edit self) -> Slots { @value("a height from 1U to 100U", units.read_height) }

// A name has no colon, since one separates a device's name from its port's.
pub fn Words.name(edit self) -> Text {
  @value("a name with no colon", word => if word.has(':') { none } else { copy word })
}

// Names that count up, such as eth1..4 or 01..24. Their numbers have at least `digits` digits.
pub data Range { prefix: Text, digits: Size, first: Int, count: Int }

pub fn Range.names(self) -> List<Text> {
  List.filled_by(@count, i => "{@prefix}{(@first + i).zero_pad(@digits)}")
}

// Returns none for a name that isn't written as a range.
pub fn Words.range(self, name: Str, max_number: u32) -> Range? {
  (start, some(end)) = name.cut_text("..") else return none
  (prefix, digits) = unicode.split_suffix_where(start, c => c is '0'..='9')
  if digits.parse_digits(10) is some(first)
      and end.parse_digits(10) is some(last)
      and first <= last <= max_number {
    return Range { prefix, digits: digits.size, first: Int(first), count: Int(last - first) + 1 }
  }

  fail @mistake("expected a rising range such as eth1..4, up to {max_number}, but found '{name}'")
}

// Spells out a range of ports. Any other name stands for itself.
pub fn Words.expand(self, name: Str) -> List<Text> {
  if @range(name, max_port_number) is some(range) { range.names() } else { [name] }
}

// Takes all the words that are left, as one text.
pub fn Words.rest(edit self) -> Text {
  rest = @words[@taken..].join(" ")
  @taken = @words.size
  rest
}

pub fn Words.finish(self) {
  if @peek() is some(extra) { fail @mistake("didn't expect '{extra}' here") }
}
