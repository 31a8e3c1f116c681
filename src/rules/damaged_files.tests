// No file crashes the program.
import ../drawing
import ../packing
import ../plan
import ../report
import ../samples
import ../search
import ../site
import ../site_file

// Each of these takes the place of a word in a valid file.
const odd_words: [Str] = [
  "",
  "\n",
  "#",
  "_",
  ":",
  "..",
  "0",
  "100",
  "100U",
  "0kg",
  "100000kg",
  "0m",
  "10000m",
  "1..9999",
  "R0",
  "d0",
  "d0:p0",
  "in R0 at 1",
  "front",
  "full",
  "power",
  "data",
  "iec",
  "outside",
  "o0",
  "o0:p0",
  "spare",
  "100%",
  "label",
  "P1",
  "0..99999999",
  "é\u{fffe}<",
]

test "a damaged file is refused or planned, and never crashes" (
  seed: u32,
  changes: [(u16, u8); 2],
) {
  var pieces = samples.generate(seed).text.replace("\n", " \n ").split(' ').list()
  for (position, word) in changes[..1 + seed % 2] {
    pieces[position % pieces.size] = odd_words[word % odd_words.size]
  }

  damaged = site_file.read(pieces.join(" ")) catch _ { return }
  finished = plan.make(damaged, search.Options { moves_per_device: 20 }) catch _ { return }
  spares = packing.list(damaged.cable_types, finished.runs).sum(line => line.spares)
  expect report.text(finished).contains("PACKING LIST: {damaged.connections.size + spares} cable")
  for face in site.Face.all { expect drawing.draw(finished, face).ends_with("</svg>\n") }
}
