#!/bin/sh
# Tests the output and exit codes of the built program, $PROGRAM. It runs in an empty folder.
set -e
set -u

project=$(dirname "$0")/..
example=$project/examples/mine.rack

# Runs a command, saves what it prints in the files out and err, and checks its exit code.
expect_exit() {
  expected_code=$1
  shift
  code=0
  "$@" > out 2> err || code=$?
  if [ "$code" != "$expected_code" ]; then
    echo "$*: expected exit code $expected_code, but got $code: $(cat err)"
    exit 1
  fi
}

expect_text() {
  grep -qF -- "$2" "$1" || { echo "expected '$2' in $1, but got: $(cat "$1")"; exit 1; }
}

# README.md shows the small example and its plan, each in full as an indented block.
expect_exit 0 "$PROGRAM" "$project/examples/small.rack" --out small
python3 - "$project/README.md" "$project/examples/small.rack" out <<'END'
import sys
import textwrap

readme, *shown = (open(path, encoding="utf-8").read() for path in sys.argv[1:])
for text in shown:
    assert textwrap.indent(text, "    ") in readme, f"README.md doesn't show:\n{text}"
END

expect_exit 0 "$PROGRAM" "$example" --out first
expect_text out 'PACKING LIST: 64 cables (16 spare)'
diff out first/plan.txt

# The mains feeds have their own labels, so the other power cables are P1 to P17.
expect_text out 'MAINS-A  mains:1 '
expect_text out 'MAINS-B  mains:2 '
expect_text out 'P1       battery-1:out '
expect_text out 'P17      pdu-2:6 '

# Both drawings are well-formed, and between them they label all 96 ends.
python3 - <<'END'
import re
from xml.etree import ElementTree

labels = [
    text.text
    for view in ("front", "rear")
    for text in ElementTree.parse(f"first/{view}.svg").iter("{http://www.w3.org/2000/svg}text")
    if re.fullmatch(r"[PD]\d+|MAINS-[AB]", text.text)
]
assert len(labels) == 96 and all(labels.count(label) == 2 for label in labels), labels
END

# The servers' names are too long for the labels on the PDUs, which still tell their ports apart.
for end in dispat…:psu1 dispat…:psu2 histo…:psu1 histo…:psu2; do
  expect_text first/rear.svg ">$end<"
done

# A second run makes the same plan.
expect_exit 0 "$PROGRAM" "$example" --out second
for file in plan.txt front.svg rear.svg; do cmp "first/$file" "second/$file"; done

# Without its last two lines, the example has no fibers to storage, and the plan says so.
sed '$d' "$example" | sed '$d' > short.rack
expect_exit 0 "$PROGRAM" short.rack
tr -s ' ' < out > squeezed
for entry in 'dispatch data fc' 'historian data fc' 'storage data fc1 fc2'; do
  expect_text squeezed "$entry"
done

# Equal devices have many equally good layouts, and the seed decides among them.
{
  printf 'rack %s 8U 99kg\n' A B
  printf 'device d%s 1U 9kg\n' 1 2 3 4 5 6 7 8
} > ties.rack
plans=$(for seed in 1 2 3 4; do "$PROGRAM" ties.rack --seed $seed | cksum; done | sort -u | wc -l)
[ "$plans" -gt 1 ] || { echo "--seed changes nothing"; exit 1; }

# A limit of 40 blocks on a file's size stands for a full disk. Each drawing is over 40 KB.
expect_exit 3 sh -c 'ulimit -f 40 && exec "$@"' sh "$PROGRAM" short.rack --out second
expect_text err "the plan wasn't saved"
expect_text err 'too large'
diff -r first second

touch not-a-folder
expect_exit 3 "$PROGRAM" "$example" --out not-a-folder
expect_text err "the plan wasn't saved"

expect_exit 2 "$PROGRAM" missing
expect_text err 'no such file or folder'

expect_exit 0 "$PROGRAM" --help
expect_text out usage
