# rackplan

rackplan plans a row of equipment racks for a site where a forgotten cable means waiting for the next
flight. You list the racks, the devices and their connections in a site file. It finds a stacking
order that keeps heavy equipment low and cables short, routes each cable, and draws the front and
rear with every end labeled. It then gives you a packing list of stock lengths, including any mains
feeds, outside lines and spares.

## Planning a site

This site has one rack and three devices. It's in examples/small.rack.

    rack A 12U 150kg
    stock iec power 1m 2m 3m
    stock cat6 data 0.5m 1m 2m 3m

    device ups 2U 30kg depth full
      rear iec out1..2
    device server 2U 20kg depth full
      rear iec psu
      rear cat6 eth1..2
    device switch 1U 4kg depth 300mm
      front cat6 1..8
      rear iec psu _ _

    slack 300mm
    connect ups:out1 server:psu
    connect ups:out2 switch:psu
    connect server:eth1..2 switch:1..2

The `stock` lines give the lengths of cable that you can buy. Each device has a height and a weight,
and its ports are on the lines below it. The `slack` is added to every cable that follows.

Build the program, and run it on that file:

    stet build
    tmp/main examples/small.rack --out tmp/small

It prints this plan:

    RACK A: 5 of 12U, 54 kg of 150 kg
      U5    switch   4 kg
      U3-4  server  20 kg
      U1-2  ups     30 kg

    POWER RUNS (left and right are as seen from the front)
      Label  From                 To                     Via     Route    Slack    Cable
      P1     ups:out1  A U1 rear  server:psu  A U3 rear  A left  0.887 m  0.300 m  iec 2m
      P2     ups:out2  A U1 rear  switch:psu  A U5 rear  A left  1.434 m  0.300 m  iec 2m

    DATA RUNS (left and right are as seen from the front)
      Label  From                    To                    Via      Route    Slack    Cable
      D1     server:eth1  A U3 rear  switch:1  A U5 front  A right  1.801 m  0.300 m  cat6 3m
      D2     server:eth2  A U3 rear  switch:2  A U5 front  A right  1.893 m  0.300 m  cat6 3m

    PACKING LIST: 4 cables
      [ ]  2 x  iec   2m  P1 P2
      [ ]  2 x  cat6  3m  D1 D2

The plan says which slots each device takes, which way each cable goes, and what to pack. It's also
saved in tmp/small as plan.txt, beside the drawings front.svg and rear.svg. If you open a drawing in a
browser, pointing at a cable highlights it and names its ends.

To plan your own site, copy that file and change it. For a fuller one, with three racks, mains feeds
and spares, see examples/mine.rack. That takes under a second to plan, and six racks with 250 devices
take about half a minute.

| Option | Meaning |
|-|-|
| `-o`, `--out FOLDER` | Saves the plan and the drawings. Without it, the plan is only printed. |
| `--favor weight`, `balance` or `cables` | Says what matters more when low weight and short cables conflict. The default is `balance`. |
| `--seed N` | Searches differently. The same file and options always give the same plan. |

The program exits with 1 if it finds no plan, with 2 for a mistake in the file or the options, and
with 3 if it can't save.

### Before you pack

Only the connections and spares in the file are packed. So if there are ports that you may have
forgotten to connect, the plan has a section called LEFT UNPLUGGED. It lists every free power port,
every free port of an outside place, and a device's data ports of each type that it has no connection
of. A server's `om4` ports are listed even if it has copper, but not once one of them is connected.

## The site file

Each line of the file is one of these. The parts in square brackets are optional.

| Line | Meaning |
|-|-|
| `title TEXT` | A heading for the plan and the drawings. It runs to the end of its line, and may have a `#` in it. |
| `rack NAME 42U 600kg [width 600mm] [depth 1000mm] [gap 0mm] [power left]` | A rack, with its slots and weight limit. Racks stand from left to right, and `gap` is the space before this one. Power takes the `left` or `right` channel, as seen from the front, and data takes the other. The defaults are shown. |
| `tray power 300mm`, `tray data 600mm` | How far a tray is above the top slot of the tallest rack. The defaults are shown. |
| `stock TYPE power\|data LENGTH...` | A type of cable, and the lengths that it comes in. |
| `spare TYPE 10%` | Adds that share to each of the type's lines on the packing list, rounded up for each line. So 10 cables get one spare, and 11 get two. It's a whole number from 1 to 100, given once for a type. |
| `device NAME 2U 20kg [depth LENGTH\|full] [in RACK [at SLOT]]` | A device, which may be pinned to a rack, or to a slot for its bottom edge. Slot 1 is the lowest. It needs a `depth` if it has a cable on its rear. With `depth full`, it fits any rack, and its rear ports are at the back of that rack. |
| `front TYPE PORT...`, `rear TYPE PORT...` | Ports of the device above, from left to right as you face them. `_` leaves an empty place. Each type of cable needs a line of its own. |
| `outside NAME left\|right LENGTH TYPE PORT...` | A place beyond the racks, such as a wall socket, as in `outside mains left 2m iec 1..2`. The side is its end of the row, as seen from the front, and the length, which may be `0m`, is from that end of the tray to the place. Its ports are written as on a `front` line. |
| `slack LENGTH` | The slack for the connections below it. There has to be a `connect` line below it, before the next `slack` line or the end of the file. There's no default, so every connection needs this or a slack of its own, even if that's `0m`. |
| `connect DEVICE:PORT DEVICE:PORT [slack LENGTH] [label NAME]` | A cable between two ports of the same type. Two ranges are connected in pairs. Either end, but not both, may be on an outside place, as in `connect mains:1 ups:in`. |

Options go in the order shown, and a name has to be declared above its first use. Lengths are in
`mm`, `cm`, `m` or `ft`. Except in a title, `#` starts a comment, and is refused in the middle of a
word.

### Ports

List ports by name, or as a range with two dots, such as `eth1..4`. A range only goes up to 9999.

A range that's written with a dash would make just one port. So on a `front`, `rear` or `outside`
line, a port is refused if it has no `..`, has a digit right before a hyphen or an en dash, and ends
in a digit. That refuses `1-24`, `eth1-4` and `eth1-eth4`, but not `psu-1`. It catches nothing else:
`a-d` and `1a-4a` are each one port, and `1 - 24` is three. If your ports really have such names,
declare them as a range, such as `1-1..3`, or `1-24..24` for one port, and connect them by their
names. Since ranges stop at 9999, no port can be named `1-10000`.

A port may have almost any name, so a misspelled or undeclared type after the first one on a line
reads as a port. `front cat6 1..4 om44 sfp` makes two more cat6 ports, named `om44` and `sfp`, and a
fiber link there would be packed as copper. A port may even be named `spare`, but
`front cat6 1..4 spare cat6 10%` is refused, as two lines that were joined.

### Titles

A title takes the rest of its line, so give it a line of its own. It's refused if it has a word that
ends in `connect`, and the next two words each have a colon, as in `title Pit connect a:2 b:2` or
`title Pitconnect a:2 b:2`. Any other statement on that line is still part of the title, so
`title Pit spare cat6 10%` packs no spares.

### Labels

Power cables are labeled P1, P2… and data cables D1, D2…, in the order of the file. To give a cable
its own label, end its line with one. A range of ports takes a range of as many labels.

    connect mains:1 ups:in label MAINS-A
    connect panel:1..12 switch:1..12 slack 500mm label OF01..12

A label has 1 to 8 characters, from A to Z, a to z, 0 to 9 and the hyphen. A cable with its own label
isn't counted, so you can add it anywhere without renumbering the others. Giving a label to a cable
that had a number does renumber those below it.

No two cables may have the same label, even when it's written in capitals. So it's a mistake to give
one twice, or to give one such as `P2` or `p2` when another cable has that number. A label is still
printed as you wrote it.

## How a route is measured

A cable goes sideways from its port to the channel for its kind, and along that to its other end,
crossing the rack's depth if the ends are on opposite faces. Between racks, it climbs the channel to
the tray for its kind, and comes down the other rack's channel. To an outside place, it climbs to
that tray too, follows it to the outer side of the rack at the place's end of the row, and then goes
the place's length more. The first rack's `gap` doesn't count. Every turn is a right angle. The
slack has to cover bends, plugs and any error in these assumptions:

- Ports are halfway up their device, and spread evenly across 440 mm. Use `_` to put one where it
  really is.
- Rear ports are as far back as their device's `depth`. A cable first goes from there to the back of
  the rack, even if its other end is on the next device. Use `depth full` for a device that's
  mounted on the rear rails.
- A channel is midway between the edge of a 19-inch device and the side of the rack.
- The racks' fronts and bottom slots line up, and the trays run over the middle of the shallowest.
- The two trays may be at one height, hanging side by side. Both are still measured over that same
  middle, so the slack has to cover the offset.

## Saving over an earlier plan

A save writes the new files under hidden names, such as `.plan.txt.rackplan-new`, so it needs room for
both plans. If they can't all be written in full, the old three stay exactly as they were, and
nothing else is left. A run that finds no plan leaves the folder alone.

A kill or a power cut in the middle of a save may leave some files hidden, but those that show are
all from one plan. The next save first puts that right, even on a full disk.

## What's proved, and what's tested

The proofs start after your file has been read, and end before the plan is printed or drawn. They
don't show that a plan is found whenever there is one, that its layout is the best, or that the
program never crashes. They assume that your racks match "How a route is measured".

### Proved

- Every connection has exactly one run, with a cable of the type that both ports take.
- A device with a cable on its rear has a depth that you gave. A rack's may be the default.
- A cable uses the channels of its devices' racks, and the tray for its kind whenever it leaves
  a rack. Power and data never share a side channel.
- Each route is exactly as long as "How a route is measured" says.
- Each cable is the shortest stock length that covers its route plus its slack. The layout that the
  search chose is refused for reach only if some cable has no such length.
- Without using its slack, a cable can pass every slot between its devices. If it leaves a rack, it
  can climb to its tray, cross every rack and gap on its way, and come down to its other device or go
  the whole length to its outside place.
- No two cables have the same label, even in capitals. Numbered cables never clash with each other.
- A label that you give is on its own cable, exactly as given. The other cables are numbered in the
  order of the file, so adding a labeled cable renumbers none. **It may still change the layout, and
  so the lengths of cables that you've already tagged.** To prevent that, pin every device's slot.
- The packing list has one line for each type and length that's needed. A line has the labels of just
  its own cables, and its quantity is their number plus its spares.
- A line's spares are its type's share of its cables, rounded up. So a type with a `spare` line has
  at least one spare of each length that's used, and other types have none.
- If none of a device's ports of some type is connected, they're all picked for LEFT UNPLUGGED, and
  no connected port of a device is. Which other ports are listed, and printing them, is only tested.
- Nothing on the disk changes until there's a plan, and a lock is taken before any file is made,
  renamed or removed.

### Checked on every run

Each layout has to pass a check, which is proved to match these rules. Each device has whole slots of
its own inside a rack, pins are kept to, and no rack is over its weight limit. No device is deeper
than its rack, if you gave its depth.

### Only tested

- Your file is read as you wrote it, and its mistakes are refused. Random sites are written out as
  files, and each has to read back the same. They have ranges, empty places, pins, slack on single
  connections, outside places, spares, labels, and racks with no slot or weight to spare. Other random
  files check that each `slack` line needs a connection below it, and that a title is read whole and
  can't hide a connection on its own line or the next. Ranges of ports are rewritten with dashes, and
  have to be refused. Ports named `outside`, `spare` or `label` are tried in a few fixed cases, and so
  are mistakes in labels.
- Giving a cable a label changes no layout, route or length.
- Spares change neither the drawings nor anything that's printed above the packing list.
- The printed text matches an independent model, which starts from those sites as they were written.
- The drawings are checked by reading the SVG back. Each device is in its slots, each label sits on
  its own port, and each cable keeps to channels and trays of its kind until it leaves by its place's
  end of the row. A label that you give is whole and at full size, however crowded its port is. Each
  cable has the color that the key gives its type, and those colors differ for up to six types of
  power and six of data. The sizes of text are estimated, and no test renders a drawing.
- The options, the exit codes and the saved files are as this page says, even if two runs save at
  once. A save is tried on a simulated disk that fills up, fails at each step or loses power, and on a
  real one with a limit on the size of files.
- On sites of four devices, the search does as well as trying every layout. On larger ones it may miss
  the best layout, or even every layout that works, as the next section says.

## When the search can miss a plan

Devices whose cables are too short to go between racks have to share one. If the search leaves a
cable short, it packs such groups into the racks whole, and tries again. That's no guarantee.
`PROGRAM=tmp/main slow/misses.py` counts the misses, on random sites that are known to have a plan.
Their racks are all full, and some have pins or no weight to spare. Each is tried with one seed.

| Sites | Missed |
|-|-|
| 2 or 3 racks and 12 to 30 devices, in groups whose cables can't go between racks | 0 of 1,000 |
| The same, with 4 to 6 racks and 40 to 80 devices | 0 of 100 |
| 2 or 3 racks and 12 to 30 devices, with cables that go between racks only from some slots, and a few that may have to | 23 of 300 |
| As in the first row, with two to four outside cables that barely reach | 0 of 300 |
| The same, with 4 to 6 racks and 40 to 80 devices | 0 of 100 |

After a miss, it exits with 1 and says that it found no layout. Try another seed, or pin the devices
on the short cables to a rack. Giving up can take ten times as long as finding a plan.

## Changing the program

NOTES.md has the rules that must always hold, and the smaller ones that this page leaves out. Each
module's tests are beside it in src. The tests of one rule, such as spares or labels, are together in
src/rules, and the scripts in test try the built program. To check a change, run
`stet prove --thorough` and then `stet test --thorough --scripts`.
