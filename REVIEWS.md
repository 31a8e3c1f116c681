# Reviews

## 2027-01-09, of bdb9085: no bug found

### What I tried
- **Plans.** 3,000 random sites, each built around a layout that works, with pins, mixed depths,
  outside places, labels and tight stock. Each got a plan that scored no worse than the known layout,
  to within 50 mm. Every route and stock length matched a model that I wrote for this review. Another
  900 sites, with fixed slots and full or nearly overloaded racks among them, all got a plan.
- **The file.** About 90 odd labels, ranges, lengths, titles and joined lines, as well as a file cut
  short, a UTF-16 file, and a plan piped back in.
- **Drawings.** In a browser, the example's rear and 48-port panels with labels. All were whole.
- **Saving.** Two runs at once, a full output device, a link or a folder in place of plan.txt, and
  the site file as plan.txt, also reached through a link or standard input. The site file was never
  overwritten, and no folder held parts of two plans.
- **Size.** On four cores, 246 devices with 936 cables took 6 s, or 35 s to give up on a mains cord
  that couldn't reach from anywhere.

### Gaps for the owner to decide
README.md or NOTES.md allows each of these. Those likeliest to cost a cable come first.

1. **Adding a labeled cable can change the lengths of cables that are already tagged.** Add
   `connect pdu-1:4 pdu-2:7 label NEW` to the end of the example. No label changes, but the new cable
   changes the layout. P8 goes from 1m to 1.5m, and P17 from 1.5m to 2m, so the cords that carry those
   tags are too short. Only comparing the two plans shows it. Pinning every device prevents it.
2. **A missing data connection isn't listed if its devices have others.** Drop the example's last two
   lines, as in a file cut short. It exits with 0 and packs neither fiber to `storage`, and LEFT
   UNPLUGGED is as before, since those devices still have copper. Should it go by each type of cable?
3. **A misspelled type reads as a port.** `front cat6 1..4 om44 sfp` packs the fiber link as cat6.
   Likewise `front cat6 1..4 spare cat66 10%` exits with 0, and packs no spares.
4. **A connection that's joined to the title isn't packed.** `title Pit connect a:2 b:2` exits with 0,
   and prints it all as the heading. A title runs to the end of its line, as was asked, but rule 10
   in NOTES.md, "A title can't hide a connection", holds only for line breaks.
5. **The search can miss a plan.** slow/misses.py gives the counts that README.md has. Site 104 of its
   third row, with two racks and 18 devices, exits with 1 on seeds 2, 3, 5 and 10 of the first ten.
6. **Labels may differ only in case.** `label d1` is accepted beside the numbered `D1`, though tags
   written by hand may not tell them apart.
7. **A cable from front to rear has just one end labeled in each view.** Its other end is a bare
   ring, as at `core` in the example's rear. The ticket's "both drawings show the whole label at each
   end" could mean that the ring needs one too.

## 2027-01-09, of 5d0b44e: no bug found

This looks where the review above didn't. Its seven gaps still stand.

### What I tried
- **Refusals, and the best layout.** 5,935 random sites of up to seven devices, under a random
  `--favor`, against a model of my own that tries every layout. All 4,320 with no plan were refused,
  and rightly said whether fit or reach was the trouble. The other 1,615 all got a plan. It was the
  best one in all but one site, where it was within 50 mm.
- **Larger layouts.** 200 sites of up to 46 devices, many with fixed slots. No plan could be bettered
  by moving one device or swapping two.
- **Old files.** 2,000 files with names such as `label`, `spare` and `outside`, against builds from
  before outside places (b40cca4) and before labels (3b271f7). All 1,489 that worked then print the
  same plan now.
- **Odd text.** 30 names and titles with markup, other scripts or invisible characters. One with a
  direction mark was refused, and the rest gave well-formed SVG. Also about 20 ways to write a number,
  CR LF, a byte order mark, Latin-1, and the example twice in one file.
- **Drawings.** Both views in a browser, with racks of two heights, the data tray below the power
  tray, four outside places, upright labels, and a cable from a device to itself.
- **Options.** Odd and empty folder names, a linked folder, a site from a pipe, the ends of `--seed`'s
  range, and a save that fails. The example's plan is the same on one to four cores.
- **Size.** On four cores, 492 devices took 14 s, and 120 devices with 2,880 cables took 13 s.

### Gaps for the owner to decide
README.md or NOTES.md allows each of these. The one likeliest to cost a cable comes first.

1. **A range that's written with a hyphen packs one cable.** Give a panel and a switch
   `front cat6 1-24`, and write `connect panel:1-24 switch:1-24`. Each gets one port named `1-24`, so
   it exits with 0, packs 1 cable where 24 were meant, and lists nothing under LEFT UNPLUGGED. A port
   may really have such a name, and README.md doesn't warn of this.
2. **A save that fails loses the old plan too.** Save the example, and then save it to that folder
   again with files limited to 20 KB, to stand for a full disk. It exits with 3 and says why, but the
   folder is now empty, and the new plan isn't printed either.
3. **A run that finds no plan leaves the last one in the folder.** Save the example, change
   `slack 600mm` to `slack 600m`, and save again. It exits with 1, and nothing in the three old files
   shows that they no longer match the site file.
4. **A slip in a unit is slow to be refused.** With `slack 300m` for `slack 300mm`, no cable can reach
   in any layout, yet the whole search runs first. That took 18 s for 102 devices with 370 cables, and
   65 s for the site with 2,880 cables.
