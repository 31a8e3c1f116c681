# Reviews

## 2027-01-09, of bdb9085: no bug found

### What I tried
- **Plans.** 3,000 random sites, each built around a layout that works, with pins, mixed depths,
  outside places, labels and tight stock. Each got a plan that scored no worse than the known layout,
  to within 50 mm. Every route and stock length matched a model that I wrote for this review. Another
  900 sites, with fixed slots and full or nearly overloaded racks among them, all got a plan.
- **The file.** About 90 odd labels, ranges, lengths, titles and joined lines, as well as a file cut
  short, a UTF-16 file, and a plan piped back in.
- **Drawings.** In a browser, the example's rear and 48-port panels with labels. All were whole.
- **Saving.** Two runs at once, a full output device, a link or a folder in place of plan.txt, and
  the site file as plan.txt, also reached through a link or standard input. The site file was never
  overwritten, and no folder held parts of two plans.
- **Size.** On four cores, 246 devices with 936 cables took 6 s, or 35 s to give up on a mains cord
  that couldn't reach from anywhere.

### Gaps for the owner to decide
README.md or NOTES.md allows each of these. Those likeliest to cost a cable come first.

1. **Adding a labeled cable can change the lengths of cables that are already tagged.** Add
   `connect pdu-1:4 pdu-2:7 label NEW` to the end of the example. No label changes, but the new cable
   changes the layout. P8 goes from 1m to 1.5m, and P17 from 1.5m to 2m, so the cords that carry those
   tags are too short. Only comparing the two plans shows it. Pinning every device prevents it.
2. **A missing data connection isn't listed if its devices have others.** Drop the example's last two
   lines, as in a file cut short. It exits with 0 and packs neither fiber to `storage`, and LEFT
   UNPLUGGED is as before, since those devices still have copper. Should it go by each type of cable?
3. **A misspelled type reads as a port.** `front cat6 1..4 om44 sfp` packs the fiber link as cat6.
   Likewise `front cat6 1..4 spare cat66 10%` exits with 0, and packs no spares.
4. **A connection that's joined to the title isn't packed.** `title Pit connect a:2 b:2` exits with 0,
   and prints it all as the heading. A title runs to the end of its line, as was asked, but rule 10
   in NOTES.md, "A title can't hide a connection", holds only for line breaks.
5. **The search can miss a plan.** slow/misses.py gives the counts that README.md has. Site 104 of its
   third row, with two racks and 18 devices, exits with 1 on seeds 2, 3, 5 and 10 of the first ten.
6. **Labels may differ only in case.** `label d1` is accepted beside the numbered `D1`, though tags
   written by hand may not tell them apart.
7. **A cable from front to rear has just one end labeled in each view.** Its other end is a bare
   ring, as at `core` in the example's rear. The ticket's "both drawings show the whole label at each
   end" could mean that the ring needs one too.
