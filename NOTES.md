# Notes

## Open questions about the spec
- **Do a save's hidden files count as parts of a second plan?** Rule 18 is read as being about
  plan.txt and the two drawings. The new plan has to be written somewhere while the old one is kept,
  so a kill or a power cut can leave hidden files beside them until the next save.

## Rules that must always hold
1. Every device gets whole slots inside one rack, and no two devices share a slot.
2. No rack carries more than its weight limit.
3. Power and data never share a side channel.
4. Each cable is the shortest stock length that covers its route plus the slack that I asked for.
5. No cable is forgotten: every connection has a run, and every run is on the packing list.
6. Both ends of every cable are labeled in the drawings, as they are in the list of runs.
7. A mistake in my file, or equipment that doesn't fit, stops the plan. Nothing is skipped quietly.
8. No cable is measured from a depth that I didn't give. A device with a cable on its rear has to
   give a length or `full`. This is about devices, and a rack keeps its default depth.
9. Every `slack` line has a connection below it, before the next one, or the plan stops. A
   connection with its own slack counts.
10. A title can't hide a connection.
11. An outside cable covers its whole way to the place, plus my slack.
12. Every cable of a type with spares has a spare of its own length, and spares never change the
    layout or any run.
13. A file that worked before there were outside places, spares and labels prints the same plan, even
    with ports named `outside`, `spare` or `label`. The exceptions are:
    - A `spare` line that's joined to a line of ports is a mistake.
    - A port that looks like a range with a dash, such as `1-24`, is a mistake.
    - LEFT UNPLUGGED goes by each type of cable, as rule 17 says.
    - A title that has a connection in it is a mistake.
    - Labels that differ only in case clash.
14. No two cables have the same label, even when written in capitals.
15. A label that I give appears exactly as I wrote it, in the runs, the packing list and the drawings.
16. Labels never change the layout, a route or a length.
17. If a device has ports of some type and none of them is connected, they're all under LEFT UNPLUGGED.
18. A full disk never costs me my last plan, and a folder never holds parts of two plans.

## Other rules
- Raising 2 kg by a meter counts the same as a meter more of cable. `--favor weight` makes that
  0.2 kg, and `--favor cables` 20 kg.
- If a cable can't reach with any stock length, there is no plan at all.
- Channels and trays have no capacity.
- Power and data need separate channels, but no least distance. One rack's data channel may be right
  beside the next rack's power channel, as it is by default.
- A file with connections has to ask for its slack, even if that's `0m`. There's no default.
- Lines end with LF or CR LF. A comment that goes on past any other line break, such as a lone CR,
  is a mistake, since it could hide a connection. So is a title with such a break in it.
- A title's words are printed with one space between them.
- A port takes one cable. Names are case-sensitive, and have no spaces, colons or `#`.
- On a line of ports, two words that read as an option, a statement or another cable type's ports,
  such as `depth 300mm`, `in A` or `om4 sfp`, are a mistake. Ports may still have those names, if
  they're on separate lines. `outside` and `spare` don't count as statements here. But `spare`,
  the line's own type and a word that ends in `%`, in a row, are a mistake on any line of ports.
- Cables with no label of their own are P1, P2… for power and D1, D2… for data, in the order of the
  file, so a new layout doesn't change them. A cable with its own label isn't counted.
- Power and data share one set of labels. A clash is a mistake, since skipping a number would
  renumber cables that are already tagged. The line that gives the label is blamed, or the later one
  if both do.
- A range of labels may go past 9999, so long as each label has at most 8 characters.
- The search may leave empty slots between devices, if that shortens cables.
- A run lists each device by its lowest slot.
- Routes are measured in whole micrometers, and stock is chosen by that length. Printed routes and
  slack are rounded up to the millimeter.
- LEFT UNPLUGGED has every free power port, and a device's data ports of each type that it has no
  connection of, on either face. A device has one `power` entry and one `data` entry at most. After
  the devices, it has every free port of each outside place. All are in the order of the file. It
  doesn't change the exit code.
- Devices and outside places share one set of names. A connection can't have both ends outside. A
  `front` or `rear` line can't follow an `outside` line without a `device` line between them.
- In the list of runs, an outside end is at `outside left` or `outside right`. Via has the one
  channel and the tray, in order from From to To.
- A packing line's quantity includes its spares, and so does the heading's. Both say how many are
  spare, if any are. Spares have no labels, and aren't drawn.
- A view shows the cables that have an end on its face. It isn't to scale. On a crowded device,
  the leads from the ports to the channel merge into a bundle.
- An outside cable is drawn in the view of its device's port. Its place is beyond its end of the
  row, mirrored in the rear, and shows just the ports whose cables are in that view.
- Each end's label is drawn in the view of its port's face. One that I give is always at full size.
  If it's too wide for its port it stands upright, and that device's ports are drawn taller to hold it.
- If a label has no room for its far end, the device's name is shortened first. A port's name that
  still doesn't fit loses its start.
- Each cable type in use has its own color, the same in both views. After six types of power, or six
  of data, the colors repeat.
- Runs that save to one folder take turns. A run that finds no plan leaves the folder alone. A save
  that fails doesn't print the plan, and leaves the folder empty if it had to make it.
- If the disk fails once all three new files are in place, they stay. It exits with 3, and says that
  the plan was saved.
- Numbers have at most three decimals, and go up to 100U, 100000kg, 10000m, and 9999 in a range of
  ports. A rack is at least 482.6mm wide.
