# Notes

There are no open questions about the spec.

## Rules that must always hold
1. Every device gets whole slots inside one rack, and no two devices share a slot.
2. No rack carries more than its weight limit.
3. Power and data never share a side channel.
4. Each cable is the shortest stock length that covers its route plus the slack that I asked for.
   An outside cable's route is its whole way to the place.
5. No cable is forgotten: every connection has a run, and every run is on the packing list.
6. A mistake in my file, equipment that doesn't fit, or a cable that can't reach with any stock
   length stops the plan. Nothing is skipped quietly.
7. No cable is measured from a depth that I didn't give. A device with a cable on its rear has to
   give a length or `full`. This is about devices, and a rack has a default depth.
8. Every `slack` line has a connection below it, before the next one, or the plan stops. A
   connection with its own slack counts.
9. A title can't hide a connection.
10. Every cable of a type with spares has a spare of its own length.
11. Spares and labels never change the layout, a route or a length, and spares change no run at all.
12. Both ends of every cable are labeled in the drawings, as they are in the list of runs. A label
    that I give appears exactly as I wrote it, in both of those and in the packing list.
13. No two cables have the same label, even when written in capitals, and even if one is for power
    and the other for data.
14. LEFT UNPLUGGED has every free power port, and all of a device's data ports of each type that it
    has no connection of, on either face. A device has one `power` entry and one `data` entry at
    most. After the devices, it has every free port of each outside place. All are in the order of
    the file. It doesn't change the exit code.
15. A full disk never costs me my last plan, and a folder's plan.txt and two drawings are never parts
    of two plans. Hidden files that a kill or a power cut leaves don't count.

## Other rules

### The site file
- Lines end with LF or CR LF. A comment that goes on past any other line break, such as a lone CR,
  is a mistake, since it could hide a connection. So is a title with such a break in it.
- Numbers have at most three decimals, and go up to 100U, 100000kg and 10000m. A rack is at least
  482.6mm wide.
- Names are case-sensitive, and have no spaces, colons or `#`. Devices and outside places share one
  set of names.
- A `front` or `rear` line can't follow an `outside` line without a `device` line between them.
- On a line of ports, two words that read as an option, a statement or another cable type's ports,
  such as `depth 300mm`, `in A` or `om4 sfp`, are a mistake. Ports may still have those names, if
  they're on separate lines.
- Ports may be named `outside`, `spare` or `label`, anywhere on their line. But `spare`, the line's
  own type and a word that ends in `%`, in a row, are a mistake on any line of ports.
- A port takes one cable.
- When labels clash, the line that gives the label is blamed, or the later one if both do. A number
  is never skipped to avoid a clash, since that would renumber cables that are already tagged.
- A range of labels may go past 9999, so long as each label has at most 8 characters.

### The layout and the routes
- Raising 2 kg by a meter counts the same as a meter more of cable. `--favor weight` makes that
  0.2 kg, and `--favor cables` 20 kg.
- The search may leave empty slots between devices, if that shortens cables.
- Channels and trays have no capacity, and power and data need no least distance between them. One
  rack's data channel may be right beside the next rack's power channel, as it is by default.
- Routes are measured in whole micrometers, and stock is chosen by that length. Printed routes and
  slack are rounded up to the millimeter.

### The printed plan
- A title's words are printed with one space between them.
- A run lists each device by its lowest slot, and an outside end as `outside left` or
  `outside right`. For an outside cable, Via has the one channel and the tray, in order from From
  to To.
- The packing list's heading counts the spares in its total. It and each line say how many are
  spare, if any are. Spares have no labels.

### The drawings
- A view shows the cables that have an end on its face, and each end's label is in the view of its
  port's face. It isn't to scale. On a crowded device, the leads from the ports to the channel merge
  into a bundle.
- An outside cable is drawn in the view of its device's port. Its place is beyond its end of the
  row, mirrored in the rear, and shows just the ports whose cables are in that view.
- A label that's too wide for its port stands upright. If it's one that I gave, that device's ports
  are drawn taller, to hold it at full size.
- If a label has no room for its far end, the device's name is shortened first. A port's name that
  still doesn't fit loses its start.
- A cable type's color is the same in both views. After six types in use for power, or six for data,
  the colors repeat.

### Saving
- Runs that save to one folder take turns.
- A save that fails doesn't print the plan, and leaves the folder empty if it had to make it.
- If the disk fails once all three new files are in place, they stay. It exits with 3, and says that
  the plan was saved.
