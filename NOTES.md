# Notes

## Open questions about the spec
- **Should a rack have to give its depth too?** Rule 8 is taken to be about devices, since the
  owner's own cases leave a rack's depth out. So for now a rack with none is 1000mm deep, and if
  it's really deeper, its cables can be planned too short.

## Rules that must always hold
1. Every device gets whole slots inside one rack, and no two devices share a slot.
2. No rack carries more than its weight limit.
3. Power and data never share a side channel.
4. Each cable is the shortest stock length that covers its route plus the slack that I asked for.
5. No cable is forgotten: every connection has a run, and every run is on the packing list.
6. Both ends of every cable are labeled in the drawings, as they are in the list of runs.
7. A mistake in my file, or equipment that doesn't fit, stops the plan. Nothing is skipped quietly.
8. No cable is measured from a depth that I didn't give. A device with a cable on its rear has to
   give a length or `full`.
9. Every `slack` line has a connection below it, before the next one, or the plan stops. A
   connection with its own slack counts.
10. A title can't hide a connection.

## Other rules
- Raising 2 kg by a meter counts the same as a meter more of cable. `--favor weight` makes that
  0.2 kg, and `--favor cables` 20 kg.
- If a cable can't reach with any stock length, there is no plan at all.
- Channels and trays have no capacity.
- Power and data need separate channels, but no least distance. One rack's data channel may be right
  beside the next rack's power channel, as it is by default.
- A file with connections has to ask for its slack, even if that's `0m`. There's no default.
- Lines end with LF or CR LF. A comment that goes on past any other line break, such as a lone CR,
  is a mistake, since it could hide a connection. So is a title with such a break in it.
- A title's words are printed with one space between them.
- A port takes one cable. Names are case-sensitive, and have no spaces, colons or `#`.
- On a line of ports, two words that read as an option, a statement or another cable type's ports,
  such as `depth 300mm`, `in A` or `om4 sfp`, are a mistake. Ports may still have those names, if
  they're on separate lines.
- Cables are labeled P1, P2… for power and D1, D2… for data, in the order of the file, so a new
  layout doesn't change them.
- The search may leave empty slots between devices, if that shortens cables.
- A run lists each device by its lowest slot.
- Routes are measured in whole micrometers, and stock is chosen by that length. Printed routes and
  slack are rounded up to the millimeter.
- LEFT UNPLUGGED has every free power port, and the data ports of a device that has none connected.
  It doesn't change the exit code.
- A view shows the cables that have an end on its face. It isn't to scale. On a crowded device,
  the leads from the ports to the channel merge into a bundle.
- Each cable type in use has its own color, the same in both views. After six types of power, or six
  of data, the colors repeat.
- Saving removes the three old files first, and runs that save to one folder take turns, so a folder
  never holds parts of two plans. A run that finds no plan leaves the folder alone.
- Numbers have at most three decimals, and go up to 100U, 100000kg, 10000m, and 9999 in a range of
  ports. A rack is at least 482.6mm wide.
