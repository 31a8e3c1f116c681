# Notes

## Open questions about the spec
- **How much cable is a low center of weight worth?** The spec asks for both and doesn't rank them.
  For now, raising 2 kg by a meter counts the same as a meter more of cable.
- **What if no stock length is long enough?** For now there is no plan at all, since a packing list
  with a cable left off it is the mistake that this program is meant to prevent.
- **Do cables that leave the racks count,** such as the mains feed or an uplink to the pit? For now
  only connections between listed devices do.

## Rules that must always hold
1. Every device gets whole slots inside one rack, and no two devices share a slot.
2. No rack carries more than its weight limit.
3. Power and data never share a side channel.
4. Each cable is the shortest stock length that covers its route plus the slack that I asked for.
5. No cable is forgotten: every connection has a run, and every run is on the packing list.
6. Both ends of every cable are labeled in the drawings, as they are in the list of runs.
7. A mistake in my file, or equipment that doesn't fit, stops the plan. Nothing is skipped quietly.
