# Notes

## Open questions about the spec
None.

## Rules that must always hold
1. Light never leaks through a wall: what a lookup returns for one room doesn't depend on any other room's light, or on the passes of smoothing that the others get. It's the same bit for bit.
2. Where a brick was made coarser, every original probe in it is still within my limit, in each color and along each test direction.
3. Every probe's room label comes back exactly as I gave it.
4. The light that I look up is never negative, infinite or NaN, wherever I ask and whichever way I face.
5. A volume that I save and load gives the same answers, and a damaged file is refused without a crash. A file of another version is never misread.
6. Every surface beside a room's probes gets light for that room. That's wherever the room has a probe within one and a quarter steps along every axis, singly or in a batch.
7. A surface one step past a room's last probe gets the light of the probes beside it, and not that of a farther part of the room. For a lookup that steps, this is about the moved position.
8. Rays are refused as one-sided just when they're all usable and some test direction has too little cover. That's a cover below a twentieth, as README.md defines it, or no rays at all.
9. Smoothing invents no light. In each color and along each test direction, a probe ends up between the least and the most that its room had, with no allowance for rounding.
10. Smoothing moves light only between joined probes.
11. A stepped lookup gives the light a step out where that's beside the room's probes, and otherwise just what the unstepped one gives. A stepped batch gives the same, bit for bit.
12. A clean audit means that no brick's light misses the limit, at any probe or one step past a room.

## Other rules
- A thin tabletop or divider, with the same room on both sides, can get the other side's light on its surface, whether or not a probe is inside it. Rule 7 doesn't choose between its sides. A stepped lookup does, by the normal.
- A step doesn't stop at furniture. So a surface that faces into a shallow wardrobe, or a floor under a low table, can get the room's light from the other side.
- Each room's part of a brick is thinned by itself, and counts as a brick of its own in rule 2.
- A lookup returns the diffuse light on a matte surface that faces a given way.
- The limit is measured against the diffuse light worked out directly from the original samples, and not their harmonics. So it covers all three losses: harmonics, rounding and thinning. In a smoothed grid, the smoothed probes are the originals, here and in rules 2 and 7.
- A screen is compared with the positions that `layout.position` gives, in 32-bit floats and with no tolerance. So a flat screen that's meant to go through a row of probes can fall just beside them, unless it's placed by their position.
- A screen only parts probes whose line it touches. Light still spreads around its edges, and a small screen that's between the grid's lines does nothing.
- The test directions are the 26 from a cube's center to its faces, edges and corners.
- If a probe is too sharp to meet the limit even at full detail, its brick keeps full detail, the bake succeeds, and an audit counts such probes. One that's thinned in its own brick and misses the limit in the next is counted both as coarse and as over the limit.
- Each color's average is rounded to 65,535ths of the room's largest average or pattern in that brick, in any color. So beside a probe of 100,000, one of 0.5 comes back black. An audit counts it too, unless the limit's absolute part allows that.
- The eight patterns that give light its direction are rounded more coarsely, to 127ths of the strongest one at that node, in any color, which is first rounded up to a whole 65,535th. So a faint color can lose its direction beside a strong one: beside a red of 3000 ± 2000, a blue of 10 ± 6.7 comes back as 10 every way. An audit counts that as well.
- A lookup's light is in the samples' unit: even light of 1 from all around gives 1. Multiply by pi for irradiance.
- A position outside the grid gets the light and room of the nearest point inside it. A NaN coordinate counts as the low end of its axis.
- For one step past a room's last probe, the light stays level, unless the same room is just across that wall. A grid point there takes the room's probes that are within one step along every axis, and gets the light of the nearest in the layout's units, or the lowest-numbered of equals. Neither rule reaches any farther.
- A position that's just halfway between two probes is in the room of the higher-numbered one, whenever the origin and spacing are whole numbers and the grid is within a million of zero. Elsewhere, either will do within rounding of halfway.
- A normal can have any length from about 1e-19 to 1e19. Any other, such as zero or NaN, gets the light averaged over all directions, and a stepped lookup doesn't move it.
- A label is any 16-bit number, and none is special. Give probes that are inside walls a label of their own, or their darkness will be blended into a room.
- Probes with the same label are one room, even with a wall between them. An open doorway between two labels has a sharp edge.
- A sample has to be from 0 to 1e30, so that sums stay finite. One that isn't is refused, and not clamped.
- A grid has from 1 to 65,535 probes along each axis. It's refused if it's so far from zero that 32-bit floats would move a probe by more than a hundredth of a step.
- Rooms that are interleaved, and not side by side, each store a whole brick, so such a volume can be many times larger than its probes' harmonics.
