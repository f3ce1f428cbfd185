# Notes

## Open questions about the spec
None.

## Rules that must always hold
1. Light never leaks through a wall: what a lookup returns for one room doesn't depend on any other room's light, or on the passes of smoothing that the others get. It's the same bit for bit.
2. Where a brick was made coarser, every original probe in it is still within my limit, in each color and along each test direction. Each room's part of a brick counts as a brick of its own.
3. Every probe's room label comes back exactly as I gave it.
4. The light that I look up is never negative, infinite or NaN, wherever I ask and whichever way I face.
5. A volume that I save and load gives the same answers, and a damaged file is refused without a crash. A file of another version is never misread.
6. Every surface beside a room's probes gets light for that room. That's wherever the room has a probe within one and a quarter steps along every axis, singly or in a batch.
7. A surface one step past a room's last probe gets the light of the nearest probes, and not that of a farther part of the room. For a lookup that steps, this is about the moved position. The rule doesn't choose between the sides of a thin tabletop or divider.
8. Rays are refused as one-sided just when they're all usable and some test direction has too little cover. That's a cover below a twentieth, as README.md defines it, or no rays at all.
9. Smoothing invents no light. In each color and along each test direction, a probe ends up between the least and the most that its room had, with no allowance for rounding.
10. Smoothing moves light only between joined probes.
11. A stepped lookup gives the light a step out where that's beside the room's probes, and otherwise just what the unstepped one gives. A stepped batch gives the same, bit for bit.
12. A clean audit means that no brick's light misses the limit, at any probe or one step past a room.

## Other rules
- The limit is measured against the diffuse light worked out directly from the original samples, and not their harmonics. So it covers all three losses: harmonics, rounding and thinning.
- A probe that's thinned in its own brick and misses the limit in the next is counted by an audit both as coarse and as over the limit.
- Each color's average is rounded to 65,535ths of the room's largest average or pattern in that brick, in any color. So beside a probe of 100,000, one of 0.5 comes back black. An audit counts it too, unless the limit's absolute part allows that.
- The eight patterns that give light its direction are rounded more coarsely, to 127ths of the strongest one at that node, in any color, which is first rounded up to a whole 65,535th. So a faint color can lose its direction beside a strong one: beside a red of 3000 ± 2000, a blue of 10 ± 6.7 comes back as 10 every way. An audit counts that as well.
- For one step past a room's last probe, the light stays level, unless the same room is just across that wall.
- A NaN coordinate counts as the low end of its axis, for both light and room.
- A normal can have any length from about 1e-19 to 1e19. Any other gets the light averaged over all directions.
- Probes with the same label are one room, even with a wall between them. An open doorway between two labels has a sharp edge.
- A screen is compared with the positions that `layout.position` gives, in 32-bit floats and with no tolerance. So a flat screen that's meant to go through a row of probes can fall just beside them, unless it's placed by their position.
- Light still spreads around a screen's edges, and a small screen that's between the grid's lines does nothing.
- A sample has to be from 0 to 1e30, so that sums stay finite. One that isn't is refused, and not clamped.
- A grid has from 1 to 65,535 probes along each axis.
