# Notes

## Open questions about the spec
- **What light does a lookup return?** The spec says only "lighting". It's taken to be the diffuse light on a matte surface that faces a given way, which is what probe grids are used for. A few smooth patterns can't hold a sharp view of a window, so a limit on single rays would keep every brick from being made coarser.
- **What is the limit measured against?** The diffuse light worked out directly from the original samples, and not their harmonics. So it covers all three losses: harmonics, rounding and thinning.
- **Which are the test directions?** The spec doesn't list them. They're the 26 from a cube's center to its faces, edges and corners.
- **What if a probe misses the limit even at full detail?** The spec limits only coarser bricks. So its brick keeps full detail, the bake succeeds, and an audit counts such probes.

## Rules that must always hold
1. Light never leaks through a wall: what a lookup returns for one room doesn't depend on any other room's light.
2. Where a brick was made coarser, every original probe in it is still within my limit, in each color and along each test direction.
3. Every probe's room label comes back exactly as I gave it.
4. The light that I look up is never negative, infinite or NaN, wherever I ask and whichever way I face.
5. A volume that I save and load gives the same answers, and a damaged file is refused without a crash.

## Other rules
- A lookup's light is in the samples' unit: even light of 1 from all around gives 1. Multiply by pi for irradiance.
- A position outside the grid gets the light and room of the nearest point inside it. A NaN coordinate counts as the low end of its axis.
- From a room's last probe up to its wall, the light stays level.
- A position that's just halfway between two probes is in the room of the higher-numbered one.
- A normal can have any length from about 1e-19 to 1e19. Any other, such as zero or NaN, gets the light averaged over all directions.
- A label is any 16-bit number, and none is special. Give probes that are inside walls a label of their own, or their darkness will be blended into a room.
- Probes with the same label are one room, even with a wall between them. An open doorway between two labels has a sharp edge.
- A sample has to be from 0 to 1e30, so that sums stay finite. One that isn't is refused, and not clamped.
- A grid has from 1 to 65,535 probes along each axis. It's refused if it's so far from zero that 32-bit floats would move a probe by more than an eighth of a step.
- Rays are refused if some test direction has none of them in front of it.
- Rooms that are interleaved, and not side by side, each store a whole brick, so such a volume can be larger than its probes' harmonics.
