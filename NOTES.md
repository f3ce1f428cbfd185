# Notes

## Open questions about the spec
- **What light does a lookup return?** The spec says only "lighting". It's taken to be the diffuse light on a matte surface that faces a given way, which is what probe grids are used for. A few smooth patterns can't hold a sharp view of a window, so a limit on single rays would keep every brick from being made coarser.
- **What is the limit measured against?** The diffuse light worked out directly from the original samples, and not their harmonics. So it covers all three losses: harmonics, rounding and thinning.
- **Which are the test directions?** The spec doesn't list them. They're the 26 from a cube's center to its faces, edges and corners.
- **What if a probe misses the limit even at full detail?** The spec limits only coarser bricks. So its brick keeps full detail, the bake succeeds, and an audit counts such probes.

## Rules that must always hold
1. Light never leaks through a wall: what a lookup returns for one room doesn't depend on any other room's light.
2. Where a brick was made coarser, every original probe in it is still within my limit, in each color and along each test direction.
3. Every probe's room label comes back exactly as I gave it.
4. The light that I look up is never negative, infinite or NaN, wherever I ask and whichever way I face.
5. A volume that I save and load gives the same answers, and a damaged file is refused without a crash.
