# Reviews

## 2027-01-07, at commit d429c04
Three bugs were found, of which the last two are minor. Unless a case says otherwise, the origin is 0, the limit is zero, and each probe sees an even white light.

### Bugs
**1. A surface beside a dim part of its room gets the daylight from beyond the next room.**
- Input: 17 by 7 by 13 probes, 0.5 apart. Where z ≤ 5, those at x = 3.5 are inside a headboard, with label 0 and no light, and those from x = 4 to 6.5 are a bathroom, room 2, and see 100. The rest are room 1, which wraps around the bathroom, and sees 3000 from x = 7 on and 20 elsewhere. Light the back of the headboard, with its normal pointing out of it: `stepped_light_in(1, (3.6, 1.5, 2), (1, 0, 0))`.
- Right answer: 20. The surface is 1.2 steps from a probe of room 1 that sees 20. The moved position is 2.2 steps from that probe, and 5.8 from the nearest that sees 3000. NOTES.md says that light stays level from a room's last probe up to its wall, unless the same room is just across that wall. Its open question only excuses a normal that points into furniture under three steps deep.
- What it did: 3000, singly and in a batch, at a limit of zero and at 1 plus 2%. The audit counts no probe over the latter. The same flat gives 20 if the grid's origin is at x = -0.5 or 0.5.
- `light_in` shows it too: room 1 gets 20 at (3.999, 1.5, 2), and 3000 at (4, 1.5, 2). In a single row, a surface at the first of 3 to 10 foreign probes steps into the far side's light if that probe is number 7 or 15, and not if it's any other from 4 to 16.
- It also breaks NOTES.md's rule that the lowest-numbered of equally near probes gives the light. In a row of 17, 1 apart, probes 0 to 6 are room 1 at 20, 7 to 9 are room 2, and the rest are room 1 at 3000. `light_in` for room 1 at x = 8 should give 20, and gives 3000. With room 2 and the lookup moved one or two probes either way, it gives 20.

**2. A position just halfway between two probes can be put in the wrong room.**
- Input: four probes along x, 850 apart, as in a model in millimeters. The first two are room 1 at 3000, and the others are room 2 at 20. Ask `room_at` and `light_at` at (1275, 0, 0). Floats hold all of these numbers exactly.
- Right answer: room 2, and 20. NOTES.md puts such a position in the room of the higher-numbered probe.
- What it did: room 1, and 3000. With a spacing of 800, x = 1200 rightly gives room 2. In a row of 65, it goes wrong somewhere for 135 of the whole spacings from 1 to 1000. It also does at x = 0.45 with a spacing of 0.3, though floats don't hold those exactly.

**3. A faint color loses its direction beside a strong one, by far more than the stated rounding.**
- Input: one probe, with `even_rays(4000)`. Along the ray (x, y, z) it sees a red of 3000(1 + x), no green, and a blue of 10(1 + y). Bake at 1 plus 2%, and look up the blue facing (0, 1, 0) and (0, -1, 0).
- Right answer: 16.67 and 3.33, as it gives when there's no red. Nine harmonics hold this light exactly, and NOTES.md says that light is rounded to 65,535ths of the brightest, which is 0.05 here.
- What it did: 9.98 both ways. The audit does count the probe. If the owner accepts this loss, it's that line of NOTES.md that's wrong.

### Gaps for the owner to decide
These follow the rules as written, but could hurt a user.
- **Should a step stop at furniture that it passes through?** This widens the open question in NOTES.md, since right normals do it too. With probes 0.5 apart, the floor under a table that's 0.4 high sees 20, and the probes above the table see 3000. `light_in` gives that floor 20, and a stepped lookup gives it 3000. README.md doesn't warn against stepping every surface.
- **Is one step enough for a slanted divider?** In one room of 9 by 1 by 9 probes, 1 apart, those with x + z < 8.1 see 3000, and the rest 20. The dim face at (4.05, 0, 4.05), facing (1, 0, 1), gets 196 from a stepped lookup. README.md says that it gets the light of the side that it faces.
- **Should a grid far from zero keep rule 7, or be refused?** Take a wardrobe that's two probes deep, with 20 in front and 3000 behind, at a spacing of 0.3. Its front gets up to 20.2 with the origin at x = 1000, 144 at 325,000, as in survey coordinates, and 268 at a million.
- **Should a cube map that lacks a face be refused?** With a floor of 20 on its bottom face and 3000 on the others, a ceiling gets 1345. Without that face it gets 3000, and the audit is clean.
- **Should a screen have a tolerance?** At a spacing of 0.3, a flat one at y = 0.9 misses the row of probes there. If that row is dark, two passes take the 800 above it down to 500. Placed by `layout.position`, it leaves 800.
- **Does smoothing have to be quick with thousands of screens?** Two passes over 2.4 million probes took 4 s with 200 screens, and 84 s with 10,000, on four cores. An apartment's 41,405 probes with 20,000 took 3 s.

### What else was tried, with no fault found
All of it was from a separate program that added the package by `stet add`.
- Both of README.md's examples, and most of the small cases above on one core, on four, and unoptimized.
- Light with a known answer, which varied with position, direction and color, at 60,000 points and normals.
- 6,000 generated models, with boxes, slanted walls and scattered labels, and uneven spacings from about 1e-20 to 1e20. Each was checked for:
  - exact labels, the limit at and between probes, and no more nodes at a looser limit
  - light within 1.25 steps, stepped or not, and no change in stepped light when the other rooms were relit to 1e30
  - stepping against stepping by hand, and batches against single lookups, with NaN and infinite input among them
  - smoothing, with screens and a room's own passes, against a separate model
  - its file cut short, doubled, and with a byte changed, with and without a mended checksum.
- 65,535 probes along each axis in turn, a different label for every probe, and 2.4 million probes. No bake, load or audit took over 4 s.
