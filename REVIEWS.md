# Reviews

## 2027-01-07, at commit d429c04
Three bugs were found, of which the last two are minor. Unless a case says otherwise, the origin is 0, the limit is zero, and each probe sees an even white light.

### Bugs
**1. A surface beside a dim part of its room gets the daylight from beyond the next room.**
- Input: 17 by 7 by 13 probes, 0.5 apart. Where z ≤ 5, those at x = 3.5 are inside a headboard, with label 0 and no light, and those from x = 4 to 6.5 are a bathroom, room 2, and see 100. The rest are room 1, which wraps around the bathroom, and sees 3000 from x = 7 on and 20 elsewhere. Light the back of the headboard, with its normal pointing out of it: `stepped_light_in(1, (3.6, 1.5, 2), (1, 0, 0))`.
- Right answer: 20. The surface is 1.2 steps from a probe of room 1 that sees 20. The moved position is 2.2 steps from that probe, and 5.8 from the nearest that sees 3000. NOTES.md says that light stays level from a room's last probe up to its wall, unless the same room is just across that wall. Its open question only excuses a normal that points into furniture under three steps deep.
- What it did: 3000, singly and in a batch, at a limit of zero and at 1 plus 2%. The audit counts no probe over the latter. The same flat gives 20 if the grid's origin is at x = -0.5 or 0.5.
- `light_in` shows it too: room 1 gets 20 at (3.999, 1.5, 2), and 3000 at (4, 1.5, 2). In a single row, a surface at the first of 3 to 10 foreign probes steps into the far side's light if that probe is number 7 or 15, and not if it's any other from 4 to 16.
- It also breaks NOTES.md's rule that the lowest-numbered of equally near probes gives the light. In a row of 17, 1 apart, probes 0 to 6 are room 1 at 20, 7 to 9 are room 2, and the rest are room 1 at 3000. `light_in` for room 1 at x = 8 should give 20, and gives 3000. With room 2 and the lookup moved one or two probes either way, it gives 20.

**2. A position just halfway between two probes can be put in the wrong room.**
- Input: four probes along x, 850 apart, as in a model in millimeters. The first two are room 1 at 3000, and the others are room 2 at 20. Ask `room_at` and `light_at` at (1275, 0, 0). Floats hold all of these numbers exactly.
- Right answer: room 2, and 20. NOTES.md puts such a position in the room of the higher-numbered probe.
- What it did: room 1, and 3000. With a spacing of 800, x = 1200 rightly gives room 2. In a row of 65, it goes wrong somewhere for 135 of the whole spacings from 1 to 1000. It also does at x = 0.45 with a spacing of 0.3, though floats don't hold those exactly.

**3. A faint color loses its direction beside a strong one, by far more than the stated rounding.**
- Input: one probe, with `even_rays(4000)`. Along the ray (x, y, z) it sees a red of 3000(1 + x), no green, and a blue of 10(1 + y). Bake at 1 plus 2%, and look up the blue facing (0, 1, 0) and (0, -1, 0).
- Right answer: 16.67 and 3.33, as it gives when there's no red. Nine harmonics hold this light exactly, and NOTES.md says that light is rounded to 65,535ths of the brightest, which is 0.05 here.
- What it did: 9.98 both ways. The audit does count the probe. If the owner accepts this loss, it's that line of NOTES.md that's wrong.

### Gaps for the owner to decide
These follow the rules as written, but could hurt a user.
- **Should a step stop at furniture that it passes through?** This widens the open question in NOTES.md, since right normals do it too. With probes 0.5 apart, the floor under a table that's 0.4 high sees 20, and the probes above the table see 3000. `light_in` gives that floor 20, and a stepped lookup gives it 3000. README.md doesn't warn against stepping every surface.
- **Is one step enough for a slanted divider?** In one room of 9 by 1 by 9 probes, 1 apart, those with x + z < 8.1 see 3000, and the rest 20. The dim face at (4.05, 0, 4.05), facing (1, 0, 1), gets 196 from a stepped lookup. README.md says that it gets the light of the side that it faces.
- **Should a grid far from zero keep rule 7, or be refused?** Take a wardrobe that's two probes deep, with 20 in front and 3000 behind, at a spacing of 0.3. Its front gets up to 20.2 with the origin at x = 1000, 144 at 325,000, as in survey coordinates, and 268 at a million.
- **Should a cube map that lacks a face be refused?** With a floor of 20 on its bottom face and 3000 on the others, a ceiling gets 1345. Without that face it gets 3000, and the audit is clean.
- **Should a screen have a tolerance?** At a spacing of 0.3, a flat one at y = 0.9 misses the row of probes there. If that row is dark, two passes take the 800 above it down to 500. Placed by `layout.position`, it leaves 800.
- **Does smoothing have to be quick with thousands of screens?** Two passes over 2.4 million probes took 4 s with 200 screens, and 84 s with 10,000, on four cores. An apartment's 41,405 probes with 20,000 took 3 s.

### What else was tried, with no fault found
All of it was from a separate program that added the package by `stet add`.
- Both of README.md's examples, and most of the small cases above on one core, on four, and unoptimized.
- Light with a known answer, which varied with position, direction and color, at 60,000 points and normals.
- 6,000 generated models, with boxes, slanted walls and scattered labels, and uneven spacings from about 1e-20 to 1e20. Each was checked for:
  - exact labels, the limit at and between probes, and no more nodes at a looser limit
  - light within 1.25 steps, stepped or not, and no change in stepped light when the other rooms were relit to 1e30
  - stepping against stepping by hand, and batches against single lookups, with NaN and infinite input among them
  - smoothing, with screens and a room's own passes, against a separate model
  - its file cut short, doubled, and with a byte changed, with and without a mended checksum.
- 65,535 probes along each axis in turn, a different label for every probe, and 2.4 million probes. No bake, load or audit took over 4 s.

## 2027-01-08, at commit 806289e
This review looked where the one above didn't. No code has changed since, so those findings still stand. Two more bugs were found, of which the second is minor. Unless a case says otherwise, the origin is 0, and each probe sees an even white light.

### Bugs
**1. With uneven spacing, a surface gets the light of a probe four times as far away as the one in front of it.**
- Input: 9 by 4 by 9 probes, with a spacing of (0.25, 1, 0.25). A cabinet hangs on the wall, at x ≤ 0.5 and y from 1.4 to 2.4, and its probes have label 0 and no light. The rest are room 1, and see 20 under the cabinet and 3000 elsewhere. Light its front: `light_in(1, (0.5, 2, 1), (1, 0, 0))`.
- Right answer: 3000. The probe that's 0.25 in front sees that, and the nearest that sees 20 is 1 below. README.md says that this point gets the light of the room's nearest probe, and rule 7 says that it doesn't get a farther part's. Neither says that nearness is counted in steps.
- What it did: 20, singly and in a batch, at a limit of zero and at 1 plus 2%. The audit counts no probe over the latter. The same model gives 3000 with a spacing of 0.25 along y too, and so does a stepped lookup.
- It isn't only a matter of ties. In 2 by 2 by 2 probes with that spacing, let room 1 have just (0.25, 0, 0.25), which sees 3000, and (0, 1, 0), which sees 20. They're 0.35 and 1 from the origin, and room 1's light there is 20.

**2. A dim surface can come back black with a clean audit.**
- Input: a row of 17 probes along x, 1 apart. Probes 0 to 3 are room 1 at 100,000, 4 to 7 have label 0 and no light, and the rest are room 1 at 0.5. Bake and audit at 0.01 plus 2%, and ask `light_in` for room 1 at (7.5, 0, 0), facing (1, 0, 0).
- Right answer: 0.5, since light stays level up to a wall, or else an audit that counts probe 8. NOTES.md allows rounding to turn 0.5 black beside 100,000, but says that an audit counts it.
- What it did: 0, as it does at x = 7.999, though x = 8 gives 0.5. The audit counts no probe, and gives a worst error of 0.03. If the dim part starts at probe 7, the audit does count it.

### Gaps for the owner to decide
These follow the rules as written, but could hurt a user.
- **Should a tabletop stay lit beside things that stand on it?** Take 9 by 9 by 9 probes, 0.25 apart, in one room that sees 20 below y = 0.8 and 800 above. A stepped lookup on the tabletop at (0.95, 0.78, 1), facing up, gets 800. Now stand a row of books on it, so that the probes at x = 1, y = 1 and 1.25, and z = 0.5 to 1.5 have label 0. It gets 251, since the lowest-numbered of equally near probes is under the table. Upside down, the same model gives 800. README.md says that a stepped lookup gives a tabletop the light of the side that it faces.
- **Should a model and its mirror image be lit alike?** That rule for ties also reaches a surface that rule 6 calls beside its room. In a row, 1 apart, probes 0 to 2 see 3000, 3 to 5 are in a wardrobe, and 6 to 8 see 20. The light at x = 4.75 is 765, and in the mirrored row it's 20.
- **Should smoothing spread a noisy probe in a corner without dimming it?** In 9 by 9 by 9 probes that see 20, let the one in a corner see 10,000. It stays at 10,000, and its neighbor goes to 3,763 after two passes and 6,298 after eight. The room's mean goes from 34 to 61, and to 160. That meets rule 9, but a reader of "no light is invented" wouldn't expect it. With the bright probe in the middle, two passes leave the mean at 34.
- **Should a stepped lookup always have light in a grid of one layer?** In a row of 17, 1 apart, probes 0 to 6 are room 1 at 20, and the rest are room 2. Facing (1, 0, 0), `light_in` gives room 1 a light of 20 at x = 7.2, at any height. A stepped lookup gives 20 at y = -1, and none at y = -1.5.
- **Does the side away from the sun matter?** With `even_rays(4000)`, a probe sees 1,000,000 where a ray's y is over 0.995, and 20 elsewhere. Facing down it should get 20, and gets 1,003, while facing (1, -1, 0) it gets 0. The audit counts it as too sharp.

### What else was tried, with no fault found
- 60 generated models, each smoothed, baked, saved, loaded, audited and looked up in all five ways, with NaN and infinite input among them. A caller's plain build, its release, `--min`, `--no-avx512`, JavaScript and Wasm all gave the same bits. This machine can't build for ARM, so that wasn't tried.
- 100 files from each of six earlier commits. Those of version 1 were refused, and all the others gave the same bits as the code that wrote them.
- 1,500 furnished models, at 4.5 million points up to 1.25 steps from a probe. Thinning changed the light by at most 1.18 times the limit. Moving the bricks' faces changed it by under 0.03% up to one step from a probe, and by up to 59% at 1.25 steps (compare the first bug of the review above).
- 64 calls of `smooth`, `bake`, `decode` and a stepped batch, from a caller's own parallel loop, which all agreed.
- The three demos' sizes, counts and times, and smoothing's memory on a million probes, which match README.md.
- An apartment's 41,405 probes with up to 300 labels scattered at random. The bake took 0.6 s and the file 92 MB, as NOTES.md warns.
