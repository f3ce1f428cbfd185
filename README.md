# baked_light

This Stet package fits many lit show apartments on one tablet, without letting daylight leak through their walls.

Each apartment is lit ahead of time, on a grid of *light probes*. A light probe is a point that records the light arriving there from every direction. A whole grid is large, so the package *bakes* it into a compact *volume*, by rounding the light and keeping less of it where it's even. You give it each probe's samples, the room that the probe is in, and an error limit. The tablet then looks up the light on any surface in the volume. In the demos, 48 furnished apartments take 58 MB.

## Bake your first model
Create a program and add the package to it, where DIR is the full path of this folder.

```sh
stet new show_flat tool empty
cd show_flat
stet add DIR gallery/baked_light
```

Put this in src/main.stet. It bakes a sunny room and a dim one, and lights both sides of their wall.

```stet
import gallery/baked_light { Grid, Layout, Limit, Rgb, audit, bake, decode, encode, even_rays }
import vectors { vec3 }

fn main() {
  // Probes half a meter apart, in a sunny room 1 and a dim room 2 with a wall at x = 4.1.
  layout = Layout.new(vec3(0.0, 0.0, 0.0), vec3(0.5, 0.5, 0.5), [17, 7, 9])
  rays = even_rays(64)
  var grid = Grid.new(layout, rays)
  for probe in 0..layout.probe_count() {
    is_sunny = layout.position(probe).x < 4.1
    samples = rays.map(ray => {
      // Your path tracer goes here.
      level: F32 = if is_sunny { 3000.0 + 1500.0 * ray.direction.y } else { 20.0 }
      Rgb { r: level, g: level, b: level }
    })

    grid.add(if is_sunny { 1 } else { 2 }, samples)
  }

  // Each color may be off by 1, plus 2% of its value.
  limit = Limit { absolute: 1.0, relative: 0.02 }
  baked = bake(grid, limit)
  file = encode(baked)
  Console.print("{layout.probe_count()} probes take {file.size} bytes.")
  Console.print("{audit(grid, baked, limit).probes_over_limit} are over the limit.")

  // On the tablet, load the file and light each side of the wall.
  volume = decode(file)
  for (room, facing) in [(u16(1), F32(-1)), (2, 1.0)] {
    if volume.light_in(room, vec3(4.1, 1.5, 2.0), vec3(facing, 0.0, 0.0)) is some(light) {
      Console.print("Room {room}'s side of the wall gets {light.g.to_fixed(0)}.")
    }
  }
}
```

Then build it and run it.

```sh
stet build
tmp/main
```

It prints:

```text
1071 probes take 484 bytes.
0 are over the limit.
Room 1's side of the wall gets 3000.
Room 2's side of the wall gets 20.
```

## How it works
The probes are evenly spaced along each axis, and a *step* is the distance from one to the next. Each has a *label*, which is any 16-bit number and names its room. No label is special, so give the probes that are inside walls one of their own, or their darkness will be blended into a room.

The grid is cut into *bricks*, which are boxes of 8 steps a side. Each room that's in a brick, or one step outside it, gets its own *patch* there, made from its own probes alone. A patch is a small grid of *nodes*. A node holds the light at one point in 32 bytes, as nine spherical harmonics for each color, which are smooth patterns over all directions. A lookup blends eight nodes of one patch, and that's why light can't cross a wall.

A patch at *full detail* has a node for each probe. A bake *thins* it if it can, which makes it *coarse*. Along each axis, it then has 1, 2, 3 or 5 evenly spread nodes, or one for each probe, and it takes the fewest in all that meet your limit. The limit is tested at the original probes, along the 26 `test_directions`, which go from a cube's center to its faces, edges and corners.

A wall usually lies past its room's last probes. So a grid point one step past a room takes the light of the nearest of that room's probes around it, in the layout's units, and is held to the limit too. That keeps a wardrobe's front from getting the light from behind it.

## The calls
| Call | What it does |
|-|-|
| `Layout.new(origin, spacing, counts)` | Says where the probes are. |
| `Grid.new(layout, rays)` | Starts a grid whose probes are sampled along these rays. |
| `grid.add(room, samples)` | Records the next probe, along x, then y, then z. |
| `smooth(grid, passes, rooms, screens)` | Gives a new grid with less noise. The last two are optional. |
| `bake(grid, limit)` | Makes a volume, on all cores. It's the same on any number of them. |
| `audit(grid, volume, limit)` | Gives the worst error, and counts the probes that miss the limit. |
| `encode(volume)`, `decode(bytes)` | Save and load a volume, in the format at the top of saving.stet. |
| `volume.light_in(room, position, normal)` | Gives the light on a surface, from that room's probes alone. |
| `volume.stepped_light_in(room, position, normal)` | Gives that light one step out from the surface. |
| `volume.light_each(surfaces, edit lights)` | Does `light_in` for a batch of surfaces, faster. |
| `volume.stepped_light_each(surfaces, edit lights)` | Does `stepped_light_in` for a batch, faster. |
| `volume.light_at(position, normal)` | Does `light_in` for the nearest probe's room. |
| `volume.room_of(probe)`, `volume.room_at(position)` | Give a probe's label, or the nearest probe's. |
| `volume.is_coarse(probe)`, `volume.node_count()` | Show where and how much was thinned. |

### Lookups
A lookup gives the diffuse light on a matte surface that faces along the normal. It's in the samples' unit, so even light of 1 from all around gives 1. Multiply by pi for irradiance.

A position is *beside* a room if the room has a probe within 1.25 steps of it, along every axis. There `light_in` always has light. Farther out it may give none, and from 10 steps along an axis it always does. A position outside the grid counts as the nearest one inside.

Within half a step of a wall, `light_at` can choose the wrong room, so name the room there. Just halfway between two probes, the higher-numbered one is the nearest. Rounding can decide that instead, unless the origin and spacing are whole numbers and the grid is within a million of zero.

A batch is quickest if neighbors are next to each other in the list, and one of over 128 surfaces is shared among the cores. Your surfaces aren't changed.

### Stepped lookups
Use a stepped lookup for a tabletop or a thin divider that has the same room on both sides, or you may get the other side's light. That's so even when no probe is inside it. A traced desk between two rows of probes, which should get 564, got 193 on its surface and 623 a step out.

The lookup scales the normal to a length of 1, multiplies each part by the grid's spacing along that axis, and adds that to the position. It works on any volume.

- A normal that gets the light averaged over all directions, such as zero or NaN, moves nothing.
- If the moved position is beside the room, once it's brought inside the grid, you get what `light_in` gives there, for the same normal.
- Otherwise you get just what `light_in` gives at the surface, light or none. From 1.25 to 1.26 steps, it may go either way.

### Audits
A bake succeeds even if some probes miss the limit at full detail, since their light is too sharp, or too dim next to the room's brightest. An audit counts them. A probe counts once if its light misses in any brick, at the probe or at a grid point one step past the room that takes its light. The worst error covers the same points. An audit refuses a grid that doesn't have the volume's layout, probes and labels.

### Rays
Rays that aren't evenly spread, as in a cube map, need weights.

A test direction's *cover* is the sum, over the rays in front of it, of each ray's weight times the cosine of its angle to that direction, divided by the total weight of all the rays. Many evenly spread rays give each direction a quarter. The rays' lengths don't matter, and nor does scaling all the weights alike.

`Grid.new` refuses rays as `:one_sided` if any of the 26 `test_directions` has a cover below a twentieth, or if there are no rays. Within 0.000001 of a twentieth, it may go either way. Before that, it reports the first ray that can't be used, as `:bad_ray` with its number. This catches half a sphere of many evenly spread rays, at any tilt.

### Smoothing
A path tracer's noise makes floors blotchy, and stops bricks from being thinned. `smooth` takes a full grid and gives a new one, with the same layout and labels. Yours stays as it was. In the first example, import `RoomPasses`, `Screen` and `smooth` too, and bake like this:

```stet
  // Two passes, but four in the dim room, and none through a tabletop that's 0.75 m up.
  tabletop = Screen { low: vec3(1.0, 0.75, 1.0), high: vec3(3.0, 0.75, 2.0) }
  smoothed = smooth(grid, 2, rooms: [RoomPasses { room: 2, passes: 4 }], screens: [tabletop])
  baked = bake(smoothed, limit)
```

A bake's limit is against the grid that it's given, so the smoothed probes are its originals. You can audit the volume against either grid: the smoothed one shows what baking lost, and yours shows what both steps changed.

- Two probes that are one step apart along an axis are *joined* if they have the same label, and the straight line between their positions touches no screen. The line's ends and the screen's surface count as touching.
- A *screen* is a box along the axes, in the layout's units, for a tabletop or a thin divider that has one room on both sides. It may be flat, overlap others or lie outside the grid. A bake and a lookup know nothing of screens, so still light a tabletop with `stepped_light_in` or `stepped_light_each`.
- A *pass* is three sweeps: along x, then y, then z. You can ask for 0 to 8, and give some rooms their own number. A room that the grid lacks is ignored.
- In a sweep, a probe that's joined to both of its neighbors along that axis gets half of its own light and a quarter of each neighbor's, as they were before that sweep. Any other probe keeps its light exactly, and so does every probe of a room that has had its passes. So light that falls off evenly toward a wall stays as it is.

The result is the same on any number of cores. While it works, smoothing holds two more grids beside yours, at up to 322 bytes a probe each. It's refused for the first of these that applies:

1. `:bad_passes`, if a number of passes is out of range, even an absent room's.
2. `:repeated_room`, with the first room that repeats an earlier one.
3. `:bad_screen`, with the number, from 0, of the first that has a corner that isn't finite, or its low corner above its high one along some axis.
4. `:missing_probes`, with how many the grid lacks.

## Limits
In a baked volume:
- **A sharp sun lights the far side.** Nine harmonics can't hold it. Under a small sun of 1,000,000, a surface that faces away and should get 20 gets 1,003. An audit counts such a probe.
- **The error limit only holds at grid points.** Between them, thinning can change the light by somewhat more, and a loose limit can leave a faint seam where two bricks meet.
- **A mirrored model can be lit differently,** since the lowest-numbered of equally near probes gives the light. Inside a wardrobe between 3000 and 20, one point gets 765 and its mirror image gets 20.
- **More than one step past a room,** its light may come from a far part of it, even one beyond another room.
- **Interleaved rooms each store a whole brick,** so their volume can be many times larger than its probes' harmonics.

In a stepped lookup:
- **A step doesn't stop at furniture.** A normal that points into a shallow wardrobe gets the light from behind it, and the floor under a low table gets the light from above.
- **One step may not clear a slanted divider.** With 3000 on one side and 20 on the other, the dim face can get 196.
- **Books on a table can darken it,** if their probes have another label. Next to them, a tabletop that should get 800 gets 251, since some of that comes from under the table.

In smoothing:
- **Real shadows and patches of sun are softened too,** and the volume isn't held to the limit against the unsmoothed probes.
- **A noisy corner spreads, and isn't dimmed.** In a room of 20, a corner of 10,000 takes its neighbor to 3,763 in two passes.
- **Thousands of screens are slow.** Two passes over an apartment take about 2 s on one core with 20,000 screens, and 25 ms with 200.

In what you give it:
- **A small hole in the rays isn't refused,** such as a cube map's missing face, which leaves a cover of 0.135. A tilted dome can pass too, if it has very few rays or much of its weight on its rim. A surface that faces the hole gets the light from around it, and an audit can't tell.
- **A model far from zero is refused** if 32-bit floats would move a probe by over a hundredth of a step, as `:too_far_out` by `Layout.new` and `:invalid` by `decode`. With a spacing of 0.3, that begins at about 65,000. Move the model nearer to zero, and move each position that you look up with it.
- **Short of that, floats can blur neighbors,** by a hundredth along each axis. A shallow wardrobe with 20 in front and 3000 behind can get 50 on its front, and about 110 on a corner. With a spacing of 0.3 and the origin at 1000, it gets under 20.5.
- **A file of version 1 is refused** as `:not_a_volume`, and has to be baked again.

## What's proved, and what's tested
The main promises are proved, for every model:
- A lookup that names a room gets no light from a room with another label.
- A lookup at a thinned probe is within your limit, along the test directions.
- Room labels come back exactly.
- Light is never negative, infinite or NaN.
- A saved volume loads with the same labels and light, and no file makes `decode` panic.

It's only tested that a bake thins as far as it should, that a probe's light is worked out rightly from its samples, and that the light between probes is a fair blend of theirs.

The rest of this section says just what each proof covers. The rules about several calls are in proved.stet, and the rest are claims on the functions themselves. A probe's *readings* are the diffuse light that `grid.add` works out from its samples, along the 26 test directions. In a smoothed grid, they're what smoothing made of those.

**Proved**, for every volume that a bake returns:
- No light leaks between rooms with different labels. However the other rooms are relit, each lookup that names a room gives the same bits, stepped or not. Near a wall, `light_at` can still choose the room on its other side.
- If a probe `is_coarse`, an unstepped lookup at its position is within the limit of its readings, in each color and along every test direction. That's measured in 32-bit floats. A probe at full detail can miss the limit.
- At another room's probe that's one step past a room's own, `light_in` gives that room the light of its nearest probe, of those within one step along every axis, or the lowest-numbered of equals. Where it was thinned, that's to within the limit. At full detail it's that probe's rounded harmonics, but this is proved only if floats put the position exactly on its step, as they do from an origin of 0 with a spacing of 0.25. Putting the probes' distances in order, in the layout's units, is only tested.
- `room_of` gives every probe's label exactly. So does `room_at`, at its position and within 0.49 steps of it along every axis, as 32-bit floats count them.

**Proved**, for those and for every volume that's loaded from any file:
- `light_each` gives just what `light_in` does, bit for bit. So does `light_at`, for the room that `room_at` gives.
- `stepped_light_each` gives just what `stepped_light_in` does, bit for bit. That's either some light that `light_in` gives at the moved position, or just what it gives at the surface.
- It's the first if the room has a probe within 1.25 steps of the moved position, once that's inside the grid, and the second if it has none within 1.26. That's proved for *ordinary* layouts, which have spacings from 1e-9 to 1e9 and an origin within 1e15 of zero. Working out the moved position, and bringing it inside, are only tested.
- Light is finite and not negative, for any position and normal.
- Within 1.25 steps of one of a room's probes, a lookup for that room never gives none, stepped or not. That's proved for ordinary layouts. For others it's proved only for unstepped lookups, in steps as 32-bit floats count them.
- A file that `encode` returns always loads, and gives the same labels and light.
- An audit's `probes_over_limit` is zero just when every brick's light is within the limit, at each of its probes and one step past each room, and an audit never panics. In the brick that a lookup at that point reads, that's just what `light_in` gives. Working out the light of the other bricks that share the point is only tested, as are the exact counts and the worst error.
- No bytes make `decode` panic or hang, and it refuses any that lack this version's tag or the right checksum. No lookup panics, unless you break its `require`, as by passing a probe number that's out of range. Neither covers running out of memory.

**Proved**, for smoothing:
- It's refused for the first of the four reasons that applies, with the right room, screen or count, and otherwise accepted. Telling a bad screen from a good one is only tested.
- The new grid has the same layout and labels, and each probe has had just its room's passes, sweep by sweep. A blend is within a millionth of the exact one, plus 1e-44. Finding the lines that a screen touches is only tested.
- Light moves only between joined probes. If walls and screens close off some probes, no light outside changes their readings. However the other rooms are relit, and whatever passes they get, each lookup for a room gives the same bits.
- No light is invented. In each color and along each test direction, a probe's reading ends up between the least and the most that its room had, with no allowance for rounding. The proof takes two things from tests: readings are from 0 to 1e37, and three equal ones blend to just the same, which a script tries for every such 32-bit float. A bake's harmonics and rounding come afterward, and can still take a lookup outside that range.

**Proved**, for any rays: `Grid.new` reports the first that can't be used. If all are usable, it refuses them as one-sided just when there are none or some test direction's cover is below a twentieth, and otherwise accepts them. Telling a usable ray from a bad one, and working out the cover, are only tested.

**Checked on every bake:** each patch's unit is small enough for the proof that light is finite. A bake would panic if it weren't. The brightest samples that are allowed come nowhere near it in tests.

**Only tested**, mostly on generated models with straight, slanted and scattered walls, or furniture:
- The cover at which rays are refused is within 0.000001 of a true twentieth, whatever their lengths and the scale of their weights, and the half of 64 or more even rays on one side of a plane falls short of it.
- The readings are within 0.001% of the samples' diffuse light, the test directions are the cube's, and fitting and rounding harmonics loses little.
- A patch takes the fewest nodes that meet the limit. A bake that never thinned would meet every claim.
- Between the grid's points, light is a linear blend of the nodes around it. It's proved to be that room's light, and finite, but not to be close to the probes'.
- A probe on the face between two bricks is held to the limit in both. The proof is about the one that a lookup at its position uses.
- At full detail, the light one step past a room is close to the nearest probe's when floats put the position a little off its step, as under "Limits".
- A stepped lookup moves the position as described above.
- The probes around a grid point are put in order of their exact distances, however unlike the spacings are.
- From just halfway between two probes, `room_at` gives the higher one's room, in a grid of whole numbers that's within a million of zero.
- A room has no light 10 steps from its probes, bad rays and samples are told from good ones, and a file that's cut short or has a bit changed fails its checksum.
- Every file and every light is the same, bit for bit, as from the plain version in tests/plain.tests.
- Recording, smoothing, baking and saving don't panic, unless a caller breaks a `require`.

## Demos and speed
Run these from this folder.

    stet build demo/main.stet -o tmp/demo && tmp/demo            # bakes an apartment, and draws its floor
    stet build demo/gallery.stet -o tmp/gallery && tmp/gallery   # times 48 furnished ones
    stet build demo/noisy.stet -o tmp/noisy && tmp/noisy         # smooths a noisy one

The demo's apartment is 16 by 3 by 12 meters, with 41,405 probes. At a limit of 5 lux plus 5%, it takes about 0.5 MB, where unrounded harmonics would take 4.5 MB.

The gallery's 48 apartments are the same size, but furnished, and half are noisy. They take 58 MB as files, and the whole run peaks at about 84 MB. These times are from a shared 2 GHz Xeon, and are up to twice as long when it's busy. It hasn't been timed on a tablet.

| | On one core | On four |
|-|-|-|
| Record a probe of 128 samples | 300 ns | the same |
| Bake an apartment | 31 ms | 10 ms |
| Save it, and load it | 0.5 and 0.8 ms | the same |
| `light_in`, along floors and walls | 36 ns | the same |
| `light_at`, at scattered points | 80 ns | the same |
| `light_each`, along floors and walls, 2 cm apart | 19 ns | 10 ns |
| `light_each`, at scattered points | 57 ns | 38 ns |

Along floors and walls, a stepped lookup takes about 1.5 times as long as `light_in`. A stepped batch takes about 1.5 times as long as `light_each`, there or at scattered points.

A lookup is quickest if its normal is exactly 1 long and along an axis. `light_in` expects each point to be near the last, and at scattered points it takes as long as `light_at`.

One of the gallery's noisy apartments, with patches of sun, bakes as follows at 5 lux plus 5%. Two passes over its 41,405 probes, with 200 screens, take about 25 ms on one core.

| Passes | File | Unsmoothed probes that are over the limit |
|-|-|-|
| none | 1.54 MB | 400 |
| 1 | 0.90 MB | 6,315 |
| 2 | 0.90 MB | 8,792 |
| 8 | 0.90 MB | 15,639 |
