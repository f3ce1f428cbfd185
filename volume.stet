// A baked model, and the lookups in it.

import vectors { Vec3 }
import ./beside {
  beside_has_a_probe_in_range, find_beside, is_beside_room, is_in_range, no_finding,
}
import ./bricks { Tiling, bounds_of, brick_quarters, brick_steps }
import ./grid { Room }
import ./harmonics { Rgb }
import ./labels { Labels }
import ./lattice { Cell }
import ./layout {
  Layout, Place, exact_drift, is_at_its_position, lit_counted_steps, whole_quarters,
}
import ./patch { Patch, light_is_finite }
import ./regions { has_a_probe_and_fits, regions_in }
import ./runs { Facing, Run, Surface, is_in_lane, is_in_the_cell, is_lit_plainly, lanes, part_of }
import ./shortcuts { Shortcuts, is_in_brick, suggests_its_brick }

part proofs/lookups

pub type Volume {
  pub readonly layout: Layout,
  internal readonly labels: Labels,

  // There's a patch for each region of each brick, in order. A brick's run from its start to the
  // next one's.
  internal readonly patches: List<Patch>,
  starts: List<Size>,
  tiling: Tiling,
  shortcuts: Shortcuts,
  internal readonly bricks: ProofOnly<List<List<Patch>>>,
}
  claim @labels.fit(@layout), @tiling == Tiling.of(@layout), @bricks.size == @tiling.brick_count()
  claim every brick, patches in @bricks { are_patches_of(@layout, @labels, brick, patches) }
  claim @starts.size == @bricks.size + 1, are_joined(@bricks, @bricks.size, @patches, @starts)
  claim @shortcuts.suit(@tiling, @patches, @starts)

// Whether these are a patch for each of the brick's regions, in order.
internal spec fn are_patches_of(
  layout: Layout,
  labels: Labels,
  brick: Int,
  patches: [Patch],
) -> Bool {
  opaque
  if not (labels.fit(layout) and 0 <= brick < Tiling.of(layout).brick_count()) { return false }
  if not (regions_in(layout, labels, brick) returns _) { return false }
  regions = regions_in(layout, labels, brick)
  patches.size == regions.size and every i, patch in patches { patch.is_for(regions[i]) }
}

internal fn Volume.patches_in(self, brick: Size) -> [Patch] {
  proved require brick < @bricks.size
  claim identical(result, @bricks[brick])

  @patches[@starts[brick]..@starts[brick + 1]]
}

// Lookups depend on nothing else.
internal spec fn Volume.is_same_as(self, other: Volume) -> Bool {
  identical(@layout, other.layout) and @labels == other.labels and identical(@bricks, other.bricks)
}

// The one patch that lights a room at a position.
internal spec fn Volume.patch_at(self, room: Room, position: Vec3<F32>) -> Patch? {
  opaque
  patches = try @bricks.get(@brick_at(position))
  patches[try patches.find_where(patch => patch.room == room)]
}

// What every kind of lookup is proved to return.
internal spec fn Volume.plain_light(
  self,
  room: Room,
  position: Vec3<F32>,
  normal: Vec3<F32>,
) -> Rgb? {
  patch = try @patch_at(room, position)
  patch.plain_light(patch.lattice.cell_at(@layout, position), normal)
}

// Where both kinds of stepped lookup are proved to look.
internal spec fn Volume.stepped(self, at: Surface) -> Surface {
  opaque
  if is_beside_room(@layout, @labels, at.room, @moved(at).position) { @moved(at) } else { at }
}

spec fn Volume.moved(self, at: Surface) -> Surface {
  Surface { ..at, position: @layout.step_out(at.position, at.normal) }
}

internal spec fn Volume.brick_at(self, position: Vec3<F32>) -> Int {
  Tiling.of(@layout).brick_at(@layout.quarters(position))
}

internal fn Volume.of(
  layout: Layout,
  take labels: Labels,
  take bricks: List<List<Patch>>,
) -> Volume {
  proved require labels.fit(layout), bricks.size == Tiling.of(layout).brick_count()
  proved require every brick, patches in bricks { are_patches_of(layout, labels, brick, patches) }
  claim never panics
  claim identical(result.layout, layout)
    and result.labels == labels
    and identical(result.bricks, bricks)

  kept: ProofOnly<List<List<Patch>>> = proof_only(bricks)
  prove every i in 0..kept.size { kept[i].size > 0 } by { has_a_patch(layout, labels, i, kept[i]) }
  var patches = List<Patch>(), starts = List<Size>.filled(bricks.size + 1, 0)
  if Size.of(bricks.sum(brick => i128(brick.size))) is some(count) { patches.reserve_exact(count) }
  for i, brick in take bricks {
    invariant starts.size == kept.size + 1 and are_joined(kept, i, patches, starts)

    patches.append(brick)
    starts[i + 1] = patches.size
  }

  tiling = Tiling.of(layout)
  shortcuts = Shortcuts.of(tiling, patches, starts)
  Volume { layout, labels, patches, starts, tiling, shortcuts, bricks: kept }
}

// This rules out NaN too.
spec fn is_sound(found: Rgb?) -> Bool {
  light = found else return true
  is_level(light.r) and is_level(light.g) and is_level(light.b)
}

spec fn is_level(level: F32) -> Bool { level >= 0.0 and level.is_finite() }

// Returns the label that this probe was added with.
pub fn Volume.room_of(self, probe: Size) -> Room {
  require probe < @layout.probe_count()

  claim never panics
  claim every room: Room {
    @labels.say(@layout, @layout.place(probe), room) == (room == result)
  }

  @labels.at(@layout, @layout.place(probe))
}

// Returns the room of the probe that's nearest to a position.
pub fn Volume.room_at(self, position: Vec3<F32>) -> Room {
  claim never panics

  @nearest_room(position)
}

// Returns the diffuse light on a surface in this room that faces along `normal`, which can have any
// length. Only that room's probes are used, even if the position is past its wall. There's always
// light if the room has a probe within a step and a quarter of the position, along every axis.
// Farther out, the result may be none.
pub simd fn Volume.light_in(self, room: Room, position: Vec3<F32>, normal: Vec3<F32>) -> Rgb? {
  claim never panics
  claim terminates
  claim is_sound(result)
  claim identical(result, @plain_light(room, position, normal))

  @light_along(room, position, normal)
}

// Looks up a point that's expected to be near the last one.
inline fn Volume.light_along(self, room: Room, position: Vec3<F32>, normal: Vec3<F32>) -> Rgb? {
  claim never panics
  claim is_sound(result)
  claim identical(result, @plain_light(room, position, normal))

  proof suggests_its_brick(@shortcuts, @layout, @patches, @starts, room, position)
  suggested = @shortcuts.suggest_along(room, @layout.steps(position))
  (patch, cell) = try @locate(room, position, suggested)
  proof light_is_finite(patch, cell, normal)
  patch.light(cell, normal)
}

// Like light_in, for the room of the nearest probe. A wall is seldom just halfway between two
// probes, so for a surface on or beside one, name its room with light_in.
pub simd fn Volume.light_at(self, position: Vec3<F32>, normal: Vec3<F32>) -> Rgb {
  claim never panics
  claim terminates
  claim is_sound(result)
  claim @plain_light(@room_at(position), position, normal) is some(light)
    and identical(result, light)

  room = @nearest_room(position)
  proof has_a_patch_within_eight_quarters(self, room, position, @layout.nearest_place(position))
  (patch, cell) = @locate_anywhere(room, position) else never
  proof light_is_finite(patch, cell, normal)
  patch.light(cell, normal)
}

// Like light_in, but one step out along the normal, so that a tabletop or a thin divider gets the
// light of the side that it faces. If none of the room's probes is within a step and a quarter of
// there, the surface gets what light_in gives at its own position.
pub simd fn Volume.stepped_light_in(
  self,
  room: Room,
  position: Vec3<F32>,
  normal: Vec3<F32>,
) -> Rgb? {
  claim never panics
  claim terminates
  claim is_sound(result)
  claim identical(result, @light_on(@stepped(Surface { room, position, normal })))

  moved = @layout.step_out(position, normal)
  if not find_beside(@layout, @labels, room, moved).is_beside {
    return @light_in(room, position, normal)
  }

  @light_along(room, moved, normal)
}

// A batch is shared among the processor's cores, this many surfaces at a time.
const part_size = 128

// Sets each light to what light_in returns for that surface, in less time.
pub fn Volume.light_each(self, surfaces: [Surface], edit lights: [Rgb?]) {
  require lights.size == surfaces.size

  claim never panics
  claim terminates
  claim every i, at in surfaces {
    identical(lights[i], @light_in(at.room, at.position, at.normal))
  }

  claim every i in 0..lights.size { is_sound(lights[i]) } by { lights_soundly(self, surfaces[i]) }

  lights.parallel_chunks(part_size, (start, edit part) => {
    invariant @are_lit(surfaces, lights, min(start, lights.size))

    @light_part(surfaces[start..], edit part)
  })
}

// Sets each light to what stepped_light_in returns for that surface, in less time.
pub fn Volume.stepped_light_each(self, surfaces: [Surface], edit lights: [Rgb?]) {
  require lights.size == surfaces.size

  claim never panics
  claim terminates
  claim every i, at in surfaces {
    identical(lights[i], @stepped_light_in(at.room, at.position, at.normal))
  }

  lights.parallel_chunks(part_size, (start, edit part) => {
    @light_stepped_part(surfaces[start..], edit part)
  })
}

spec fn Volume.are_lit_stepped(self, surfaces: [Surface], lights: [Rgb?], count: Int) -> Bool {
  count <= surfaces.size
    and count <= lights.size
    and every i in 0..count { identical(lights[i], @light_on(@stepped(surfaces[i]))) }
}

// Sets the stepped light on the first surfaces. Some later ones are moved too, for the last run.
simd fn Volume.light_stepped_part(self, surfaces: [Surface], edit lights: [Rgb?]) {
  require lights.size <= surfaces.size, lights.size <= part_size

  claim never panics
  claim @are_lit_stepped(surfaces, lights, lights.size)

  count = min(lights.size + lanes, surfaces.size)
  var moved = [Surface { room: 0, position: Vec3.zero(), normal: Vec3.zero() }; part_size + lanes]
  for i, at in surfaces[..count] {
    moved[i] = Surface { ..at, position: @layout.step_out(at.position, at.normal) }
  }

  // What's found for one surface usually holds for the next too.
  var known = no_finding
  for i, at in surfaces[..lights.size] {
    invariant known.is_true(@layout, @labels)
    invariant every k in 0..i { identical(moved[k], @stepped(surfaces[k])) }

    position = moved[i].position
    if not known.covers(@layout, at.room, position) {
      known = find_beside(@layout, @labels, at.room, position)
    }

    if not known.is_beside { moved[i] = at }
  }

  @light_part(moved[..count], edit lights)
}

spec fn Volume.light_on(self, at: Surface) -> Rgb? {
  opaque
  @plain_light(at.room, at.position, at.normal)
}

spec fn Volume.are_lit(self, surfaces: [Surface], lights: [Rgb?], count: Int) -> Bool {
  count <= surfaces.size
    and count <= lights.size
    and every i in 0..count { identical(lights[i], @light_on(surfaces[i])) }
}

// Where no run starts, this many surfaces are looked up apart before another is tried.
const stage_size = 64

// A shorter run is quicker to look up a surface at a time.
const shortest_run = 6

// Sets the light on the first surfaces. A run may look at later ones.
fn Volume.light_part(self, surfaces: [Surface], edit lights: [Rgb?]) {
  require lights.size <= surfaces.size

  claim never panics
  claim @are_lit(surfaces, lights, lights.size)

  var done: Size = 0
  while done < lights.size {
    done += @light_runs(surfaces[done..], edit lights[done..])
    end = min(done + stage_size, lights.size)
    @light_apart(surfaces[done..end], edit lights[done..end])
    done = end
  }
}

// Lights one run after another while they're long enough, and returns how many surfaces it lit.
simd fn Volume.light_runs(self, surfaces: [Surface], edit lights: [Rgb?]) -> Size {
  claim never panics
  claim result <= lights.size
  claim @are_lit(surfaces, lights, result)

  var done: Size = 0, was_long = true
  while done < lights.size and done + lanes <= surfaces.size {
    // Each surface so far has the light of a single lookup.
    invariant @are_lit(surfaces, lights, done)
    decreases 2 * (lights.size - done) + Int(was_long)

    first = surfaces[done]
    facing = Facing.of(first.normal) else break
    (patch, cell) = @locate_anywhere(first.room, first.position) else break
    if not patch.lattice.is_on_quarters { break }
    run = Run.of(surfaces[done..done + lanes], @layout, patch, cell)

    // One short run may just be the rest of a long one.
    if run.size < shortest_run and not was_long { break }
    was_long = run.size >= shortest_run
    end = min(done + run.size, lights.size)
    prove every i in done..end {
      identical(@light_on(surfaces[i]), some(facing.light(patch, run.cell(cell, i - done))))
    } by {
      shares_the_patch(self, first, surfaces[i], patch, run, i - done, facing)
    }

    run.light(patch, cell, facing, edit lights[done..end])
    done = end
  }

  done
}

// A lookup is a long chain of steps that each wait for the last. Doing one stage at a time for
// several surfaces lets the processor overlap their chains.
simd fn Volume.light_apart(self, surfaces: [Surface], edit lights: [Rgb?]) {
  require lights.size == surfaces.size, surfaces.size <= stage_size

  claim never panics
  claim @are_lit(surfaces, lights, lights.size)

  var found: [(read Patch, Cell)?; stage_size] = [none; stage_size]
  for i, surface in surfaces {
    invariant every k in 0..i {
      @is_located(surfaces[k].room, surfaces[k].position, found[k])
    }

    found[i] = @locate_anywhere(surface.room, surface.position)
  }

  for i, surface in surfaces {
    invariant @are_lit(surfaces, lights, i)

    lights[i] = if found[i] is some((patch, cell)) {
      patch.light(cell, surface.normal)
    } else {
      none
    }
  }
}

// Like light_in for each of the normals, but from this brick. A lookup on a face reads only one of
// the bricks that share it, and one that's a hair away may read another.
internal simd fn Volume.lights_in_brick(
  self,
  brick: Size,
  room: Room,
  position: Vec3<F32>,
  normals: [Vec3<F32>],
) -> List<Rgb>? {
  proved require brick < @bricks.size
  claim never panics
  claim terminates
  claim if any patch in @bricks[brick] { patch.room == room } { result is not none }
  claim if result is some(lights) { lights.size == normals.size }
  claim if result is some(lights) and brick == @brick_at(position) {
    every i, normal in normals {
      identical(some(lights[i]), @plain_light(room, position, normal))
    }
  }

  (patch, cell) = try @locate_in(brick, room, position)
  normals.map(normal => patch.light(cell, normal))
}

inline fn Volume.locate_in(
  self,
  brick: Size,
  room: Room,
  position: Vec3<F32>,
) -> (read Patch, Cell)? {
  proved require brick < @bricks.size
  claim never panics
  claim if any patch in @bricks[brick] { patch.room == room } { result is not none }
  claim if result is some((patch, cell)) { patch.lattice.has(cell) and cell.is_close() }
  claim if brick == @brick_at(position) { @is_located(room, position, result) }

  if brick == @tiling.brick_at(@layout.quarters(position)) {
    return @locate_anywhere(room, position)
  }

  patch = try @patches_in(brick).first_where(patch => patch.room == room)
  (patch, patch.lattice.cell(@layout.coordinates(position)))
}

// Whether this probe's room was thinned in the brick that its position is in.
pub fn Volume.is_coarse(self, probe: Size) -> Bool {
  require probe < @layout.probe_count()

  claim never panics
  claim @patch_at(@room_of(probe), @layout.position(probe)) is some(own)
    and result == own.lattice.is_coarse

  proof {
    is_at_its_position(@layout, @layout.place(probe))
    has_a_patch_within_lit_steps(
      self,
      @room_of(probe),
      @layout.position(probe),
      @layout.place(probe),
    )
  }

  (patch, _) = @locate_anywhere(@room_of(probe), @layout.position(probe)) else never
  patch.lattice.is_coarse
}

// Returns how many sets of harmonics are stored, at 32 bytes each.
pub fn Volume.node_count(self) -> Size { @patches.sum(patch => patch.nodes.size) }

inline fn Volume.nearest_room(self, position: Vec3<F32>) -> Room {
  @labels.at(@layout, @layout.nearest_place(position))
}

inline fn Volume.locate_anywhere(self, room: Room, position: Vec3<F32>) -> (read Patch, Cell)? {
  claim never panics
  claim @is_located(room, position, result)

  @locate(room, position, @shortcuts.suggest(room, @layout.quarters(position)))
}

spec fn Volume.is_located(
  self,
  room: Room,
  position: Vec3<F32>,
  found: (read Patch, Cell)?,
) -> Bool {
  (patch, cell) = found else return @patch_at(room, position) is none
  @patch_at(room, position) is some(own)
    and identical(own, patch)
    and identical(cell, patch.lattice.cell_at(@layout, position))
    and patch.lattice.has(cell)
    and cell.is_close()
}

// Returns the room's patch in a position's brick, and where the position is in it. If the patch
// that's suggested isn't the room's, the brick is searched.
inline fn Volume.locate(
  self,
  room: Room,
  position: Vec3<F32>,
  suggested: Int?,
) -> (read Patch, Cell)? {
  proved require if suggested is some(number) {
    is_in_brick(number, @brick_at(position), @starts)
      and every patch in @patches { patch.lattice.is_on_quarters }
  }

  claim never panics
  claim if result is some((patch, _)) { patch.room == room }
  claim @is_located(room, position, result)

  proof searches_its_brick(self, room, position)
  if suggested is some(number) and @patches[number].room == room {
    patch = @patches[number]
    quarters = @layout.quarters(position)
    return (patch, patch.lattice.cell_in(quarters, @layout.steps(position)))
  }

  brick = @tiling.brick_at(@layout.quarters(position))
  patch = try @patches[@starts[brick]..@starts[brick + 1]].first_where(patch => patch.room == room)
  (patch, patch.lattice.cell_at(@layout, position))
}
