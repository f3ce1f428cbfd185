// Turns a grid of probes into a volume.

import parallel
import ./bricks { Bounds, Region, Tiling, bounds_of, is_near_a_probe, regions_in, splits }
import ./grid { Grid }
import ./harmonics { Harmonics }
import ./labels { Labels }
import ./lattice { Lattice }
import ./layout { Coordinates, Place, steps_between }
import ./limit { Limit }
import ./patch { Node, Patch, blend_cube, unit_for }
import ./thinning { Detail, coarser_shapes }
import ./volume { Volume, are_patches_of }

pub type CannotBake = bad_limit | missing_probes(Size)

CannotBake is Shown {
  fn text(self) -> Text {
    match self {
      :bad_limit => "the error limit has to be finite and not negative"
      :missing_probes(count) => "the grid still needs {count.with_noun("probe", "probes")}"
    }
  }
}

pub fn bake(grid: Grid, limit: Limit) -> Volume fails CannotBake {
  claim if succeeds {
    every probe in 0..grid.layout.probe_count() { result.room_of(probe) == grid.rooms[probe] }
  }

  if not limit.is_valid() { fail :bad_limit }
  layout = grid.layout
  if grid.rooms.size < layout.probe_count() {
    fail :missing_probes(layout.probe_count() - grid.rooms.size)
  }

  labels = labels_of(grid)
  bricks = parallel.filled_by(Tiling.of(layout).brick_count(), brick => {
    bake_brick(grid, labels, brick, limit)
  })

  Volume.of(layout, labels, bricks)
}

fn labels_of(grid: Grid) -> Labels {
  proved require grid.rooms.size == grid.layout.probe_count()
  claim result.fit(grid.layout)
  claim every probe, room in grid.rooms { result.say(grid.layout, grid.layout.place(probe), room) }

  proof splits(0, grid.layout.counts[0], grid.layout.counts[1] * grid.layout.counts[2])
  Labels.of(grid.rooms, grid.layout.counts[0])
}

fn bake_brick(grid: Grid, labels: Labels, brick: Size, limit: Limit) -> List<Patch> {
  proved require labels.fit(grid.layout)
  claim are_patches_of(grid.layout, labels, brick, result)

  regions = regions_in(grid.layout, labels, brick)
  prove every region in regions { region.has_a_probe(grid.layout, labels) } by {
    is_near_a_probe(region, grid.layout, labels, bounds_of(grid.layout, brick))
  }

  regions.map(region => bake_region(grid, labels, bounds_of(grid.layout, brick), region, limit))
}

// Returns the patch with the fewest nodes that keeps the room's probes, and the surfaces beside
// them, within the limit, or the one with a node for each probe if no coarser one does.
fn bake_region(grid: Grid, labels: Labels, brick: Bounds, region: Region, limit: Limit) -> Patch {
  proved require region.has_a_probe(grid.layout, labels)
  claim result.is_for(region)
  claim result.lattice.shape == region.shape
    or first_miss(
      result,
      grid,
      checks_in(grid, brick, region, region.sources(grid.layout, labels)),
      limit,
    ) is none

  sources = region.sources(grid.layout, labels)
  detail = Detail.of(region.shape, fit_each(grid, sources.map(place => grid.layout.probe(place))))
  checks = checks_in(grid, brick, region, sources)

  // A check that one shape missed usually rules out the next too, before it has been made.
  var missed = List<Check>()
  for shape in coarser_shapes(region.shape) {
    lattice = Lattice.new(region, shape)
    if misses_again(detail, lattice, grid, edit missed, limit) { continue }
    patch = Patch.round(region.room, lattice, detail.nodes(shape))
    miss = first_miss(patch, grid, checks, limit) else return patch
    missed.insert(0, miss)
  }

  Patch.round(region.room, Lattice.new(region, region.shape), detail.lights)
}

simd fn fit_each(grid: Grid, probes: [Size]) -> List<Harmonics> {
  var lights = List<Harmonics>()
  lights.reserve_exact(probes.size)
  for i, probe in probes {
    if probes.get(i + 6) is some(later) { grid.prefetch(later) }
    lights.push(Harmonics.fit(grid.readings_of(probe)))
  }

  lights
}

// A point, and the probe whose light a patch has to match there.
data Check { at: Coordinates, source: Size }

// A surface can be a step and a quarter past its room's last probe, between the next two places.
const checked_steps = 2

// A patch is tested at the very coordinates that a lookup at each probe's position gets. At
// another room's probe, it has to match the source. Otherwise a coarse patch could blend the light
// on the two sides of a wardrobe, where the room has no probe to object.
// The step outside the region is tested too, since floats may put its last probes short of its
// edge.
simd fn checks_in(grid: Grid, brick: Bounds, region: Region, sources: [Place]) -> List<Check> {
  Bounds { low, high } = region.reach_in(brick)
  var checks = List<Check>()
  checks.reserve(sources.size)
  for z in low[2]..high[2] + 1 {
    for y in low[1]..high[1] + 1 {
      for x in low[0]..high[0] + 1 {
        source = sources[region.number([x, y, z])]
        farthest = if region.has([x, y, z]) { checked_steps } else { 1 }
        if steps_between(source, [x, y, z]) > farthest { continue }
        checks.push(Check {
          at: grid.layout.coordinates(grid.layout.position_of([x, y, z])),
          source: grid.layout.probe(source),
        })
      }
    }
  }

  checks
}

simd fn first_miss(patch: Patch, grid: Grid, checks: [Check], limit: Limit) -> Check? {
  for check in checks {
    baked = patch.harmonics(patch.lattice.cell(check.at))
    if not limit.allows(baked, grid.readings_of(check.source)) { return check }
  }

  none
}

// Whether the lattice's patch would miss one of these checks, which then moves to the front. Only
// the nodes around each are rounded.
simd fn misses_again(
  detail: Detail,
  lattice: Lattice,
  grid: Grid,
  edit missed: [Check],
  limit: Limit,
) -> Bool {
  if missed.is_empty() { return false }
  shape = lattice.shape
  unit = unit_for(detail.peak(shape))
  var corners = [Node {}; 8]
  for i in 0..missed.size {
    cell = lattice.cell(missed[i].at)
    for corner in 0..8 {
      (x, y, z) = (corner & 1, (corner >> 1) & 1, corner >> 2)

      // A corner with no weight can keep whatever node it has.
      if cell.weight(0, x) * cell.weight(1, y) * cell.weight(2, z) <= 0.0 { continue }
      light =
        detail.node(shape, Int(cell.gaps[0]) + x, Int(cell.gaps[1]) + y, Int(cell.gaps[2]) + z)
      corners[corner] = Node.round(light, unit)
    }

    if not limit.allows(
      blend_cube(corners, [1, 2, 4], cell, unit),
      grid.readings_of(missed[i].source),
    ) {
      missed[..i + 1].rotate_right(1)
      return true
    }
  }

  false
}
