// Turns a grid of probes into a volume.

import parallel
import vectors { Vec3 }
import ./bricks { Bounds, Tiling, bounds_of, is_before }
import ./grid { Grid, Room }
import ./harmonics { Harmonics, Readings, test_count, test_directions }
import ./labels { Labels }
import ./lattice { Cell, Lattice }
import ./layout { Layout, Place, Quarters, steps_between }
import ./limit { Limit }
import ./patch { Node, Patch, blend_cube, lights_plainly, unit_for }
import ./regions { Region, has_a_probe_and_fits, regions_in, volume_of }
import ./sources { is_source, shares_the_edges_source, sources_in }
import ./thinning { Detail, coarser_shapes }
import ./volume {
  Volume, are_patches_of, has_a_patch_within_eight_quarters, has_the_same_region, is_for_its_region,
  is_in_its_brick, is_in_its_own_brick,
}

part proofs/patches

pub type CannotBake = bad_limit | missing_probes(Size)

CannotBake is Shown {
  fn text(self) -> Text {
    match self {
      :bad_limit => "the error limit has to be finite and not negative"
      :missing_probes(count) => "the grid still needs {count.with_noun("probe", "probes")}"
    }
  }
}

pub fn bake(grid: Grid, limit: Limit) -> Volume fails CannotBake {
  claim if succeeds {
    every probe in 0..grid.layout.probe_count() { result.room_of(probe) == grid.rooms[probe] }
  }

  claim succeeds == (limit.is_valid() and grid.rooms.size == grid.layout.probe_count())
  claim if succeeds { is_baked_from(result, grid, limit) }

  if not limit.is_valid() { fail :bad_limit }
  layout = grid.layout
  if grid.rooms.size < layout.probe_count() {
    fail :missing_probes(layout.probe_count() - grid.rooms.size)
  }

  labels = labels_of(grid)
  bricks = parallel.filled_by(Tiling.of(layout).brick_count(), brick => {
    bake_brick(grid, labels, brick, limit)
  })

  Volume.of(layout, labels, bricks)
}

pub fn labels_of(grid: Grid) -> Labels {
  proved require grid.rooms.size == grid.layout.probe_count()
  claim result.fit(grid.layout)
  claim every probe, room in grid.rooms { result.say(grid.layout, grid.layout.place(probe), room) }

  Labels.of(grid.rooms, grid.layout.counts[0])
}

fn bake_brick(grid: Grid, labels: Labels, brick: Size, limit: Limit) -> List<Patch> {
  proved require labels.fit(grid.layout), grid.rooms.size == grid.layout.probe_count()
  claim are_patches_of(grid.layout, labels, brick, result)
  claim every patch in result {
    is_baked(patch, grid, labels, bounds_of(grid.layout, brick), limit)
  }

  bounds = bounds_of(grid.layout, brick)
  regions_in(grid.layout, labels, brick)
    .map(region => bake_region(grid, labels, bounds, region, limit))
}

// Thinning is given the readings of the region's own room, and not the grid, so it can't leak.
fn bake_region(grid: Grid, labels: Labels, brick: Bounds, region: Region, limit: Limit) -> Patch {
  proved require can_bake(grid, labels, brick, region)
  claim result.is_for(region)
  claim every place: Place {
    every source: Place {
      if is_looked_up_in(brick, grid.layout, place)
          and is_source(grid.layout, labels, region.room, place, source) {
        shows(result, grid.layout, place, grid.readings_of(grid.layout.probe(source)), limit)
      }
    }
  } by {
    shares_the_edges_source(region, grid.layout, labels, brick, place, source)
  }

  proof has_a_probe_and_fits(region, grid.layout, labels, brick)
  sources = sources_in(region, grid.layout, labels)
  thin(
    grid.layout,
    region,
    readings_at(grid, sources),
    checks_in(grid.layout, brick, region, sources),
    limit,
  )
}

fn readings_at(grid: Grid, places: [Place]) -> List<read Readings> {
  proved require grid.rooms.size == grid.layout.probe_count()
  proved require every place in places { grid.layout.has(place) }
  claim result.size == places.size
  claim every n, place in places {
    identical(result[n], grid.readings_of(grid.layout.probe(place)))
  }

  var found = List<read Readings>()
  found.reserve_exact(places.size)
  for place in places { found.push(grid.readings_of(grid.layout.probe(place))) }

  found
}

// Takes the readings that stand at each place in a region. Returns the patch with the fewest nodes
// that passes the checks, or the one with a node for each place if no coarser one does.
fn thin(
  layout: Layout,
  region: Region,
  originals: [read Readings],
  checks: [Check],
  limit: Limit,
) -> Patch {
  proved require originals.size == volume_of(region.shape)
  proved require every check in checks { check.source < originals.size }
  claim result.is_for(region)
  claim if result.lattice.is_coarse {
    every check in checks {
      passes(result, layout, check, originals[check.source], limit)
    }
  } else {
    every n, original in originals { is_kept_at(result, n, original) }
  }

  detail = Detail.of(region.shape, fit_each(originals))

  // A check that one shape missed usually rules out the next too, before it has been made.
  var missed = List<Check>()
  for shape in coarser_shapes(region.shape) {
    lattice = Lattice.new(region, shape)
    if misses_again(detail, lattice, layout, originals, edit missed, limit) { continue }
    patch = Patch.round(region.room, lattice, detail.nodes(shape))
    miss = first_miss(patch, layout, originals, checks, limit) else return patch
    missed.insert(0, miss)
  }

  Patch.round(region.room, Lattice.new(region, region.shape), detail.lights)
}

simd fn fit_each(originals: [read Readings]) -> List<Harmonics> {
  claim result.size == originals.size
  claim every n, original in originals { identical(result[n], Harmonics.fit(original)) }

  var lights = List<Harmonics>()
  lights.reserve_exact(originals.size)
  for i, original in originals {
    if originals.get(i + 6) is some(later) {
      for color in 0..3 { later.prefetch(color) }
    }

    lights.push(Harmonics.fit(original))
  }

  lights
}

// A position, and which of the region's readings a patch has to match there. A probe on the brick's
// face is checked even if a lookup there goes to the next brick, so its quarters are kept in this
// one.
data Check { position: Vec3<F32>, quarters: Quarters, source: Size }

inline fn Check.at(layout: Layout, brick: Bounds, region: Region, place: Place) -> Check {
  position = layout.position_of(place)
  Check {
    position,
    quarters: brick.nearest_quarters(layout.quarters(position)),
    source: region.number(place),
  }
}

inline fn Check.cell(self, lattice: Lattice, layout: Layout) -> Cell {
  claim lattice.has(result)
  claim if lattice.is_on_quarters and @quarters == layout.quarters(@position) {
    identical(result, lattice.cell_at(layout, @position))
  }

  lattice.cell_in(@quarters, layout.steps(@position))
}

// A surface can be a step and a quarter past its room's last probe, between the next two places.
const checked_steps = 2

// A patch is tested just as it's looked up at each probe's position. At another room's probe, it
// has to match the source. Otherwise a coarse patch could blend the light on the two sides of a
// wardrobe, where the room has no probe to object. The step outside the region is tested too, since
// floats may put its last probes short of its edge.
simd fn checks_in(layout: Layout, brick: Bounds, region: Region, sources: [Place]) -> List<Check> {
  proved require sources.size == volume_of(region.shape)
  claim every check in result { check.source < sources.size }
  claim every place: Place {
    if brick.has(place) and region.reaches(place) {
      is_checked(result, layout, brick, region, sources, place)
    }
  }

  reach = region.reach_in(brick)
  var checks = List<Check>()
  checks.reserve(sources.size)
  for z in reach.low[2]..reach.high[2] + 1 {
    for y in reach.low[1]..reach.high[1] + 1 {
      for x in reach.low[0]..reach.high[0] + 1 {
        invariant every place: Place {
          if reach.has(place) and is_before(place, x, y, z) {
            is_checked(checks, layout, brick, region, sources, place)
          }
        }

        here: Place = [x, y, z]
        farthest = if region.has(here) { checked_steps } else { 1 }
        if steps_between(sources[region.number(here)], here) <= farthest {
          checks.push(Check.at(layout, brick, region, here))
        }
      }
    }
  }

  checks
}

simd fn first_miss(
  patch: Patch,
  layout: Layout,
  originals: [read Readings],
  checks: [Check],
  limit: Limit,
) -> Check? {
  proved require patch.lattice.is_on_quarters
  proved require every check in checks { check.source < originals.size }
  claim if result is none {
    every check in checks { passes(patch, layout, check, originals[check.source], limit) }
  }

  for check in checks {
    cell = check.cell(patch.lattice, layout)
    if not limit.allows(patch.harmonics(cell), originals[check.source]) { return check }
    proof passes_as_a_lookup(patch, layout, check, originals[check.source], limit)
  }

  none
}

// Whether the lattice's patch would miss one of these checks, which then moves to the front. Only
// the nodes around each are rounded.
simd fn misses_again(
  detail: Detail,
  lattice: Lattice,
  layout: Layout,
  originals: [read Readings],
  edit missed: [Check],
  limit: Limit,
) -> Bool {
  if missed.is_empty() { return false }
  shape = lattice.shape
  unit = unit_for(detail.peak(shape))
  var corners = [Node {}; 8]
  for i in 0..missed.size {
    cell = missed[i].cell(lattice, layout)
    for corner in 0..8 {
      (x, y, z) = (corner & 1, (corner >> 1) & 1, corner >> 2)

      // A corner with no weight can keep whatever node it has.
      if cell.weight(0, x) * cell.weight(1, y) * cell.weight(2, z) <= 0.0 { continue }
      light =
        detail.node(shape, Int(cell.gaps[0]) + x, Int(cell.gaps[1]) + y, Int(cell.gaps[2]) + z)
      corners[corner] = Node.round(light, unit)
    }

    if not limit.allows(blend_cube(corners, [1, 2, 4], cell, unit), originals[missed[i].source]) {
      missed[..i + 1].rotate_right(1)
      return true
    }
  }

  false
}
