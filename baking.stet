// Turns a grid of probes into a volume.

import ./bricks { Region, Shape, Side, Tiling, regions_in, volume_of }
import ./grid { Grid }
import ./harmonics { Harmonics, slot_count }
import ./labels { Labels }
import ./lattice { Corners, Lattice, node_coordinates }
import ./limit { Limit }
import ./patch { Patch }
import ./volume { Volume }

pub type CannotBake = bad_limit | missing_probes(Size)

CannotBake is Shown {
  fn text(self) -> Text {
    match self {
      :bad_limit => "the error limit has to be finite and not negative"
      :missing_probes(count) => "the grid still needs {count.with_noun("probe", "probes")}"
    }
  }
}

pub fn bake(grid: Grid, limit: Limit) -> Volume fails CannotBake {
  claim if succeeds {
    every probe in 0..grid.layout.probe_count() { result.room_of(probe) == grid.rooms[probe] }
  }

  if not limit.is_valid() { fail :bad_limit }
  layout = grid.layout
  if grid.rooms.size < layout.probe_count() {
    fail :missing_probes(layout.probe_count() - grid.rooms.size)
  }

  labels = Labels.of(grid.rooms, layout.counts[0])
  bricks = List.filled_by(Tiling.of(layout).brick_count(), brick => {
    regions_in(layout, labels, brick).map(region => bake_region(grid, region, limit))
  })

  Volume.of(layout, labels, bricks)
}

// Returns the patch with the fewest nodes that keeps the room's probes, and the surfaces beside
// them, within the limit, or the one with a node for each probe if no coarser one does.
fn bake_region(grid: Grid, region: Region, limit: Limit) -> Patch {
  claim result.room == region.room
  claim result.lattice.shape == region.shape
    or keeps_limit(result, grid, region, region.sources(grid.layout, grid.rooms), limit)

  full = Lattice.new(region, region.shape)
  sources = region.sources(grid.layout, grid.rooms)
  exact = sources.map(probe => Harmonics.fit(grid.readings[probe]))
  for shape in coarser_shapes(region.shape) {
    thinned = node_coordinates(region, shape).map(at => blend(exact, full.corners(at)))
    patch = Patch.round(region.room, Lattice.new(region, shape), thinned)
    if keeps_limit(patch, grid, region, sources, limit) { return patch }
  }

  Patch.round(region.room, full, exact)
}

// Each axis is thinned by itself, since light often changes fast along one and hardly at all along
// another. The shapes with the fewest nodes come first.
fn coarser_shapes(full: Shape) -> List<Shape> {
  var shapes = List<Shape>()
  for z in sides_up_to(full[2]) {
    for y in sides_up_to(full[1]) {
      for x in sides_up_to(full[0]) { shapes.push([x, y, z]) }
    }
  }

  shapes.filter(shape => shape != full).sorted_by(volume_of)
}

// In a whole brick, these are one node in the middle, or one at every 8th, 4th or 2nd probe.
const coarse_sides: List<Side> = [1, 2, 3, 5]

fn sides_up_to(full: Side) -> List<Side> { coarse_sides.filter(side => side < full) + [full] }

simd fn blend(nodes: [Harmonics], corners: Corners) -> Harmonics {
  var sum = Harmonics {}
  for corner, weight in corners.weights {
    node = nodes[corners.nodes[corner]]
    for color in 0..4 { sum.average[color] += weight * node.average[color] }
    for slot in 0..slot_count { sum.patterns[slot] += weight * node.patterns[slot] }
  }

  sum
}

// A surface can be a step and a quarter past its room's last probe, between the next two places.
const checked_steps = 2

// Tests the rounded patch, at the very coordinates that a lookup at each probe's position gets. At
// another room's probe, it has to match the source. Otherwise a coarse patch could blend the light
// on the two sides of a wardrobe, where the room has no probe to object.
simd fn keeps_limit(
  patch: Patch,
  grid: Grid,
  region: Region,
  sources: [Size],
  limit: Limit,
) -> Bool {
  for n, source in sources {
    probe = region.probe(grid.layout, n)
    if source != probe and grid.layout.steps_between(source, probe) > checked_steps { continue }
    baked =
      patch.harmonics(patch.lattice.cell(grid.layout.coordinates(grid.layout.position(probe))))
    if not limit.allows(baked, grid.readings[source]) { return false }
  }

  true
}
