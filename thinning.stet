// Works out the light at the nodes of a coarser lattice, from the light at each place in a region.

import ./harmonics { Harmonics, slot_count }
import ./regions { Shape, Side, volume_of }

// Each axis is thinned by itself, since light often changes fast along one and hardly at all along
// another. The shapes with the fewest nodes come first.
pub fn coarser_shapes(full: Shape) -> List<Shape> {
  claim every shape in result {
    is_side_of(shape[0], full[0])
      and is_side_of(shape[1], full[1])
      and is_side_of(shape[2], full[2])
      and shape != full
  }

  var shapes = List<Shape>()
  (xs, ys) = (sides_up_to(full[0]), sides_up_to(full[1]))
  for z in sides_up_to(full[2]) {
    for y in ys {
      for x in xs {
        if [x, y, z] != full { shapes.push([x, y, z]) }
      }
    }
  }

  shapes.sort_by(volume_of)
  shapes
}

// In a whole brick, these are one node in the middle, or one at every 8th, 4th or 2nd probe.
const coarse_sides: List<Side> = [1, 2, 3, 5]

spec fn is_side_of(side: Side, full: Side) -> Bool {
  side == full or (side < full and side is 1 | 2 | 3 | 5)
}

fn sides_up_to(full: Side) -> List<Side> {
  claim every side in result { is_side_of(side, full) }

  coarse_sides.filter(side => side < full) + [full]
}

// Where a node is along one axis: at a place, or `past` of the way from it to the next.
data Stop { place: Size, past: F32 }

// Returns where each of this many nodes is, if they're spread evenly over a side's places. A
// single one is in the middle.
fn stops_along(places: Side, nodes: Side) -> List<Stop> {
  steps = F32(places - 1)
  List.filled_by(nodes, nth => {
    offset = if nodes == 1 { steps / 2.0 } else { steps * F32(nth) / F32(nodes - 1) }
    place = offset.to_int_clamped(0, 8)
    Stop { place, past: offset - F32(place) }
  })
}

const stops: List<List<List<Stop>>> = List.filled_by(
  9,
  places => List.filled_by(places + 1, nodes => stops_along(places + 1, nodes + 1)),
)

// The light at each place in a region's box, and the largest number in each.
pub type Detail { shape: Shape, pub readonly lights: List<Harmonics>, peaks: List<F32> }

pub simd fn Detail.of(shape: Shape, take lights: List<Harmonics>) -> Detail {
  require lights.size == volume_of(shape)

  claim identical(result.lights, lights)

  peaks = lights.map(light => light.peak())
  Detail { shape, lights, peaks }
}

inline fn Detail.stops(self, shape: Shape, axis: Int) -> [Stop] {
  stops[@shape[axis] - 1][shape[axis] - 1]
}

// Returns the light at every node of a lattice with this shape.
pub simd fn Detail.nodes(self, shape: Shape) -> List<Harmonics> {
  var nodes = List<Harmonics>()
  nodes.reserve(volume_of(shape))
  for z in @stops(shape, 2) {
    for y in @stops(shape, 1) {
      for x in @stops(shape, 0) { nodes.push(@light_at(x, y, z)) }
    }
  }

  nodes
}

// Returns the light at just one of them.
pub inline fn Detail.node(self, shape: Shape, x: Size, y: Size, z: Size) -> Harmonics {
  @light_at(@stops(shape, 0)[x], @stops(shape, 1)[y], @stops(shape, 2)[z])
}

// Returns the largest number in any of them. Most nodes are at a place, and need no blending.
pub simd fn Detail.peak(self, shape: Shape) -> F32 {
  var peak = F32(0)
  for z in @stops(shape, 2) {
    for y in @stops(shape, 1) {
      for x in @stops(shape, 0) {
        is_at_place = x.past + y.past + z.past <= 0.0
        here = if is_at_place { @peaks[@number(x, y, z)] } else { @light_at(x, y, z).peak() }
        if here > peak { peak = here }
      }
    }
  }

  peak
}

inline fn Detail.number(self, x: Stop, y: Stop, z: Stop) -> Size {
  x.place + @shape[0] * (y.place + @shape[1] * z.place)
}

inline fn Detail.light_at(self, x: Stop, y: Stop, z: Stop) -> Harmonics {
  var sum = Harmonics {}
  for k in 0..z.places() {
    for j in 0..y.places() {
      for i in 0..x.places() {
        weight = x.weight(i) * y.weight(j) * z.weight(k)
        light = @lights[@number(x, y, z) + i + @shape[0] * (j + @shape[1] * k)]
        for color in 0..4 { sum.average[color] += weight * light.average[color] }
        for slot in 0..slot_count { sum.patterns[slot] += weight * light.patterns[slot] }
      }
    }
  }

  sum
}

inline fn Stop.places(self) -> Int { 1 + Int(@past > 0.0) }

inline fn Stop.weight(self, nth: Int) -> F32 {
  if nth == 0 { 1.0 - @past } else { @past }
}
