// One room's light in one brick, rounded to 32 bytes a node.
//
// Each patch owns its nodes, and a lookup reads a single patch. That's why light can't cross a
// wall, and why a lookup needs no test of each node's room.

import vectors { Vec3 }
import ./facing { Axis, Facing, axis_of }
import ./grid { Room, max_light }
import ./harmonics {
  Color, Harmonics, Patterns, Rgb, faces_x, faces_y, faces_z, is_exactly_one, is_modest, larger,
  never_negative, patterns_toward, shade, shade_is_finite, shades_alike, slot_count, x_pattern,
  y_pattern, zz_pattern,
}
import ./lattice { Cell, Lattice, Strides, weights_are_fair }
import ./regions { Region, volume_of }

part proofs/blending

const max_level = 65_535
const max_pattern = 127

// The first three levels are the average red, green and blue, in the patch's unit. The fourth is
// the strongest pattern, and each pattern is in 127ths of that. So nearly even light loses very
// little.
pub data Node { levels: [u16; 4] = [0; 4], patterns: [i8; slot_count] = [0; slot_count] }

// With a larger one, a lookup's sums could overflow.
pub type Unit = F32 where 0.0 < it <= max_light

pub data Patch { room: Room, unit: Unit, lattice: Lattice, nodes: List<Node> }
  where nodes.size == volume_of(lattice.shape)

pub spec fn Patch.is_for(self, region: Region) -> Bool {
  @room == region.room
    and @lattice.region == region
    and identical(@lattice, Lattice.new(region, @lattice.shape))
}

// Takes the light at each of the lattice's nodes.
pub simd fn Patch.round(room: Room, lattice: Lattice, exact: [Harmonics]) -> Patch {
  require exact.size == volume_of(lattice.shape)

  claim result.room == room and identical(result.lattice, lattice)
  claim every n, light in exact { result.nodes[n] == Node.round(light, result.unit) }

  var peak = F32(0)
  for light in exact { peak = larger(peak, light.peak()) }
  unit = unit_for(peak)
  Patch { room, unit, lattice, nodes: exact.map(light => Node.round(light, unit)) }
}

// The unit is the patch's own, so a sunny room next door doesn't cost a dim one its precision.
pub fn unit_for(peak: F32) -> F32 { max(peak / F32(max_level), F32.smallest_normal()) }

pub inline fn Node.round(light: Harmonics, unit: F32) -> Node {
  strongest = to_level((light.strongest_pattern() / unit).ceil())
  scale = F32(max_pattern) / F32(max(strongest, 1))
  var node = Node {}
  for color in 0..4 {
    node.levels[color] = to_level((light.average[color] / unit).round())
  }

  node.levels[3] = strongest
  for slot in 0..slot_count {
    rounded = (light.patterns[slot] / unit * scale).round()
    node.patterns[slot] = i8(rounded.to_int_clamped(-max_pattern, max_pattern))
  }

  node
}

// The peak can come out a hair over the top level, since the unit was itself rounded.
inline fn to_level(units: F32) -> u16 { u16(units.to_int_clamped(0, max_level)) }

// The light on a surface in this cell, from all eight nodes and all the patterns. Every kind of
// lookup is proved to give this, and it's what a bake holds to the limit.
pub spec fn Patch.plain_light(self, cell: Cell, normal: Vec3<F32>) -> Rgb {
  opaque

  claim result.r >= 0.0 and result.g >= 0.0 and result.b >= 0.0

  toward = patterns_toward(normal)
  Rgb {
    r: shade(@average(cell, 0), @patterns(cell, 0), toward),
    g: shade(@average(cell, 1), @patterns(cell, 1), toward),
    b: shade(@average(cell, 2), @patterns(cell, 2), toward),
  }
}

// Returns the light on a surface in this cell. Floors, walls and furniture mostly face along an
// axis, where all but two or three patterns are zero. Leaving those out changes no bit of the sum.
pub inline fn Patch.light(self, cell: Cell, normal: Vec3<F32>) -> Rgb {
  proved require @lattice.has(cell), cell.is_close()
  claim never panics
  claim result.r >= 0.0 and result.g >= 0.0 and result.b >= 0.0
  claim identical(result, @plain_light(cell, normal))

  // Each axis gets its own copy of the code, in which the slots and most values are constants.
  sum = match axis_of(normal) {
    some(0) => @sum_facing<16>(0, x_pattern, cell, normal)
    some(1) => @sum_facing<16>(1, y_pattern, cell, normal)
    some(2) => @sum_facing<8>(2, zz_pattern, cell, normal)
    none => {
      toward = patterns_toward(normal)
      if @nodes is [only] {
        proof one_node_is_its_blend(self, cell, normal)
        return only.harmonics(@unit).light(toward)
      }

      return @harmonics(cell).light(toward)
    }
  }

  proof sums_are_plain(self, cell, normal, sum)
  never_negative(sum)
}

// Adds up the light for a normal along an axis. It blends just one vector of n slots, which starts
// at the lowest-numbered pattern that the axis needs.
inline fn Patch.sum_facing<n>(
  self,
  axis: Axis,
  first_pattern: Int,
  cell: Cell,
  normal: Vec3<F32>,
) -> Color {
  proved require @lattice.has(cell), cell.is_close(), axis_of(normal) == axis
  proved require first_pattern == [x_pattern, y_pattern, zz_pattern][axis], n == [16, 16, 8][axis]
  claim never panics
  claim every k in 0..3 { @is_sum(result[k], cell, normal, k) }

  Facing { patterns, values } = Facing.along(axis, normal)
  blend = @blend_facing<n>(axis, cell, first_slot: 3 * first_pattern)

  // Where each of the three patterns' colors start in the blend.
  a = 3 * (patterns[0] - first_pattern)
  b = 3 * (patterns[1] - first_pattern)
  c = 3 * (patterns[2] - first_pattern)
  var sum: Color = [0.0; 4]
  for k in 0..4 {
    var total = add_times(blend.patterns[a + k] * values[0], blend.patterns[b + k], values[1])

    // Along z, the third pattern counts for nothing, and wasn't blended.
    if axis != 2 { total = add_times(total, blend.patterns[c + k], values[2]) }
    sum[k] = blend.average[k] + total
  }

  prove every k in 0..3 { @is_sum(sum[k], cell, normal, k) } by {
    (average, p, slots) = (@average(cell, k), @patterns(cell, k), blend.patterns)
    blend_is_modest(self, cell, k)
    match axis {
      0 => faces_x(average, p, normal, blend.average[k], slots[a + k], slots[b + k], slots[c + k])
      1 => faces_y(average, p, normal, blend.average[k], slots[a + k], slots[b + k], slots[c + k])
      2 => faces_z(average, p, normal, blend.average[k], slots[a + k], slots[b + k])
    }
  }

  sum
}

// The factor is a constant, so the tests cost nothing. Without them, the compiler would multiply
// by 1.
inline fn add_times(sum: F32, term: F32, factor: F32) -> F32 {
  if factor == 1.0 { sum + term } else if factor == -1.0 { sum - term } else { sum + term * factor }
}

// Even light has just one node, as the inside of a wall usually does, and needs no blending.
pub inline fn Node.harmonics(self, unit: F32) -> Harmonics {
  claim @is_alone_in(result, unit)

  var blend = Blend<slot_count> {}
  for k in 0..4 { blend.average[k] = F32(@levels[k]) }
  for k in 0..slot_count { blend.patterns[k] = blend.average[3] * F32(@patterns[k]) }
  blend.scale(unit)
  Harmonics { average: blend.average, patterns: blend.patterns }
}

pub inline fn Patch.harmonics(self, cell: Cell) -> Harmonics {
  proved require @lattice.has(cell)
  claim never panics
  claim every k in 0..4 { identical(result.average[k], @average(cell, k)) }
  claim every slot in 0..slot_count { identical(result.patterns[slot], @pattern(cell, slot)) }

  blend_cube(@corners(cell), @lattice.strides, cell, @unit)
}

// Takes the nodes from a cell's first corner to its last.
pub inline fn blend_cube(nodes: [Node], strides: Strides, cell: Cell, unit: F32) -> Harmonics {
  claim every k in 0..4 {
    identical(result.average[k], cube_sum(nodes, strides, cell, k) * unit)
  }

  claim every slot in 0..slot_count {
    identical(result.patterns[slot], in_light_units(cube_sum(nodes, strides, cell, 4 + slot), unit))
  }

  var blend = Blend<slot_count> {}
  blend.add_cube(nodes, strides, cell, first_slot: 0)
  blend.scale(unit)
  Harmonics { average: blend.average, patterns: blend.patterns }
}

// A surface that faces along an axis is often past the patch's last nodes on that axis, or level
// with some. Then four of the eight have no weight.
inline fn Patch.blend_facing<n>(self, axis: Int, cell: Cell, first_slot: Int) -> Blend<n> {
  proved require @lattice.has(cell),
    cell.is_close(),
    0 <= axis < 3,
    0 <= first_slot <= slot_count - n
  claim never panics
  claim every k in 0..4 { result.average[k] == @average(cell, k) }
  claim every k in 0..n { result.patterns[k] == @pattern(cell, first_slot + k) }

  (along, across) = (if axis == 0 { 1 } else { 0 }, if axis == 2 { 1 } else { 2 })
  corners = @corners(cell)
  var blend = Blend<n> {}
  if cell.high_weight(axis) <= 0.0 {
    proof square_is_enough(corners, @lattice.strides, cell, axis, along, across, 0, corners)
    blend.add_square(corners, @lattice.strides, cell, along, across, first_slot)
  } else if cell.low_weight(axis) <= 0.0 {
    face = corners[@lattice.stride(axis)..]
    proof square_is_enough(corners, @lattice.strides, cell, axis, along, across, 1, face)
    blend.add_square(face, @lattice.strides, cell, along, across, first_slot)
  } else {
    blend.add_cube(corners, @lattice.strides, cell, first_slot)
  }

  proof sums_are_small(corners, @lattice.strides, cell)
  prove every k in 0..4 { blend.average[k] * @unit == @average(cell, k) } by {
    scales_alike(blend.average[k], cube_sum(corners, @lattice.strides, cell, k), @unit)
  }

  prove every k in 0..n {
    in_light_units(blend.patterns[k], @unit) == @pattern(cell, first_slot + k)
  } by {
    scales_alike(
      blend.patterns[k],
      cube_sum(corners, @lattice.strides, cell, 4 + first_slot + k),
      @unit,
    )
  }

  blend.scale(@unit)
  blend
}

// Returns the nodes from a cell's first corner to its last.
pub inline fn Patch.corners(self, cell: Cell) -> [Node] {
  proved require @lattice.has(cell)
  claim never panics
  claim result == @nodes_around(cell)
  claim result.size == @lattice.stride(0) + @lattice.stride(1) + @lattice.stride(2) + 1

  first = @lattice.first_node(cell)
  @nodes[first..first + @lattice.stride(0) + @lattice.stride(1) + @lattice.stride(2) + 1]
}

// A weighted sum of nodes, with just n of their slots. Nodes are added in order of their numbers,
// which decides the last bits.
data Blend<n> { average: Color = [0.0; 4], patterns: [F32; n] = [0.0; n] }

inline fn Blend.add_cube<n>(
  edit self,
  nodes: [Node],
  strides: Strides,
  cell: Cell,
  first_slot: Int,
) {
  proved require 0 <= first_slot <= slot_count - n
  claim every k in 0..4 { identical(@average[k], cube_sum(nodes, strides, cell, k)) }
  claim every k in 0..n {
    identical(@patterns[k], cube_sum(nodes, strides, cell, 4 + first_slot + k))
  }

  (x, y) = (Int(strides[0]), Int(strides[1]))
  lower = times(cell.both_weights(0), cell.low_weight(1))
  upper = times(cell.both_weights(0), cell.high_weight(1))
  back = nodes[Int(strides[2])..]
  @add(nodes[0], nodes[x], times(lower, cell.low_weight(2)), first_slot, is_first: true)
  @add(nodes[y], nodes[x + y], times(upper, cell.low_weight(2)), first_slot)
  @add(back[0], back[x], times(lower, cell.high_weight(2)), first_slot)
  @add(back[y], back[x + y], times(upper, cell.high_weight(2)), first_slot)
}

inline fn Blend.add_square<n>(
  edit self,
  nodes: [Node],
  strides: Strides,
  cell: Cell,
  along: Int,
  across: Int,
  first_slot: Int,
) {
  proved require 0 <= first_slot <= slot_count - n, 0 <= along < 3, 0 <= across < 3
  claim every k in 0..4 {
    identical(@average[k], square_sum(nodes, strides, cell, along, across, k))
  }

  claim every k in 0..n {
    identical(@patterns[k], square_sum(nodes, strides, cell, along, across, 4 + first_slot + k))
  }

  (a, b, weights) = (Int(strides[along]), Int(strides[across]), cell.both_weights(along))
  @add(nodes[0], nodes[a], times(weights, cell.low_weight(across)), first_slot, is_first: true)
  @add(nodes[b], nodes[a + b], times(weights, cell.high_weight(across)), first_slot)
}

inline fn times(weights: [F32; 8], factor: F32) -> [F32; 8] {
  var product = weights
  for k in 0..8 { product[k] *= factor }
  product
}

// Adds two nodes, whose levels share a vector. Each has four copies of its weight.
inline fn Blend.add<n>(
  edit self,
  one: Node,
  other: Node,
  weights: [F32; 8],
  first_slot: Int,
  is_first: Bool = false,
) {
  proved require 0 <= first_slot <= slot_count - n
  proved require every k in 0..8 {
    identical(weights[k], if k < 4 { weights[0] } else { weights[4] })
  }

  claim every k in 0..4 {
    identical(
      @average[k],
      with_pair((old @average)[k], is_first, one.term(weights[0], k), other.term(weights[4], k)),
    )
  }

  claim every k in 0..n {
    part = 4 + first_slot + k
    identical(
      @patterns[k],
      with_pair(
        (old @patterns)[k],
        is_first,
        one.term(weights[0], part),
        other.term(weights[4], part),
      ),
    )
  }

  var levels = [u16(0); 8], weighted = [F32(0); 8]
  for k in 0..4 { levels[k] = one.levels[k] }
  for k in 0..4 { levels[k + 4] = other.levels[k] }
  for k in 0..8 { weighted[k] = weights[k] * F32(levels[k]) }
  for k in 0..4 {
    @average[k] = (if is_first { weighted[k] } else { @average[k] + weighted[k] }) + weighted[k + 4]
  }

  for k in 0..n {
    term = weighted[3] * F32(one.patterns[first_slot + k])
    @patterns[k] = (if is_first { term } else { @patterns[k] + term })
      + weighted[7] * F32(other.patterns[first_slot + k])
  }
}

inline fn Blend.scale<n>(edit self, unit: F32) {
  claim every k in 0..4 { identical(@average[k], (old @average)[k] * unit) }
  claim every k in 0..n {
    identical(@patterns[k], in_light_units((old @patterns)[k], unit))
  }

  for k in 0..4 { @average[k] *= unit }
  for k in 0..n { @patterns[k] = in_light_units(@patterns[k], unit) }
}

// Takes a blend of nodes' patterns, each times its strongest.
pub inline fn in_light_units(pattern: F32, unit: F32) -> F32 {
  pattern * (1.0 / F32(max_pattern)) * unit
}
