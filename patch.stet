// One room's light in one brick, rounded to 32 bytes a node.
//
// Each patch owns its nodes, and a lookup reads a single patch. That's why light can't cross a
// wall, and why a lookup needs no test of each node's room.

import ./bricks { volume_of }
import ./grid { Room }
import ./harmonics { Harmonics, Patterns, Rgb, pattern_count }
import ./lattice { Corners, Lattice }
import ./layout { Coordinates }

const max_level = 65_535
const max_pattern = 127

// The first three levels are the average red, green and blue, in the patch's unit. The fourth is
// the strongest pattern, and each pattern is in 127ths of that. So nearly even light loses very
// little.
// The three colors' patterns are in one array, because vectors load faster from that than from
// three.
pub data Node { levels: [u16; 4], patterns: [i8; 3 * pattern_count] }

pub data Patch { room: Room, unit: F32, lattice: Lattice, nodes: List<Node> }
  where nodes.size == volume_of(lattice.shape)

// Takes the light at each of the lattice's nodes.
pub fn Patch.round(room: Room, lattice: Lattice, exact: [Harmonics]) -> Patch {
  require exact.size == volume_of(lattice.shape)

  claim result.room == room and result.lattice.shape == lattice.shape

  // The unit is the patch's own, so a sunny room next door doesn't cost a dim one its precision.
  var peak = F32(0)
  for light in exact {
    peak = max(peak, strongest_pattern(light))
    for average in light.average { peak = max(peak, average) }
  }

  unit = max(peak / F32(max_level), F32.smallest_normal())
  Patch { room, unit, lattice, nodes: exact.map(light => Node.round(light, unit)) }
}

fn strongest_pattern(light: Harmonics) -> F32 {
  var strongest = F32(0)
  for patterns in light.patterns {
    for pattern in patterns { strongest = max(strongest, pattern.abs()) }
  }

  strongest
}

fn Node.round(light: Harmonics, unit: F32) -> Node {
  strongest = to_level((strongest_pattern(light) / unit).ceil())
  scale = F32(max_pattern) / F32(max(strongest, 1))
  var node = Node { levels: [0, 0, 0, strongest], patterns: [0; 3 * pattern_count] }
  for color in 0..3 {
    node.levels[color] = to_level((light.average[color] / unit).round())
    for k, pattern in light.patterns[color] {
      node.patterns[color * pattern_count + k] =
        i8((pattern / unit * scale).round().to_int_clamped(-max_pattern, max_pattern))
    }
  }

  node
}

// The peak can come out a hair over the top level, since the unit was itself rounded.
fn to_level(units: F32) -> u16 { u16(units.to_int_clamped(0, max_level)) }

// Returns the light at a point, in the direction that has these patterns.
pub inline fn Patch.light(self, at: Coordinates, toward: Patterns) -> Rgb {
  @harmonics(at).light(toward)
}

pub inline fn Patch.harmonics(self, at: Coordinates) -> Harmonics { @blend(@lattice.corners(at)) }

pub inline fn Patch.blend(self, corners: Corners) -> Harmonics {
  var levels = [F32(0); 4], patterns = [[F32(0); pattern_count]; 3]
  for corner in 0..8 {
    node = @nodes[corners.nodes[corner]]
    var weighted = [F32(0); 4]
    for k in 0..4 { weighted[k] = corners.weights[corner] * F32(node.levels[k]) }
    for k in 0..4 { levels[k] += weighted[k] }
    for color in 0..3 {
      for k in 0..pattern_count {
        patterns[color][k] += weighted[3] * F32(node.patterns[color * pattern_count + k])
      }
    }
  }

  for color in 0..3 {
    for k in 0..pattern_count {
      patterns[color][k] = patterns[color][k] * (1.0 / F32(max_pattern)) * @unit
    }
  }

  Harmonics { average: [levels[0] * @unit, levels[1] * @unit, levels[2] * @unit], patterns }
}
