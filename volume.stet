// A baked model, and the lookups in it.

import vectors { Vec3 }
import ./bricks { Tiling }
import ./grid { Room }
import ./harmonics { Rgb }
import ./labels { Labels }
import ./lattice { Cell }
import ./layout { Coordinates, Layout, nearest_place }
import ./patch { Patch }

// Each brick has a patch for each of its regions, in the same order.
pub type Volume {
  pub readonly layout: Layout,
  internal readonly labels: Labels,
  internal readonly bricks: List<List<Patch>>,
  tiling: Tiling,
}

internal fn Volume.of(
  layout: Layout,
  take labels: Labels,
  take bricks: List<List<Patch>>,
) -> Volume {
  Volume { layout, labels, bricks, tiling: Tiling.of(layout) }
}

// This rules out NaN too.
spec fn is_never_negative(found: Rgb?) -> Bool {
  if found is some(light) { light.r >= 0.0 and light.g >= 0.0 and light.b >= 0.0 } else { true }
}

// Returns the label that this probe was added with.
pub fn Volume.room_of(self, probe: Size) -> Room {
  require probe < @layout.probe_count()

  @labels.get(probe % @labels.width, probe / @labels.width)
}

// Returns the room of the probe that's nearest to a position.
pub fn Volume.room_at(self, position: Vec3<F32>) -> Room {
  @nearest_room(@layout.coordinates(position))
}

// Returns the diffuse light on a surface in this room that faces along `normal`, which can have any
// length. Only that room's probes are used, even if the position is past its wall. There's always
// light if the room has a probe within a step and a quarter of the position, along every axis.
// Farther out, the result may be none.
pub simd fn Volume.light_in(self, room: Room, position: Vec3<F32>, normal: Vec3<F32>) -> Rgb? {
  claim is_never_negative(result)

  at = @layout.coordinates(position)
  patch = try @patch_at(room, at)
  patch.light(patch.lattice.cell(at), normal)
}

// Like light_in, for the room of the nearest probe. A wall is seldom just halfway between two
// probes, so for a surface on or beside one, name its room with light_in.
pub simd fn Volume.light_at(self, position: Vec3<F32>, normal: Vec3<F32>) -> Rgb {
  claim is_never_negative(result)

  at = @layout.coordinates(position)
  patch = @patch_at(@nearest_room(at), at) else panic("a point's nearest probe is in its brick")
  patch.light(patch.lattice.cell(at), normal)
}

// A point to light, such as a vertex of a mesh.
pub data Surface { room: Room, position: Vec3<F32>, normal: Vec3<F32> }

const batch_size = 64

// Sets each light to what light_in returns for that surface, in about a fifth less time.
pub simd fn Volume.light_each(self, surfaces: [Surface], edit lights: [Rgb?]) {
  require lights.size == surfaces.size

  claim every light in lights { is_never_negative(light) }

  // A lookup is a long chain of steps that each wait for the last. Doing one stage at a time for a
  // batch lets the processor overlap several chains.
  var batch = List.filled(min(batch_size, surfaces.size), Lookup {})
  for start in 0..surfaces.size by batch_size {
    invariant every light in lights[..start] { is_never_negative(light) }

    part = surfaces[start..min(start + batch_size, surfaces.size)]
    for i, surface in part {
      batch[i].at = @layout.coordinates(surface.position)
      batch[i].brick = @tiling.brick_at(batch[i].at)
    }

    for i, edit lookup in batch[..part.size] {
      patches = @bricks[lookup.brick]
      lookup.patch = patches.find_where(patch => patch.room == part[i].room)
      if lookup.patch is some(patch) { lookup.cell = patches[patch].lattice.cell(lookup.at) }
    }

    for i, lookup in batch[..part.size] {
      invariant every light in lights[..start + i] { is_never_negative(light) }

      lights[start + i] = if lookup.patch is some(patch) {
        @bricks[lookup.brick][patch].light(lookup.cell, part[i].normal)
      } else {
        none
      }
    }
  }
}

// What the stages of light_each pass on.
type Lookup { at: Coordinates = [0.0; 4], brick: Int = 0, patch: Int? = none, cell: Cell = Cell {} }

// Whether this probe's room was thinned in the brick that its position is in.
pub fn Volume.is_coarse(self, probe: Size) -> Bool {
  require probe < @layout.probe_count()

  at = @layout.coordinates(@layout.position(probe))
  patch = @patch_at(@room_of(probe), at) else panic("a probe is in its position's brick")
  patch.lattice.is_coarse
}

// Returns how many sets of harmonics are stored, at 32 bytes each.
pub fn Volume.node_count(self) -> Size {
  @bricks.sum(patches => patches.sum(patch => patch.nodes.size))
}

inline fn Volume.nearest_room(self, at: Coordinates) -> Room {
  place = nearest_place(at)
  @labels.get(place[0], @layout.row(place))
}

inline fn Volume.patch_at(self, room: Room, at: Coordinates) -> read Patch? {
  claim if result is some(patch) { patch.room == room }

  @bricks[@tiling.brick_at(at)].first_where(patch => patch.room == room)
}
