// A baked model, and what it knows of its probes. Its lookups are in volume/.

import vectors { Vec3 }
import ./beside {
  beside_has_a_probe_in_range, find_beside, is_beside_room, is_in_range, no_finding,
}
import ./bricks { Tiling, bounds_of, brick_quarters, brick_steps }
import ./facing { Facing }
import ./grid { Room }
import ./harmonics { Rgb }
import ./labels { Labels }
import ./lattice { Cell }
import ./layout {
  Layout, Place, exact_drift, is_at_its_position, lit_counted_steps, whole_quarters,
}
import ./patch { Patch, light_is_finite }
import ./regions { has_a_probe_and_fits, regions_in }
import ./runs { Run, facing_light, is_in_lane, is_in_the_cell, is_lit_plainly, lanes, part_of }
import ./shortcuts { Shortcuts, is_in_brick, suggests_its_brick }
import ./surface { Surface }

part volume/lookups, volume/batches, volume/stepping, volume/locating, volume/specs, proofs/lookups

pub type Volume {
  pub readonly layout: Layout,
  internal readonly labels: Labels,

  // There's a patch for each region of each brick, in order. A brick's run from its start to the
  // next one's.
  internal readonly patches: List<Patch>,
  starts: List<Size>,
  internal readonly tiling: Tiling,
  shortcuts: Shortcuts,
  internal readonly bricks: ProofOnly<List<List<Patch>>>,
}
  claim @labels.fit(@layout), @tiling == Tiling.of(@layout), @bricks.size == @tiling.brick_count()
  claim every brick, patches in @bricks { are_patches_of(@layout, @labels, brick, patches) }
  claim @starts.size == @bricks.size + 1, are_joined(@bricks, @bricks.size, @patches, @starts)
  claim @shortcuts.suit(@tiling, @patches, @starts)

internal fn Volume.patches_in(self, brick: Size) -> [Patch] {
  proved require brick < @bricks.size
  claim identical(result, @bricks[brick])

  @patches[@starts[brick]..@starts[brick + 1]]
}

internal fn Volume.of(
  layout: Layout,
  take labels: Labels,
  take bricks: List<List<Patch>>,
) -> Volume {
  proved require labels.fit(layout), bricks.size == Tiling.of(layout).brick_count()
  proved require every brick, patches in bricks { are_patches_of(layout, labels, brick, patches) }
  claim never panics
  claim identical(result.layout, layout)
    and result.labels == labels
    and identical(result.bricks, bricks)

  kept: ProofOnly<List<List<Patch>>> = proof_only(bricks)
  prove every i in 0..kept.size { kept[i].size > 0 } by { has_a_patch(layout, labels, i, kept[i]) }
  var patches = List<Patch>(), starts = List<Size>.filled(bricks.size + 1, 0)
  if Size.of(bricks.sum(brick => i128(brick.size))) is some(count) { patches.reserve_exact(count) }
  for i, brick in take bricks {
    invariant starts.size == kept.size + 1 and are_joined(kept, i, patches, starts)

    patches.append(brick)
    starts[i + 1] = patches.size
  }

  tiling = Tiling.of(layout)
  shortcuts = Shortcuts.of(tiling, patches, starts)
  Volume { layout, labels, patches, starts, tiling, shortcuts, bricks: kept }
}

// Returns the label that this probe was added with.
pub fn Volume.room_of(self, probe: Size) -> Room {
  require probe < @layout.probe_count()

  claim never panics
  claim every room: Room {
    @labels.say(@layout, @layout.place(probe), room) == (room == result)
  }

  @labels.at(@layout, @layout.place(probe))
}

// Returns the room of the probe that's nearest to a position.
pub fn Volume.room_at(self, position: Vec3<F32>) -> Room {
  claim never panics

  @nearest_room(position)
}

// Whether this probe's room was thinned in the brick that its position is in.
pub fn Volume.is_coarse(self, probe: Size) -> Bool {
  require probe < @layout.probe_count()

  claim never panics
  claim @patch_at(@room_of(probe), @layout.position(probe)) is some(own)
    and result == own.lattice.is_coarse

  proof {
    is_at_its_position(@layout, @layout.place(probe))
    has_a_patch_within_lit_steps(
      self,
      @room_of(probe),
      @layout.position(probe),
      @layout.place(probe),
    )
  }

  (patch, _) = @locate(@room_of(probe), @layout.position(probe)) else never
  patch.lattice.is_coarse
}

// Returns how many sets of harmonics are stored, at 32 bytes each.
pub fn Volume.node_count(self) -> Size { @patches.sum(patch => patch.nodes.size) }

inline fn Volume.nearest_room(self, position: Vec3<F32>) -> Room {
  @labels.at(@layout, @layout.nearest_place(position))
}
