// Looks up the light on one surface.

part of volume

// Returns the diffuse light on a surface in this room that faces along `normal`, which can have any
// length. Only that room's probes are used, even if the position is past its wall. There's always
// light if the room has a probe within a step and a quarter of the position, along every axis.
// Farther out, the result may be none.
pub simd fn Volume.light_in(self, room: Room, position: Vec3<F32>, normal: Vec3<F32>) -> Rgb? {
  claim never panics
  claim terminates
  claim is_sound(result)
  claim identical(result, @plain_light(room, position, normal))

  @light_along(room, position, normal)
}

// This is light_in's body, which a stepped lookup inlines to save a call.
inline fn Volume.light_along(self, room: Room, position: Vec3<F32>, normal: Vec3<F32>) -> Rgb? {
  claim never panics
  claim is_sound(result)
  claim identical(result, @plain_light(room, position, normal))

  (patch, cell) = try @locate_along(room, position)
  proof light_is_finite(patch, cell, normal)
  patch.light(cell, normal)
}

// Like light_in, for the room of the nearest probe. A wall is seldom just halfway between two
// probes, so for a surface on or close to one, name its room with light_in.
pub simd fn Volume.light_at(self, position: Vec3<F32>, normal: Vec3<F32>) -> Rgb {
  claim never panics
  claim terminates
  claim is_sound(result)
  claim @plain_light(@room_at(position), position, normal) is some(light)
    and identical(result, light)

  room = @nearest_room(position)
  proof has_a_patch_within_eight_quarters(self, room, position, @layout.nearest_place(position))
  (patch, cell) = @locate(room, position) else never
  proof light_is_finite(patch, cell, normal)
  patch.light(cell, normal)
}
