// Looks up the light one step out from a surface, singly or in a batch.

part of volume

// Like light_in, but one step out along the normal, so that a tabletop or a thin divider gets the
// light of the side that it faces. If none of the room's probes is within a step and a quarter of
// there, the surface gets what light_in gives at its own position.
pub simd fn Volume.stepped_light_in(
  self,
  room: Room,
  position: Vec3<F32>,
  normal: Vec3<F32>,
) -> Rgb? {
  claim never panics
  claim terminates
  claim is_sound(result)
  claim identical(result, @light_on(@stepped(Surface { room, position, normal })))

  moved = @layout.step_out(position, normal)
  if not find_beside(@layout, @labels, room, moved).is_beside {
    return @light_in(room, position, normal)
  }

  @light_along(room, moved, normal)
}

// Sets each light to what stepped_light_in returns for that surface, in less time.
pub fn Volume.stepped_light_each(self, surfaces: [Surface], edit lights: [Rgb?]) {
  require lights.size == surfaces.size

  claim never panics
  claim terminates
  claim every i, at in surfaces {
    identical(lights[i], @stepped_light_in(at.room, at.position, at.normal))
  }

  lights.parallel_chunks(part_size, (start, edit part) => {
    @light_stepped_part(surfaces[start..], edit part)
  })
}

// Sets the stepped light on the first surfaces. Some later ones are moved too, for the last run.
simd fn Volume.light_stepped_part(self, surfaces: [Surface], edit lights: [Rgb?]) {
  require lights.size <= surfaces.size, lights.size <= part_size

  claim never panics
  claim @are_lit_stepped(surfaces, lights, lights.size)

  count = min(lights.size + lanes, surfaces.size)
  var moved = [Surface { room: 0, position: Vec3.zero(), normal: Vec3.zero() }; part_size + lanes]
  for i, at in surfaces[..count] {
    moved[i] = Surface { ..at, position: @layout.step_out(at.position, at.normal) }
  }

  // What's found for one surface usually holds for the next too.
  var known = no_finding
  for i, at in surfaces[..lights.size] {
    invariant known.is_true(@layout, @labels)
    invariant every k in 0..i { identical(moved[k], @stepped(surfaces[k])) }

    position = moved[i].position
    if not known.covers(@layout, at.room, position) {
      known = find_beside(@layout, @labels, at.room, position)
    }

    if not known.is_beside { moved[i] = at }
  }

  @light_part(moved[..count], edit lights)
}
