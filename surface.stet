// What a caller gives a batch, for each of its lookups.

import vectors { Vec3 }
import ./grid { Room }

// A point to light, such as a vertex of a mesh.
pub data Surface { room: Room, position: Vec3<F32>, normal: Vec3<F32> }
