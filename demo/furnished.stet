// Made-up furnished apartments, which stand in for a gallery's models and its path tracer. Each is
// 16 m wide, 3 m high and 12 m deep. Light is in lux.

import baked_light { Rgb, Room, Surface }
import random { Rng }
import vectors { Vec3, vec3 }

// The label inside walls and furniture. Rooms are numbered from 1.
const solid: Room = 0
const half_wall: F32 = 0.14

data Block { low: Vec3<F32>, high: Vec3<F32> }

fn Block.has(self, at: Vec3<F32>) -> Bool { at.max(@low).min(@high) == at }

// A window or a lamp. Its light has fallen by half at the distance `size`.
data Source { position: Vec3<F32>, size: F32, color: Vec3<F32> }

data Space { room: Room, inside: Block, furniture: List<Block>, sources: List<Source>, sun: Block }

pub type Apartment { spaces: List<Space>, is_noisy: Bool }

fn between(edit rng: Rng, low: F32, high: F32) -> F32 { low + (high - low) * F32(rng.float()) }

// Has from four to eight rooms, in two rows. Every other model has noise and patches of sun.
pub fn Apartment.new(model: Int) -> Apartment {
  var rng = random.new(model), spaces = List<Space>()
  rooms = 4 + model % 5
  middle = between(edit rng, 5.0, 7.0)
  for (count, front, back) in [(rooms / 2, F32(0), middle), (rooms - rooms / 2, middle, F32(12))] {
    var left = F32(0)
    for nth in 1..=count {
      shift = if nth < count { between(edit rng, -0.7, 0.7) } else { F32(0) }
      right = 16.0 * F32(nth) / F32(count) + shift
      inside = Block {
        low: vec3(left + half_wall, 0.05, front + half_wall),
        high: vec3(right - half_wall, 2.95, back - half_wall),
      }

      spaces.push(furnish(Room(spaces.size + 1), inside, edit rng))
      left = right
    }
  }

  Apartment { spaces, is_noisy: model % 2 == 1 }
}

fn furnish(room: Room, inside: Block, edit rng: Rng) -> Space {
  furniture = List.filled_by(rng.between(2, 4), _ => stand_in(inside, edit rng))
  center = (inside.low + inside.high) * 0.5
  daylight = between(edit rng, 1000.0, 8000.0)
  window = Source {
    position: vec3(center.x, 1.6, if center.z < 6.0 { F32(-0.4) } else { 12.4 }),
    size: 1.5,
    color: vec3(0.85 * daylight, 0.95 * daylight, daylight),
  }

  lamp = Source {
    position: vec3(center.x, 3.2, center.z),
    size: 1.0,
    color: vec3(900.0, 700.0, 450.0),
  }

  Space { room, inside, furniture, sources: [window, lamp], sun: stand_in(inside, edit rng) }
}

// Returns a box that stands on the floor.
fn stand_in(inside: Block, edit rng: Rng) -> Block {
  size = vec3(between(edit rng, 0.5, 2.0), between(edit rng, 0.4, 2.1), between(edit rng, 0.5, 2.0))
  low = vec3(
    between(edit rng, inside.low.x, inside.high.x - size.x),
    inside.low.y,
    between(edit rng, inside.low.z, inside.high.z - size.z),
  )

  Block { low, high: low + size }
}

pub fn Apartment.room_at(self, position: Vec3<F32>) -> Room {
  space = @spaces.first_where(space => space.inside.has(position)) else return solid
  if space.furniture.any(piece => piece.has(position)) { solid } else { space.room }
}

// Sets what a probe sees in each direction. Each source is a soft glow, over a wash of its light.
pub simd fn Apartment.trace(
  self,
  position: Vec3<F32>,
  directions: [Vec3<F32>],
  edit rng: Rng,
  edit samples: [Rgb],
) {
  require samples.size == directions.size

  samples.fill(Rgb { r: 0.0, g: 0.0, b: 0.0 })
  room = @room_at(position)
  if room == solid { return }
  space = @spaces[room - 1]
  for source in space.sources {
    apart = source.position - position
    toward = apart / apart.length()
    falloff = 1.0 / (1.0 + apart.length_squared() / (source.size * source.size))
    for i, edit sample in samples {
      facing = max(directions[i].dot(toward), 0.0)
      color = source.color * (falloff * (2.0 * facing * facing + 0.15) + 0.02)
      sample = Rgb { r: sample.r + color.x, g: sample.g + color.y, b: sample.b + color.z }
    }
  }

  if not @is_noisy { return }
  is_sunny = space.sun.has(position)
  for i, edit sample in samples {
    sun: F32 = if is_sunny and directions[i].dot(vec3(0.0, 0.6, -0.8)) > 0.96 {
      50_000.0
    } else {
      0.0
    }

    gain = 0.7 + F32(rng.next() >> 48) * (0.6 / 65_536.0)
    sample = Rgb { r: sample.r * gain + sun, g: sample.g * gain + sun, b: sample.b * gain + sun }
  }
}

// A rectangle, with the steps along and across it.
data Face { first: Surface, along: Vec3<F32>, across: Vec3<F32>, columns: Int, rows: Int }

// Goes round and round each room's floor, walls and furniture, in rows of points 2 cm apart.
pub type Walk { faces: List<Face>, face: Size = 0, row: Size = 0, column: Size = 0 }

pub fn Apartment.walk(self) -> Walk {
  faces = @spaces.flat_map(space => {
    faces_of(space.room, space.inside, -1.0)
      + space.furniture.flat_map(piece => faces_of(space.room, piece, 1.0))
  })

  Walk { faces }
}

// Returns the sides of a box, and its top from outside or its bottom from inside.
fn faces_of(room: Room, block: Block, outward: F32) -> List<Face> {
  (low, size) = (block.low, block.high - block.low)
  (x, y, z) = (vec3(size.x, 0.0, 0.0), vec3(0.0, size.y, 0.0), vec3(0.0, 0.0, size.z))
  sides = [
    (if outward > 0.0 { low + y } else { low }, x, z, y),
    (low, x, y, z * -outward),
    (low + z, x, y, z * outward),
    (low, z, y, x * -outward),
    (low + x, z, y, x * outward),
  ]

  sides.map(((position, along, across, facing)) => {
    (columns, rows) = (points_in(along), points_in(across))
    first = Surface { room, position, normal: facing / facing.length() }
    Face { first, along: along / F32(columns), across: across / F32(rows), columns, rows }
  })
}

fn points_in(side: Vec3<F32>) -> Int {
  (side.length() * 50.0).to_int() else panic("a side is finite")
}

pub fn Walk.next(edit self, count: Size) -> List<Surface> {
  List.filled_by(count, _ => {
    face = @faces[@face]
    position = face.first.position + face.along * F32(@column) + face.across * F32(@row)
    @column += 1
    if @column == face.columns { (@column, @row) = (0, @row + 1) }
    if @row == face.rows { (@row, @face) = (0, (@face + 1) % @faces.size) }
    Surface { ..face.first, position }
  })
}

// Returns points anywhere, which face any way.
pub fn Apartment.scattered(self, count: Size, edit rng: Rng) -> List<Surface> {
  List.filled_by(count, _ => {
    position = vec3(16.0 * rng.float(), 3.0 * rng.float(), 12.0 * rng.float()).to_f32()
    normal = vec3(rng.float() - 0.5, rng.float() - 0.5, rng.float() - 0.5).to_f32()
    Surface { room: @room_at(position), position, normal }
  })
}
