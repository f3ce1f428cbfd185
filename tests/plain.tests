// A plain version of the package, with nothing done for speed. The package has to give the same
// bytes and the same light, bit for bit, so each sum here is in the order that the package keeps.
// It shares no code with the package, and trusts its input.

import baked_light { Limit, Ray, Rgb, Room }
import crc { crc32 }
import cursor
import vectors { Vec3, vec3 }
import ./scenes { Recipe }

pub data Model {
  origin: [F32; 3],
  spacing: [F32; 3],
  counts: [Int; 3],
  rays: List<Ray> = [],
  rooms: List<Room> = [],
  samples: List<List<Rgb>> = [],
}

pub fn model_of(recipe: Recipe) -> Model {
  (scene, spacing) = (recipe.scene(), scenes.spacing)
  first = scene.layout.position(0)
  span = (scene.layout.position(scene.rooms.size - 1) - first).over(spacing)
  counts = [span.x, span.y, span.z].map(n => n.round().to_int_clamped() + 1)
  Model {
    origin: [first.x, first.y, first.z],
    spacing: [spacing.x, spacing.y, spacing.z],
    counts: [counts[0], counts[1], counts[2]],
    rays: scene.rays,
    rooms: scene.rooms,
    samples: scene.samples,
  }
}

type Place = [Int; 3]
type Point = [F32; 3]

// For each color, the eight patterns and then the average.
type Light = [[F32; 9]; 3]
type Readings = [[F32; 26]; 3]

data Region { room: Room, low: Place, shape: Place }
data Node { levels: [u16; 4], patterns: [[i8; 8]; 3] }
data Patch { region: Region, shape: Place, unit: F32, nodes: List<Node> }

fn places(low: Place, shape: Place) -> List<Place> {
  List.filled_by(shape[0] * shape[1] * shape[2], n => {
    [low[0] + n % shape[0], low[1] + n / shape[0] % shape[1], low[2] + n / shape[0] / shape[1]]
  })
}

fn three<T: Plain>(f: fn(Int) -> T) -> [T; 3] { [f(0), f(1), f(2)] }

fn limited(value: F32, high: F32) -> F32 {
  if value > 0.0 { min(value, high) } else { 0.0 }
}

fn Model.probe(self, at: Place) -> Int { at[0] + @counts[0] * (at[1] + @counts[1] * at[2]) }

fn Model.coordinates(self, position: Point) -> Point {
  three(k => limited((position[k] - @origin[k]) * (1.0 / @spacing[k]), F32(@counts[k] - 1)))
}

fn Model.bricks(self) -> Place { three(k => max(@counts[k] - 2, 0) / 8 + 1) }

// Returns the places in a box, or one step outside it.
fn Model.around(self, low: Place, high: Place) -> List<Place> {
  first = three(k => max(low[k] - 1, 0))
  places(first, three(k => min(high[k] + 1, @counts[k] - 1) - first[k] + 1))
}

fn Model.regions(self, brick: Place) -> List<Region> {
  first = three(k => 8 * brick[k])
  last = three(k => min(first[k] + 8, @counts[k] - 1))
  var regions = List<Region>()
  for room, own in @around(first, last).group_by(at => @rooms[@probe(at)]) {
    var low = own[0], high = own[0]
    for at in own {
      (low, high) = (three(k => min(low[k], at[k])), three(k => max(high[k], at[k])))
    }

    margin = Int(own.size < places(low, three(k => high[k] - low[k] + 1)).size)
    start = three(k => (low[k] - margin).clamp(first[k], last[k]))
    shape = three(k => (high[k] + margin).clamp(first[k], last[k]) - start[k] + 1)
    regions.push(Region { room, low: start, shape })
  }

  regions
}

const steps: List<Vec3<F32>> = places([-1; 3], [3; 3])
  .filter(at => at != [0; 3])
  .map(at => vec3(F32(at[0]), F32(at[1]), F32(at[2])))

const directions: List<Vec3<F32>> = steps.map(step => step / step.length())
const test_patterns: List<[F32; 8]> = directions.map(direction => patterns_toward(direction))

fn patterns_toward(normal: Vec3<F32>) -> [F32; 8] {
  squared = normal.x * normal.x + normal.y * normal.y + normal.z * normal.z
  if not (F32.smallest_normal() <= squared <= F32.max_value()) { return [0.0; 8] }
  Vec3 { x, y, z } = normal * (1.0 / squared.sqrt())
  [x, y, z, 2.0 * x * y, 2.0 * y * z, 2.0 * z * x, (x + y) * (x - y), 1.5 * z * z - 0.5]
}

fn sum_in_blocks(count: Size, term: fn(Int) -> F32) -> F32 {
  var total = 0.0
  for start in 0..count by 128 {
    var sum = F32(0)
    for i in start..min(start + 128, count) { sum += term(i) }
    total += F64(sum)
  }

  F32(total)
}

fn Model.readings(self) -> List<Readings> {
  var found = List<Readings>.filled(@rooms.size, [[0.0; 26]; 3])
  for facing, normal in directions {
    cosines = @rays.map(ray => {
      direction = ray.direction.to_f64()
      max(direction.dot(normal.to_f64()), 0.0) / direction.length() * F64(ray.weight)
    })

    var total = 0.0
    for cosine in cosines { total += cosine }
    parts = cosines.map(cosine => F32(cosine / total))
    for probe, edit readings in found {
      samples = @samples[probe]
      readings[0][facing] = sum_in_blocks(parts.size, i => samples[i].r * parts[i])
      readings[1][facing] = sum_in_blocks(parts.size, i => samples[i].g * parts[i])
      readings[2][facing] = sum_in_blocks(parts.size, i => samples[i].b * parts[i])
    }
  }

  found
}

const shares: List<[F32; 9]> = steps.map(step => {
  axes = step.length_squared()
  weight: F32 = if axes == 1.0 {
    1.0 / 21.0
  } else if axes == 2.0 {
    4.0 / 105.0
  } else {
    9.0 / 280.0
  }

  var share = [weight; 9]
  for k, pattern in patterns_toward(step) {
    mean_square: F32 = if k < 3 { 1.0 / 3.0 } else if k < 7 { 4.0 / 15.0 } else { 1.0 / 5.0 }
    share[k] = pattern * (weight / mean_square)
  }

  share
})

fn fit(readings: Readings) -> Light {
  var light: Light = [[0.0; 9]; 3]
  for facing, share in shares {
    for color in 0..3 {
      for k in 0..9 { light[color][k] += share[k] * readings[color][facing] }
    }
  }

  light
}

// Returns the eight nodes around a point, with their weights.
fn corners(region: Region, shape: Place, at: Point) -> [(Int, F32); 8] {
  var found = [(0, F32(1)); 8], stride = 1
  for axis in 0..3 {
    spans = shape[axis] - 1
    scale: F32 = if spans == 0 { 0.0 } else { F32(spans) / F32(region.shape[axis] - 1) }
    along = limited((at[axis] - F32(region.low[axis])) * scale, F32(spans))
    cell = along.to_int_clamped(0, max(spans - 1, 0))
    fraction = along - F32(cell)
    for corner in 0..8 {
      far = (corner >> axis) & 1
      found[corner].0 += min(cell + far, spans) * stride
      found[corner].1 *= if far == 1 { fraction } else { 1.0 - fraction }
    }

    stride *= shape[axis]
  }

  found
}

fn strongest(light: Light) -> F32 {
  var found = F32(0)
  for color in light {
    for pattern in color[..8] { found = max(found, pattern.abs()) }
  }

  found
}

fn rounded(region: Region, shape: Place, lights: [Light]) -> Patch {
  var peak = F32(0)
  for light in lights {
    peak = max(max(peak, strongest(light)), max(light[0][8], max(light[1][8], light[2][8])))
  }

  unit = max(peak / 65_535.0, F32.smallest_normal())
  nodes = lights.map(light => {
    top = (strongest(light) / unit).ceil().to_int_clamped(0, 65_535)
    scale = 127.0 / F32(max(top, 1))
    var node = Node { levels: [u16(top); 4], patterns: [[0; 8]; 3] }
    for color in 0..3 {
      node.levels[color] = u16((light[color][8] / unit).round().to_int_clamped(0, 65_535))
      for k in 0..8 {
        node.patterns[color][k] =
          i8((light[color][k] / unit * scale).round().to_int_clamped(-127, 127))
      }
    }

    node
  })

  Patch { region, shape, unit, nodes }
}

fn Patch.blend(self, at: Point) -> Light {
  var light: Light = [[0.0; 9]; 3]
  for (number, weight) in corners(@region, @shape, at) {
    node = @nodes[number]
    for color in 0..3 {
      light[color][8] += weight * F32(node.levels[color])
      for k in 0..8 {
        light[color][k] += weight * F32(node.levels[3]) * F32(node.patterns[color][k])
      }
    }
  }

  for edit color in light {
    for k in 0..8 { color[k] = color[k] * (1.0 / 127.0) * @unit }
    color[8] *= @unit
  }

  light
}

fn seen(color: [F32; 9], toward: [F32; 8]) -> F32 {
  var halves = [F32(0); 4]
  for k in 0..4 {
    halves[k] = color[k] * toward[k] + color[k + 4] * toward[k + 4]
  }

  limited(color[8] + ((halves[0] + halves[2]) + (halves[1] + halves[3])), F32.infinity())
}

fn allows(limit: Limit, light: Light, readings: Readings) -> Bool {
  for facing, toward in test_patterns {
    for color in 0..3 {
      original = readings[color][facing]
      error = (seen(light[color], toward) - original).abs()
      if not (error <= limit.absolute + limit.relative * original) { return false }
    }
  }

  true
}

fn thinned(region: Region, shape: Place, exact: [Light]) -> List<Light> {
  places([0; 3], shape).map(nth => {
    at = three(k => {
      span = F32(region.shape[k] - 1)
      offset = if shape[k] == 1 { span / 2.0 } else { span * F32(nth[k]) / F32(shape[k] - 1) }
      F32(region.low[k]) + offset
    })

    var light: Light = [[0.0; 9]; 3]
    for (number, weight) in corners(region, region.shape, at) {
      for color in 0..3 {
        for k in 0..9 { light[color][k] += weight * exact[number][color][k] }
      }
    }

    light
  })
}

fn apart(a: Place, b: Place) -> Place { three(k => (a[k] - b[k]).abs()) }

fn Model.squared_distance(self, a: Place, b: Place) -> F64 {
  [0, 1, 2].sum(k => (F64(a[k] - b[k]) * F64(@spacing[k])).powi(2))
}

// Returns the nearest of the room's probes that are within a step of a place.
fn Model.source_at(self, room: Room, at: Place) -> Place? {
  if @rooms[@probe(at)] == room { return at }
  neighbors = @around(at, at).filter(other => @rooms[@probe(other)] == room)
  neighbors.min_by(other => @squared_distance(other, at))
}

fn is_in_box(at: Place, low: Place, shape: Place) -> Bool {
  [0, 1, 2].all(k => low[k] <= at[k] < low[k] + shape[k])
}

fn Model.bake_region(
  self,
  readings: [Readings],
  brick: Place,
  region: Region,
  limit: Limit,
) -> Patch {
  around = @around(region.low, three(k => region.low[k] + region.shape[k] - 1))
  members = around.filter(at => @rooms[@probe(at)] == region.room)
  pairs = around.filter(at => is_in_box(at, three(k => 8 * brick[k]), [9; 3])).map(at => {
    if @source_at(region.room, at) is some(source) { return (at, source) }
    nearest = members.find_min_by(member => apart(member, at).sum(n => n * n))
    (at, members[nearest else panic("a region has a probe")])
  })

  exact = pairs
    .filter(((at, _)) => is_in_box(at, region.low, region.shape))
    .map(((_, source)) => fit(readings[@probe(source)]))
  checked = pairs.filter(((at, source)) => {
    apart(at, source).all(n => n <= if is_in_box(at, region.low, region.shape) { 2 } else { 1 })
  })

  shapes = places([1; 3], region.shape).filter(shape => {
    shape != region.shape
      and [0, 1, 2].all(k => shape[k] is 1 | 2 | 3 | 5 or shape[k] == region.shape[k])
  })

  for shape in shapes.sorted_by(shape => shape[0] * shape[1] * shape[2]) {
    patch = rounded(region, shape, thinned(region, shape, exact))
    is_allowed = checked.all(((at, source)) => {
      point = @coordinates(three(k => @origin[k] + F32(at[k]) * @spacing[k]))
      allows(limit, patch.blend(point), readings[@probe(source)])
    })

    if is_allowed { return patch }
  }

  rounded(region, region.shape, exact)
}

// Bakes a model, and returns its file.
pub fn Model.file(self, limit: Limit) -> List<u8> {
  var out = copy "BLV2".bytes, kinds = List<List<Room>>()
  for axis in 0..3 {
    out.put_le32(@origin[axis].bits())
    out.put_le32(@spacing[axis].bits())
    out.put_le16(u16(@counts[axis]))
  }

  for row in @rooms.chunks(@counts[0]) { kinds.push_unique(copy row) }
  out.put_le32(u32(kinds.size))
  for room in kinds.flatten() { out.put_le16(room) }
  for row in @rooms.chunks(@counts[0]) {
    out.put_le32(u32(kinds.find_where(kind => kind == row) else panic("each row was kept")))
  }

  readings = @readings()
  patches = places([0; 3], @bricks()).flat_map(brick => {
    @regions(brick).map(region => @bake_region(readings, brick, region, limit))
  })

  for patch in patches {
    for side in patch.shape { out.push(u8(side)) }
    out.put_le32(patch.unit.bits())
    for node in patch.nodes {
      for level in node.levels { out.put_le16(level) }
      for color in node.patterns { out.extend(color.map(pattern => u8.wrap(pattern))) }
    }
  }

  out.put_le32(crc32(0, out))
  out
}

pub type PlainVolume { model: Model, bricks: List<List<Patch>> }

// Takes a file of this model, which may have any shapes and nodes.
pub fn Model.load(self, file: [u8]) -> PlainVolume {
  kinds = Int(file.load_le32(34))
  var input = cursor.new(file[38 + 2 * kinds * @counts[0] + 4 * @counts[1] * @counts[2]..])
  bricks = places([0; 3], @bricks()).map(brick => {
    @regions(brick).map(region => {
      shape: Place = [input.u8(), input.u8(), input.u8()]
      unit = F32.from_bits(input.le32())
      nodes = places([0; 3], shape).map(_ => {
        var node = Node { levels: [0; 4], patterns: [[0; 8]; 3] }
        for edit level in node.levels { level = input.le16() }
        for k in 0..24 { node.patterns[k / 8][k % 8] = i8.wrap(input.u8()) }
        node
      })

      Patch { region, shape, unit, nodes }
    })
  })

  PlainVolume { model: self, bricks }
}

pub fn PlainVolume.room_at(self, position: Vec3<F32>) -> Room {
  nearest = three(k => {
    at = (F64(position.component(k)) - F64(@model.origin[k])) / F64(@model.spacing[k])
    (at + 0.5).to_int_clamped(0, @model.counts[k] - 1)
  })

  @model.rooms[@model.probe(nearest)]
}

pub fn PlainVolume.light_in(self, room: Room, position: Vec3<F32>, normal: Vec3<F32>) -> Rgb? {
  at = @model.coordinates([position.x, position.y, position.z])
  counts = @model.bricks()
  [x, y, z] = three(k => min(at[k].to_int_clamped() / 8, counts[k] - 1))
  patches = @bricks[x + counts[0] * (y + counts[1] * z)]
  light = (try patches.first_where(patch => patch.region.room == room)).blend(at)
  shaded(light, patterns_toward(normal))
}

fn shaded(light: Light, toward: [F32; 8]) -> Rgb {
  Rgb { r: seen(light[0], toward), g: seen(light[1], toward), b: seen(light[2], toward) }
}

// A brick's light at one grid point along the test directions, and the probe that it should match.
pub data Sighting { probe: Size, lights: List<Rgb>, is_coarse: Bool }

// Goes through each brick's grid points, at or one step past each room.
pub fn PlainVolume.sightings(self) -> List<Sighting> {
  var found = List<Sighting>()
  for n, brick in places([0; 3], @model.bricks()) {
    low = three(k => 8 * brick[k])
    for at in places(low, three(k => min(9, @model.counts[k] - low[k]))) {
      point = @model.coordinates(three(k => @model.origin[k] + F32(at[k]) * @model.spacing[k]))
      for patch in @bricks[n] {
        source = @model.source_at(patch.region.room, at) else continue
        light = patch.blend(point)
        found.push(Sighting {
          probe: @model.probe(source),
          lights: test_patterns.map(toward => shaded(light, toward)),
          is_coarse: patch.shape != patch.region.shape,
        })
      }
    }
  }

  found
}

pub fn PlainVolume.stepped_light_in(
  self,
  room: Room,
  position: Vec3<F32>,
  normal: Vec3<F32>,
) -> Rgb? {
  Model { origin, spacing, counts, .. } = @model
  var moved = position
  if patterns_toward(normal) != [0.0; 8] {
    moved += (normal / normal.length()).times(vec3(spacing[0], spacing[1], spacing[2]))
  }

  is_beside = places([0; 3], counts).any(at => {
    @model.rooms[@model.probe(at)] == room and [0, 1, 2].all(k => {
      (here, last) = (moved.component(k), origin[k] + F32(counts[k] - 1) * spacing[k])
      inside = if here.is_nan() { origin[k] } else { here.clamp(origin[k], last) }
      probe = origin[k] + F32(at[k]) * spacing[k]
      (F64(inside) - F64(probe)).abs() / F64(spacing[k]) <= 1.255
    })
  })

  @light_in(room, if is_beside { moved } else { position }, normal)
}
