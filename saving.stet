// Saves a volume as bytes, and loads one. Numbers are little-endian.
//
//   "BLV2"
//   for x, y and z   the origin (F32), the spacing (F32) and the number of probes (u16)
//   u32              how many different rows of labels there are
//   for each         its labels along x (u16 each)
//   for each row     which of those it has (u32)
//   for each patch   its nodes along x, y and z (a byte each), its unit (F32), and then its nodes,
//                    each of which is 4 levels (u16) and 24 patterns (i8)
//   u32              the CRC-32 of all that came before
//
// The patches are in order of brick and then of region. Their rooms and boxes aren't saved, but
// worked out from the labels, so no file can give a room a patch that disagrees with them.

import crc { crc32 }
import cursor { Cursor }
import vectors { vec3 }
import ./bricks { Tiling }
import ./grid { Room, max_light }
import ./harmonics { slot_count }
import ./labels { Labels }
import ./lattice { Lattice }
import ./layout { Count, Layout }
import ./patch { Node, Patch }
import ./regions { Region, Shape, regions_in, volume_of }
import ./volume { Volume, are_patches_of }

part proofs/format

// A change to how regions are worked out needs a new version, or older files would be misread.
const magic = "BLV2"
const node_size = 32

// A file has red's x, y, z, 2xy, 2yz, 2zx, (x + y)(x - y) and 1.5zz - 0.5, then green's, and
// blue's.
const saved_slots: [u8; slot_count] = [
  0, 3, 12, 15, 18, 21, 6, 9,
  1, 4, 13, 16, 19, 22, 7, 10,
  2, 5, 14, 17, 20, 23, 8, 11,
]

// `:damaged` means that the checksum is wrong, as when a file is cut short. `:invalid` means that
// it's right, but what it covers isn't a volume.
pub type BadVolume = not_a_volume | damaged | invalid

BadVolume is Shown {
  fn text(self) -> Text {
    match self {
      :not_a_volume => "the data isn't a light volume in this version's format"
      :damaged => "the light volume is damaged or incomplete"
      :invalid => "the light volume's contents are impossible"
    }
  }
}

pub fn encode(volume: Volume) -> List<u8> {
  claim is_file_of(volume, result)

  var out = List<u8>()
  out.reserve_exact(size_of(volume))
  out.extend(magic)
  put_layout(edit out, volume.layout)
  put_labels(edit out, volume.labels)
  put_bricks(edit out, volume)
  out.put_le32(crc32(0, out))
  out
}

fn size_of(volume: Volume) -> Size {
  labels = volume.labels
  header =
    magic.size + 3 * 10 + 4 + 2 * labels.width * labels.kinds.size + 4 * labels.kind_of_row.size
  header + 7 * volume.patches.size + node_size * volume.node_count() + 4
}

fn put_layout(edit out: List<u8>, layout: Layout) {
  claim out == old out + layout_bytes(layout)

  put_axis(edit out, Axis.of(layout, 0))
  put_axis(edit out, Axis.of(layout, 1))
  put_axis(edit out, Axis.of(layout, 2))
}

// The bits of a layout's origin and spacing along one axis, and its count.
data Axis { origin: u32, spacing: u32, count: u16 }

fn Axis.of(layout: Layout, axis: Size) -> Axis {
  require axis < 3

  Axis {
    origin: layout.origin[axis].bits(),
    spacing: layout.spacing[axis].bits(),
    count: u16(layout.counts[axis]),
  }
}

fn put_axis(edit out: List<u8>, axis: Axis) {
  claim out == old out + axis_bytes(axis)

  out.put_le32(axis.origin)
  out.put_le32(axis.spacing)
  out.put_le16(axis.count)
}

fn put_labels(edit out: List<u8>, labels: Labels) {
  claim out == old out + labels_bytes(labels) and labels.kinds.size <= u32.max_value()

  out.put_le32(u32(labels.kinds.size))
  spec before_kinds = out
  for i, kind in labels.kinds {
    invariant out == before_kinds + labels.kinds[..i].flat_map(kind_bytes)

    put_kind(edit out, kind)
  }

  put_numbers(edit out, labels.kind_of_row)
}

fn put_kind(edit out: List<u8>, kind: [Room]) {
  claim out == old out + kind_bytes(kind)

  for room in kind { out.put_le16(room) }
}

fn put_numbers(edit out: List<u8>, numbers: [u32]) {
  claim out == old out + numbers_bytes(numbers)

  for number in numbers { out.put_le32(number) }
}

fn put_bricks(edit out: List<u8>, volume: Volume) {
  claim out == old out + volume.bricks.flat_map(brick_bytes)

  for brick in 0..Tiling.of(volume.layout).brick_count() {
    put_brick(edit out, volume.patches_in(brick))
  }
}

fn put_brick(edit out: List<u8>, patches: [Patch]) {
  claim out == old out + brick_bytes(patches)

  for patch in patches { put_patch(edit out, patch) }
}

simd fn put_patch(edit out: List<u8>, patch: Patch) {
  claim out == old out + patch_bytes(patch)

  [x, y, z] = patch.lattice.shape
  out.extend([u8(x), u8(y), u8(z)])
  out.put_le32(patch.unit.bits())
  spec before_nodes = out
  for i, node in patch.nodes {
    invariant out == before_nodes + patch.nodes[..i].flat_map(node_bytes)

    out.extend(packed(node))
  }
}

inline fn packed(node: Node) -> [u8; node_size] {
  var bytes = [u8(0); node_size]
  for k in 0..4 { bytes.store_le16(2 * k, node.levels[k]) }
  for k in 0..slot_count { bytes[8 + k] = u8.wrap(node.patterns[saved_slots[k]]) }
  bytes
}

pub fn decode(bytes: [u8]) -> Volume fails BadVolume {
  claim never panics
  claim terminates
  claim if not bytes.starts_with("BLV2") { fails :not_a_volume }
  claim if succeeds { is_sealed(bytes) }
  claim every saved: Volume {
    if is_file_of(saved, bytes) { succeeds and result.is_same_as(saved) }
  }

  if not bytes.starts_with(magic) { fail :not_a_volume }
  end = bytes.size - 4
  if end < magic.size or crc32(0, bytes[..end]) != bytes.load_le32(end) { fail :damaged }

  var input = cursor.new(bytes[magic.size..end])

  volume = read_volume(edit input) catch _ { fail :invalid }
  if not input.is_at_end() { fail :invalid }
  volume
}

// No list is made until its bytes have been read, so a short file can't ask for much memory.
fn read_volume(edit input: Cursor) -> Volume {
  claim every saved: Volume {
    if (old input.rest).starts_with(volume_bytes(saved))
        and saved.labels.kinds.size <= u32.max_value() {
      succeeds and result.is_same_as(saved) and old input.rest == volume_bytes(saved) + input.rest
    }
  } by {
    unfold volume_bytes(saved)
  }

  layout = read_layout(edit input)
  labels = read_labels(edit input, layout)
  bricks = read_bricks(edit input, layout, labels)
  Volume.of(layout, labels, bricks)
}

fn read_layout(edit input: Cursor) -> Layout {
  claim every layout: Layout {
    if (old input.rest).starts_with(layout_bytes(layout)) {
      succeeds and identical(result, layout) and old input.rest == layout_bytes(layout) + input.rest
    }
  }

  x = read_axis(edit input)
  y = read_axis(edit input)
  z = read_axis(edit input)
  Layout.new(
    vec3(F32.from_bits(x.origin), F32.from_bits(y.origin), F32.from_bits(z.origin)),
    vec3(F32.from_bits(x.spacing), F32.from_bits(y.spacing), F32.from_bits(z.spacing)),
    [x.count, y.count, z.count],
  )
}

fn read_axis(edit input: Cursor) -> Axis {
  claim every axis: Axis {
    if (old input.rest).starts_with(axis_bytes(axis)) {
      succeeds and result == axis and old input.rest == axis_bytes(axis) + input.rest
    }
  }

  Axis { origin: read_u32(edit input), spacing: read_u32(edit input), count: input.le16() }
}

inline fn read_u32(edit input: Cursor) -> u32 {
  claim every n: u32 {
    if (old input.rest).starts_with(four_bytes(n)) {
      succeeds and result == n and old input.rest == four_bytes(n) + input.rest
    }
  }

  input.le32()
}

fn read_labels(edit input: Cursor, layout: Layout) -> Labels {
  claim if succeeds { result.fit(layout) }
  claim every labels: Labels {
    if (old input.rest).starts_with(labels_bytes(labels))
        and labels.fit(layout)
        and labels.kinds.size <= u32.max_value() {
      succeeds and result == labels and old input.rest == labels_bytes(labels) + input.rest
    }
  }

  [width, height, depth] = layout.counts
  count = read_u32(edit input)
  kinds = read_kinds(edit input, count, width)
  kind_of_row = read_numbers(edit input, u32(height * depth))
  Labels.from_parts(width, kinds, kind_of_row) else fail BadVolume.invalid
}

fn read_kinds(edit input: Cursor, count: u32, width: Count) -> List<List<Room>> {
  claim every kinds: List<List<Room>> {
    if (old input.rest).starts_with(kinds.flat_map(kind_bytes)) and are_rows(kinds, count, width) {
      succeeds and result == kinds and old input.rest == kinds.flat_map(kind_bytes) + input.rest
    }
  }

  var found = List<List<Room>>()
  for i in 0..Int(count) {
    invariant every kinds: List<List<Room>> {
      if (old input.rest).starts_with(kinds.flat_map(kind_bytes))
          and are_rows(kinds, count, width) {
        found == kinds[..i] and old input.rest == kinds[..i].flat_map(kind_bytes) + input.rest
      }
    }

    found.push(read_kind(edit input, width))
  }

  found
}

fn read_kind(edit input: Cursor, width: Count) -> List<Room> {
  claim every kind: List<Room> {
    if (old input.rest).starts_with(kind_bytes(kind)) and kind.size == width {
      succeeds and result == kind and old input.rest == kind_bytes(kind) + input.rest
    }
  }

  row = input.bytes(2 * width)
  List.filled_by(width, i => row.load_le16(2 * i))
}

fn read_numbers(edit input: Cursor, count: u32) -> List<u32> {
  claim if succeeds { result.size == count }
  claim every numbers: List<u32> {
    if (old input.rest).starts_with(numbers_bytes(numbers)) and numbers.size == count {
      succeeds and result == numbers and old input.rest == numbers_bytes(numbers) + input.rest
    }
  }

  bytes = input.bytes(4 * Int(count))
  List.filled_by(count, row => bytes.load_le32(4 * row))
}

fn read_bricks(edit input: Cursor, layout: Layout, labels: Labels) -> List<List<Patch>> {
  proved require labels.fit(layout)
  claim if succeeds { are_bricks_of(layout, labels, result) }
  claim every bricks: List<List<Patch>> {
    if (old input.rest).starts_with(bricks.flat_map(brick_bytes))
        and are_bricks_of(layout, labels, bricks) {
      succeeds
        and identical(result, bricks)
        and old input.rest == bricks.flat_map(brick_bytes) + input.rest
    }
  }

  var found = List<List<Patch>>()
  for brick in 0..Tiling.of(layout).brick_count() {
    invariant found.size == brick
    invariant every i, patches in found { are_patches_of(layout, labels, i, patches) }
    invariant every bricks: List<List<Patch>> {
      if (old input.rest).starts_with(bricks.flat_map(brick_bytes))
          and are_bricks_of(layout, labels, bricks) {
        identical(found, bricks[..brick])
          and old input.rest == bricks[..brick].flat_map(brick_bytes) + input.rest
      }
    }

    found.push(read_brick(edit input, layout, labels, brick))
  }

  found
}

fn read_brick(edit input: Cursor, layout: Layout, labels: Labels, brick: Size) -> List<Patch> {
  proved require labels.fit(layout), brick < Tiling.of(layout).brick_count()
  claim if succeeds { are_patches_of(layout, labels, brick, result) }
  claim every patches: List<Patch> {
    if (old input.rest).starts_with(brick_bytes(patches))
        and are_patches_of(layout, labels, brick, patches) {
      succeeds
        and identical(result, patches)
        and old input.rest == brick_bytes(patches) + input.rest
    }
  }

  read_patches(edit input, regions_in(layout, labels, brick))
}

fn read_patches(edit input: Cursor, regions: [Region]) -> List<Patch> {
  claim if succeeds { are_for(result, regions) }
  claim every patches: List<Patch> {
    if (old input.rest).starts_with(patches.flat_map(patch_bytes)) and are_for(patches, regions) {
      succeeds
        and identical(result, patches)
        and old input.rest == patches.flat_map(patch_bytes) + input.rest
    }
  }

  var found = List<Patch>()
  found.reserve_exact(regions.size)
  for n, region in regions {
    invariant found.size == n and every i, patch in found { patch.is_for(regions[i]) }
    invariant every patches: List<Patch> {
      if (old input.rest).starts_with(patches.flat_map(patch_bytes)) and are_for(patches, regions) {
        identical(found, patches[..n])
          and old input.rest == patches[..n].flat_map(patch_bytes) + input.rest
      }
    }

    found.push(read_patch(edit input, region))
  }

  found
}

fn read_patch(edit input: Cursor, region: Region) -> Patch {
  claim if succeeds { result.is_for(region) }
  claim every patch: Patch {
    if (old input.rest).starts_with(patch_bytes(patch)) and patch.is_for(region) {
      succeeds and identical(result, patch) and old input.rest == patch_bytes(patch) + input.rest
    }
  }

  shape = read_shape(edit input, region)
  unit = F32.from_bits(read_u32(edit input))
  if not (0.0 < unit <= max_light) { fail BadVolume.invalid }
  nodes = read_nodes(edit input, u32(volume_of(shape)))
  Patch { room: region.room, unit, lattice: Lattice.new(region, shape), nodes }
}

fn read_shape(edit input: Cursor, region: Region) -> Shape {
  claim if succeeds { region.has_room_for(result) }
  claim every shape: Shape {
    if (old input.rest).starts_with(shape_bytes(shape)) and region.has_room_for(shape) {
      succeeds and result == shape and old input.rest == shape_bytes(shape) + input.rest
    }
  }

  sides = input.bytes(3)
  for axis in 0..3 {
    if not (1 <= sides[axis] <= region.shape[axis]) { fail BadVolume.invalid }
  }

  [sides[0], sides[1], sides[2]]
}

fn read_nodes(edit input: Cursor, count: u32) -> List<Node> {
  claim if succeeds { result.size == count }
  claim every nodes: List<Node> {
    if (old input.rest).starts_with(nodes_bytes(nodes)) and nodes.size == count {
      succeeds and result == nodes and old input.rest == nodes_bytes(nodes) + input.rest
    }
  }

  bytes = input.bytes(node_size * Int(count))
  List.filled_by(count, n => read_node(bytes[n * node_size..n * node_size + node_size]))
}

fn read_node(bytes: [u8]) -> Node {
  require bytes.size == node_size

  var node = Node {}
  for k, edit level in node.levels { level = bytes.load_le16(2 * k) }
  for k in 0..slot_count { node.patterns[saved_slots[k]] = i8.wrap(bytes[8 + k]) }
  node
}
