// Saves a volume as bytes, and loads one. Numbers are little-endian.
//
//   "BLV2"
//   for x, y and z   the origin (F32), the spacing (F32) and the number of probes (u16)
//   u32              how many different rows of labels there are
//   for each         its labels along x (u16 each)
//   for each row     which of those it has (u32)
//   for each patch   its nodes along x, y and z (a byte each), its unit (F32), and then its nodes,
//                    each of which is 4 levels (u16) and 24 patterns (i8)
//   u32              the CRC-32 of all that came before
//
// The patches are in order of brick and then of region. Their rooms and boxes aren't saved, but
// worked out from the labels, so no file can give a room a patch that disagrees with them.

import crc { crc32 }
import cursor { Cursor }
import vectors { vec3 }
import ./bricks { Region, Shape, Tiling, regions_in, volume_of }
import ./grid { Room, max_light }
import ./harmonics { slot_count }
import ./labels { Labels }
import ./lattice { Lattice }
import ./layout { Layout }
import ./patch { Node, Patch }
import ./volume { Volume, are_patches_of }

// A change to how regions are worked out needs a new version, or older files would be misread.
const magic = "BLV2"
const node_size = 32

// A file has red's x, y, z, 2xy, 2yz, 2zx, (x + y)(x - y) and 1.5zz - 0.5, then green's, and
// blue's.
const saved_slots: [u8; slot_count] = [
  0, 3, 12, 15, 18, 21, 6, 9,
  1, 4, 13, 16, 19, 22, 7, 10,
  2, 5, 14, 17, 20, 23, 8, 11,
]

// `:damaged` means that the checksum is wrong, as when a file is cut short. `:invalid` means that
// it's right, but what it covers isn't a volume.
pub type BadVolume = not_a_volume | damaged | invalid

BadVolume is Shown {
  fn text(self) -> Text {
    match self {
      :not_a_volume => "the data isn't a light volume in this version's format"
      :damaged => "the light volume is damaged or incomplete"
      :invalid => "the light volume's contents are impossible"
    }
  }
}

pub fn encode(volume: Volume) -> List<u8> {
  var out = List<u8>()
  out.reserve_exact(size_of(volume))
  out.extend(magic)
  for axis in 0..3 {
    out.put_le32(volume.layout.origin[axis].bits())
    out.put_le32(volume.layout.spacing[axis].bits())
    out.put_le16(u16(volume.layout.counts[axis]))
  }

  out.put_le32(u32(volume.labels.kinds.size))
  for kind in volume.labels.kinds {
    for room in kind { out.put_le16(room) }
  }

  for number in volume.labels.kind_of_row { out.put_le32(number) }
  for patch in volume.patches { put_patch(edit out, patch) }

  out.put_le32(crc32(0, out))
  out
}

fn size_of(volume: Volume) -> Size {
  labels = volume.labels
  header =
    magic.size + 3 * 10 + 4 + 2 * labels.width * labels.kinds.size + 4 * labels.kind_of_row.size
  header + 7 * volume.patches.size + node_size * volume.node_count() + 4
}

simd fn put_patch(edit out: List<u8>, patch: Patch) {
  for side in patch.lattice.shape { out.push(u8(side)) }
  out.put_le32(patch.unit.bits())
  for node in patch.nodes {
    var bytes = [u8(0); node_size]
    for k in 0..4 { bytes.store_le16(2 * k, node.levels[k]) }
    for k in 0..slot_count { bytes[8 + k] = u8.wrap(node.patterns[saved_slots[k]]) }
    out.extend(bytes)
  }
}

pub fn decode(bytes: [u8]) -> Volume fails BadVolume {
  claim never panics
  claim terminates

  if not bytes.starts_with(magic) { fail :not_a_volume }
  end = bytes.size - 4
  if end < magic.size or crc32(0, bytes[..end]) != bytes.load_le32(end) { fail :damaged }

  var input = cursor.new(bytes[magic.size..end])
  volume = read_volume(edit input) catch _ { fail :invalid }
  if not input.is_at_end() { fail :invalid }
  volume
}

// No list is made until its bytes have been read, so a short file can't ask for much memory.
fn read_volume(edit input: Cursor) -> Volume {
  layout = read_layout(edit input)
  labels = read_labels(edit input, layout)
  var bricks = List<List<Patch>>()
  for brick in 0..Tiling.of(layout).brick_count() {
    invariant bricks.size == brick
    invariant every i, patches in bricks { are_patches_of(layout, labels, i, patches) }

    bricks.push(read_brick(edit input, layout, labels, brick))
  }

  Volume.of(layout, labels, bricks)
}

fn read_brick(edit input: Cursor, layout: Layout, labels: Labels, brick: Size) -> List<Patch> {
  proved require labels.fit(layout), brick < Tiling.of(layout).brick_count()
  claim if succeeds { are_patches_of(layout, labels, brick, result) }

  regions = regions_in(layout, labels, brick)
  var patches = List<Patch>()
  patches.reserve_exact(regions.size)
  for n, region in regions {
    invariant patches.size == n and every i, patch in patches { patch.is_for(regions[i]) }

    patches.push(read_patch(edit input, region))
  }

  patches
}

fn read_layout(edit input: Cursor) -> Layout {
  var origin = [F32(0); 3], spacing = [F32(0); 3], counts = [0; 3]
  for axis in 0..3 {
    origin[axis] = F32.from_bits(input.le32())
    spacing[axis] = F32.from_bits(input.le32())
    counts[axis] = input.le16()
  }

  Layout.new(
    vec3(origin[0], origin[1], origin[2]),
    vec3(spacing[0], spacing[1], spacing[2]),
    counts,
  )
}

fn read_labels(edit input: Cursor, layout: Layout) -> Labels {
  claim if succeeds { result.fit(layout) }

  [width, height, depth] = layout.counts
  var kinds = List<List<Room>>()
  for _ in 0..input.le32() {
    row = input.bytes(2 * width)
    kinds.push(List.filled_by(width, i => row.load_le16(2 * i)))
  }

  numbers = input.bytes(4 * height * depth)
  kind_of_row = List.filled_by(height * depth, row => numbers.load_le32(4 * row))
  Labels.from_parts(width, kinds, kind_of_row) else fail BadVolume.invalid
}

fn read_patch(edit input: Cursor, region: Region) -> Patch {
  claim if succeeds { result.is_for(region) }

  var shape: Shape = [1; 3]
  for axis in 0..3 {
    side = input.u8()
    if not (1 <= side <= region.shape[axis]) { fail BadVolume.invalid }
    shape[axis] = side
  }

  unit = F32.from_bits(input.le32())
  if not (0.0 < unit <= max_light) { fail BadVolume.invalid }
  bytes = input.bytes(node_size * volume_of(shape))
  nodes = List.filled_by(volume_of(shape), n => read_node(bytes[n * node_size..][..node_size]))
  Patch { room: region.room, unit, lattice: Lattice.new(region, shape), nodes }
}

fn read_node(bytes: [u8]) -> Node {
  require bytes.size == node_size

  var node = Node {}
  for k, edit level in node.levels { level = bytes.load_le16(2 * k) }
  for k in 0..slot_count { node.patterns[saved_slots[k]] = i8.wrap(bytes[8 + k]) }
  node
}
