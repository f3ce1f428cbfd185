// The bytes of each part of a file. A writer claims to add them, and a reader claims that if they
// come next, it returns what was written and moves past them.

part of saving

spec fn two_bytes(n: u16) -> List<u8> { [u8.wrap(n), u8.wrap(n >> 8)] }

spec fn four_bytes(n: u32) -> List<u8> {
  opaque

  claim result.size == 4 and result.load_le32(0) == n

  [u8.wrap(n), u8.wrap(n >> 8), u8.wrap(n >> 16), u8.wrap(n >> 24)]
}

spec fn axis_bytes(axis: Axis) -> List<u8> {
  opaque
  four_bytes(axis.origin) + four_bytes(axis.spacing) + two_bytes(axis.count)
}

spec fn layout_bytes(layout: Layout) -> List<u8> {
  opaque
  axis_bytes(Axis.of(layout, 0)) + axis_bytes(Axis.of(layout, 1)) + axis_bytes(Axis.of(layout, 2))
}

spec fn kind_bytes(kind: [Room]) -> List<u8> {
  opaque

  claim result.size == 2 * kind.size by { adds_up_sizes(kind, two_bytes, 2) }
  claim every i, room in kind { result[2 * i..2 * i + 2] == two_bytes(room) } by {
    are_evenly_spaced(kind, two_bytes, 2, i)
  }

  kind.flat_map(two_bytes)
}

spec fn numbers_bytes(numbers: [u32]) -> List<u8> {
  opaque

  claim result.size == 4 * numbers.size by { adds_up_sizes(numbers, four_bytes, 4) }
  claim every i, number in numbers { result[4 * i..4 * i + 4] == four_bytes(number) } by {
    are_evenly_spaced(numbers, four_bytes, 4, i)
  }

  numbers.flat_map(four_bytes)
}

proof fn adds_up_sizes<T: Exact>(items: [T], bytes_of: fn(T) -> List<u8>, size: Int) {
  require every item in items { bytes_of(item).size == size }
  claim items.flat_map(bytes_of).size == size * items.size
}

proof fn are_evenly_spaced<T: Exact>(items: [T], bytes_of: fn(T) -> List<u8>, size: Int, i: Int) {
  require 0 <= i < items.size, every item in items { bytes_of(item).size == size }
  claim size * i + size <= items.flat_map(bytes_of).size
  claim items.flat_map(bytes_of)[size * i..size * i + size] == bytes_of(items[i])

  adds_up_sizes(items[..i], bytes_of, size)
  prove items.flat_map(bytes_of)
    == items[..i].flat_map(bytes_of) + bytes_of(items[i]) + items[i + 1..].flat_map(bytes_of)
}

spec fn labels_bytes(labels: Labels) -> List<u8> {
  opaque
  four_bytes(u32.wrap(labels.kinds.size))
    + labels.kinds.flat_map(kind_bytes)
    + numbers_bytes(labels.kind_of_row)
}

spec fn are_rows(kinds: [List<Room>], count: Int, width: Int) -> Bool {
  kinds.size == count and every kind in kinds { kind.size == width }
}

spec fn node_bytes(node: Node) -> List<u8> {
  opaque

  claim result.size == node_size and read_node(result) == node

  packed(node)
}

spec fn nodes_bytes(nodes: [Node]) -> List<u8> {
  opaque

  claim result.size == node_size * nodes.size by { adds_up_sizes(nodes, node_bytes, node_size) }
  claim every i, node in nodes {
    result[node_size * i..node_size * i + node_size] == node_bytes(node)
  } by {
    are_evenly_spaced(nodes, node_bytes, node_size, i)
  }

  nodes.flat_map(node_bytes)
}

spec fn shape_bytes(shape: Shape) -> List<u8> {
  opaque
  [u8(shape[0]), u8(shape[1]), u8(shape[2])]
}

spec fn patch_bytes(patch: Patch) -> List<u8> {
  opaque
  shape_bytes(patch.lattice.shape) + four_bytes(patch.unit.bits()) + nodes_bytes(patch.nodes)
}

spec fn are_for(patches: [Patch], regions: [Region]) -> Bool {
  patches.size == regions.size and every i, patch in patches { patch.is_for(regions[i]) }
}

spec fn brick_bytes(patches: [Patch]) -> List<u8> {
  opaque
  patches.flat_map(patch_bytes)
}

spec fn are_bricks_of(layout: Layout, labels: Labels, bricks: [List<Patch>]) -> Bool {
  bricks.size == Tiling.of(layout).brick_count()
    and every i, patches in bricks { are_patches_of(layout, labels, i, patches) }
}

spec fn volume_bytes(volume: Volume) -> List<u8> {
  opaque
  layout_bytes(volume.layout) + labels_bytes(volume.labels) + volume.bricks.flat_map(brick_bytes)
}

// Whether the last four bytes are the checksum of the rest.
spec fn is_sealed(bytes: [u8]) -> Bool {
  bytes.size >= 4 and crc32(0, bytes[..bytes.size - 4]) == bytes.load_le32(bytes.size - 4)
}

pub spec fn is_file_of(volume: Volume, bytes: [u8]) -> Bool {
  is_sealed(bytes)
    and bytes[..bytes.size - 4] == magic.bytes + volume_bytes(volume)
    and volume.labels.kinds.size <= u32.max_value()
}
