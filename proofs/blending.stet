// A blend of nodes, one number at a time, and why the quicker ways of blending give the same.

part of patch

// What a node adds to one part of a blend. Parts 0 to 3 are its levels, and the rest its patterns.
pub spec fn Node.term(self, weight: F32, part: Int) -> F32 {
  opaque
  if part < 4 { return weight * F32(@levels.get(part) else 0) }
  weight * F32(@levels[3]) * F32(@patterns.get(part - 4) else 0)
}

pub spec fn node_at(nodes: [Node], n: Int) -> Node { nodes.get(n) else Node {} }

pub spec fn corner_weight(cell: Cell, x: Int, y: Int, z: Int) -> F32 {
  cell.weight(0, x) * cell.weight(1, y) * cell.weight(2, z)
}

pub spec fn corner_term(
  nodes: [Node],
  strides: Strides,
  cell: Cell,
  part: Int,
  x: Int,
  y: Int,
  z: Int,
) -> F32 {
  node_at(nodes, x * strides[0] + y * strides[1] + z * strides[2])
    .term(corner_weight(cell, x, y, z), part)
}

pub spec fn cube_terms(nodes: [Node], strides: Strides, cell: Cell, part: Int) -> [F32; 8] {
  [
    corner_term(nodes, strides, cell, part, 0, 0, 0),
    corner_term(nodes, strides, cell, part, 1, 0, 0),
    corner_term(nodes, strides, cell, part, 0, 1, 0),
    corner_term(nodes, strides, cell, part, 1, 1, 0),
    corner_term(nodes, strides, cell, part, 0, 0, 1),
    corner_term(nodes, strides, cell, part, 1, 0, 1),
    corner_term(nodes, strides, cell, part, 0, 1, 1),
    corner_term(nodes, strides, cell, part, 1, 1, 1),
  ]
}

pub spec fn in_order(t: [F32; 8]) -> F32 { t[0] + t[1] + t[2] + t[3] + t[4] + t[5] + t[6] + t[7] }

pub spec fn cube_sum(nodes: [Node], strides: Strides, cell: Cell, part: Int) -> F32 {
  opaque
  in_order(cube_terms(nodes, strides, cell, part))
}

spec fn square_term(
  nodes: [Node],
  strides: Strides,
  cell: Cell,
  along: Int,
  across: Int,
  part: Int,
  i: Int,
  j: Int,
) -> F32 {
  require 0 <= along < 3, 0 <= across < 3

  node_at(nodes, i * strides[along] + j * strides[across])
    .term(cell.weight(along, i) * cell.weight(across, j), part)
}

spec fn square_terms(
  nodes: [Node],
  strides: Strides,
  cell: Cell,
  along: Int,
  across: Int,
  part: Int,
) -> [F32; 4] {
  require 0 <= along < 3, 0 <= across < 3

  [
    square_term(nodes, strides, cell, along, across, part, 0, 0),
    square_term(nodes, strides, cell, along, across, part, 1, 0),
    square_term(nodes, strides, cell, along, across, part, 0, 1),
    square_term(nodes, strides, cell, along, across, part, 1, 1),
  ]
}

spec fn square_sum(
  nodes: [Node],
  strides: Strides,
  cell: Cell,
  along: Int,
  across: Int,
  part: Int,
) -> F32 {
  opaque

  require 0 <= along < 3, 0 <= across < 3

  t = square_terms(nodes, strides, cell, along, across, part)
  t[0] + t[1] + t[2] + t[3]
}

spec fn with_pair(sum: F32, is_first: Bool, one: F32, other: F32) -> F32 {
  (if is_first { one } else { sum + one }) + other
}

pub spec fn Patch.nodes_around(self, cell: Cell) -> [Node] {
  opaque
  first = @lattice.first_node(Cell { gaps: cell.gaps })
  end = first + @lattice.stride(0) + @lattice.stride(1) + @lattice.stride(2) + 1
  if end <= @nodes.size { @nodes[first..end] } else { [] }
}

pub spec fn Patch.average(self, cell: Cell, color: Int) -> F32 {
  opaque
  cube_sum(@nodes_around(cell), @lattice.strides, cell, color) * @unit
}

pub spec fn Patch.pattern(self, cell: Cell, slot: Int) -> F32 {
  opaque
  in_light_units(cube_sum(@nodes_around(cell), @lattice.strides, cell, 4 + slot), @unit)
}

pub spec fn Patch.patterns(self, cell: Cell, color: Int) -> Patterns {
  [
    @pattern(cell, color),
    @pattern(cell, 3 + color),
    @pattern(cell, 6 + color),
    @pattern(cell, 9 + color),
    @pattern(cell, 12 + color),
    @pattern(cell, 15 + color),
    @pattern(cell, 18 + color),
    @pattern(cell, 21 + color),
  ]
}

proof fn term_is_small(node: Node, weight: F32, same: F32, part: Int) {
  require 0.0 <= weight <= 4.2
  claim node.term(weight, part).abs() <= if part < 4 { 2.8e5 } else { 3.6e7 }
  claim if weight == 0.0 { node.term(weight, part) == 0.0 }
  claim if same == weight { node.term(same, part) == node.term(weight, part) }
}

proof fn products_are_fair(x: F32, y: F32, z: F32) {
  require 0.0 <= x <= 1.6, 0.0 <= y <= 1.6, 0.0 <= z <= 1.6
  claim 0.0 <= x * y * z <= 4.2
  claim if x <= 0.0 or y <= 0.0 or z <= 0.0 { x * y * z == 0.0 }
  claim if x == 1.0 { x * y * z == y * z }
  claim if y == 1.0 { x * y * z == x * z }
  claim if z == 1.0 { x * y * z == x * y }
}

proof fn cell_is_fair(cell: Cell) {
  require cell.is_close()
  claim every axis in 0..3 {
    0.0 <= cell.low_weight(axis) <= 1.6
      and 0.0 <= cell.high_weight(axis) <= 1.6
      and (cell.low_weight(axis) > 0.0 or cell.high_weight(axis) == 1.0)
      and (cell.high_weight(axis) > 0.0 or cell.low_weight(axis) == 1.0)
  } by {
    weights_are_fair(cell.gaps[axis], cell.along[axis])
  }
}

proof fn corner_is_small(
  nodes: [Node],
  strides: Strides,
  cell: Cell,
  part: Int,
  x: Int,
  y: Int,
  z: Int,
) {
  require cell.is_close(), 0 <= x <= 1, 0 <= y <= 1, 0 <= z <= 1
  claim corner_term(nodes, strides, cell, part, x, y, z).abs()
    <= if part < 4 { 2.8e5 } else { 3.6e7 }

  cell_is_fair(cell)
  products_are_fair(cell.weight(0, x), cell.weight(1, y), cell.weight(2, z))
  term_is_small(
    node_at(nodes, x * strides[0] + y * strides[1] + z * strides[2]),
    corner_weight(cell, x, y, z),
    0.0,
    part,
  )
}

pub proof fn numbers_its_corners(nodes: [Node], strides: Strides, cell: Cell, part: Int, n: Int) {
  require 0 <= n < 8
  claim identical(
    cube_terms(nodes, strides, cell, part)[n],
    corner_term(nodes, strides, cell, part, n % 2, n / 2 % 2, n / 4),
  )
}

proof fn sums_are_small(nodes: [Node], strides: Strides, cell: Cell) {
  require cell.is_close()
  claim every part in 0..4 + slot_count {
    cube_sum(nodes, strides, cell, part).abs() <= if part < 4 { 2.3e6 } else { 3e8 }
  } by {
    terms = cube_terms(nodes, strides, cell, part)
    prove every n in 0..8 {
      terms[n].abs() <= if part < 4 { 2.8e5 } else { 3.6e7 }
    } by {
      corner_is_small(nodes, strides, cell, part, n % 2, n / 2 % 2, n / 4)
    }
  }
}

proof fn scales_alike(sum: F32, same: F32, unit: Unit) {
  require sum == same, same.abs() <= 3e8
  claim sum * unit == same * unit and in_light_units(sum, unit) == in_light_units(same, unit)
  claim in_light_units(same, unit).abs() <= 3e36
  claim if same.abs() <= 2.3e6 { (same * unit).abs() <= 3e36 }
}

pub proof fn blend_is_modest(patch: Patch, cell: Cell, color: Int) {
  require cell.is_close(), 0 <= color < 3
  claim is_modest(patch.average(cell, color), patch.patterns(cell, color))

  (nodes, strides) = (patch.nodes_around(cell), patch.lattice.strides)
  sums_are_small(nodes, strides, cell)
  prove patch.average(cell, color).abs() <= 3e36 by {
    sum = cube_sum(nodes, strides, cell, color)
    scales_alike(sum, sum, patch.unit)
  }

  prove every slot in 0..slot_count { patch.pattern(cell, slot).abs() <= 3e36 } by {
    sum = cube_sum(nodes, strides, cell, 4 + slot)
    scales_alike(sum, sum, patch.unit)
  }
}

pub proof fn light_is_finite(patch: Patch, cell: Cell, normal: Vec3<F32>) {
  require cell.is_close()

  spec light = patch.plain_light(cell, normal)
  claim light.r.is_finite() and light.g.is_finite() and light.b.is_finite()

  prove every color in 0..3 {
    shade(patch.average(cell, color), patch.patterns(cell, color), patterns_toward(normal))
      .is_finite()
  } by {
    blend_is_modest(patch, cell, color)
    shade_is_finite(patch.average(cell, color), patch.patterns(cell, color), normal)
  }
}

// Which side of an axis a cube's nth corner is on.
spec fn side_of(n: Int, axis: Int) -> Int {
  if axis == 0 { n % 2 } else if axis == 1 { n / 2 % 2 } else { n / 4 }
}

spec fn are_axes(axis: Int, along: Int, across: Int) -> Bool {
  0 <= axis < 3 and 0 <= along < across < 3 and along != axis and across != axis
}

proof fn zeros_add_nothing(
  eight: [F32; 8],
  four: [F32; 4],
  axis: Int,
  along: Int,
  across: Int,
  side: Int,
) {
  require are_axes(axis, along, across), 0 <= side <= 1, every n in 0..8 { eight[n].abs() <= 3.6e7 }
  require every n in 0..8 {
    eight[n]
      == if side_of(n, axis) == side {
        four[side_of(n, along) + 2 * side_of(n, across)]
      } else {
        0.0
      }
  }

  claim in_order(eight) == four[0] + four[1] + four[2] + four[3] by {
    cases axis, along, across, side
  }
}

proof fn corner_is_on_face(
  nodes: [Node],
  strides: Strides,
  cell: Cell,
  axis: Int,
  along: Int,
  across: Int,
  side: Int,
  face: [Node],
  part: Int,
  n: Int,
) {
  require cell.is_close(),
    are_axes(axis, along, across),
    0 <= side <= 1,
    cell.weight(axis, 1 - side) <= 0.0
  require strides[axis] <= nodes.size, face == nodes[side * strides[axis]..], 0 <= n < 8

  spec (x, y, z) = (n % 2, n / 2 % 2, n / 4)
  claim corner_term(nodes, strides, cell, part, x, y, z)
    == if side_of(n, axis) == side {
      square_term(face, strides, cell, along, across, part, side_of(n, along), side_of(n, across))
    } else {
      0.0
    }

  cell_is_fair(cell)
  products_are_fair(cell.weight(0, x), cell.weight(1, y), cell.weight(2, z))
  (i, j) = (side_of(n, along), side_of(n, across))
  node = node_at(nodes, x * strides[0] + y * strides[1] + z * strides[2])
  weight = cell.weight(along, i) * cell.weight(across, j)
  term_is_small(node, corner_weight(cell, x, y, z), weight, part)
  if side_of(n, axis) == side {
    prove node == node_at(face, i * strides[along] + j * strides[across])

    prove weight == corner_weight(cell, x, y, z)
  }
}

proof fn square_is_enough(
  nodes: [Node],
  strides: Strides,
  cell: Cell,
  axis: Int,
  along: Int,
  across: Int,
  side: Int,
  face: [Node],
) {
  require cell.is_close(),
    are_axes(axis, along, across),
    0 <= side <= 1,
    cell.weight(axis, 1 - side) <= 0.0
  require strides[axis] <= nodes.size, face == nodes[side * strides[axis]..]
  claim every part in 0..4 + slot_count {
    square_sum(face, strides, cell, along, across, part) == cube_sum(nodes, strides, cell, part)
  } by {
    eight = cube_terms(nodes, strides, cell, part)
    four = square_terms(face, strides, cell, along, across, part)
    prove every n in 0..8 {
      eight[n].abs() <= 3.6e7
        and eight[n]
          == if side_of(n, axis) == side {
            four[side_of(n, along) + 2 * side_of(n, across)]
          } else {
            0.0
          }
    } by {
      numbers_its_corners(nodes, strides, cell, part, n)
      corner_is_small(nodes, strides, cell, part, n % 2, n / 2 % 2, n / 4)
      corner_is_on_face(nodes, strides, cell, axis, along, across, side, face, part, n)
    }

    zeros_add_nothing(eight, four, axis, along, across, side)
  }
}

// Whether this is one color's light, before a negative sum is cut off.
pub spec fn Patch.is_sum(self, sum: F32, cell: Cell, normal: Vec3<F32>, color: Int) -> Bool {
  identical(
    larger(sum, 0.0),
    shade(@average(cell, color), @patterns(cell, color), patterns_toward(normal)),
  )
}

proof fn sums_are_plain(patch: Patch, cell: Cell, normal: Vec3<F32>, sum: Color) {
  require every k in 0..3 { patch.is_sum(sum[k], cell, normal, k) }
  claim identical(never_negative(sum), patch.plain_light(cell, normal))
}

pub proof fn lights_plainly(patch: Patch, cell: Cell, blend: Harmonics, normal: Vec3<F32>) {
  require cell.is_close()
  require every k in 0..3 { is_same(blend.average[k], patch.average(cell, k)) }
  require every slot in 0..slot_count { is_same(blend.patterns[slot], patch.pattern(cell, slot)) }

  spec toward = patterns_toward(normal)
  claim identical(blend.light(toward), patch.plain_light(cell, normal))

  prove every color in 0..3 {
    identical(
      blend.level(toward, color),
      shade(patch.average(cell, color), patch.patterns(cell, color), toward),
    )
  } by {
    blend_is_modest(patch, cell, color)

    shades_alike(
      patch.average(cell, color),
      patch.patterns(cell, color),
      normal,
      blend.average[color],
      blend.of_color(color),
    )
  }
}

pub spec fn is_same(a: F32, b: F32) -> Bool { a == b or identical(a, b) }

spec fn Node.is_alone_in(self, blend: Harmonics, unit: F32) -> Bool {
  (every k in 0..3 { identical(blend.average[k], @term(1.0, k) * unit) })
    and every slot in 0..slot_count {
      identical(blend.patterns[slot], in_light_units(@term(1.0, 4 + slot), unit))
    }
}

proof fn one_corner_is_enough(
  nodes: [Node],
  strides: Strides,
  cell: Cell,
  part: Int,
  i: Int,
  j: Int,
  k: Int,
) {
  require cell.is_at(0, i), cell.is_at(1, j), cell.is_at(2, k)

  spec node = node_at(nodes, i * strides[0] + j * strides[1] + k * strides[2])
  claim cube_sum(nodes, strides, cell, part) == node.term(1.0, part)

  (terms, own) = (cube_terms(nodes, strides, cell, part), i + 2 * j + 4 * k)
  term_is_small(node, 1.0, 1.0, part)
  products_are_fair(cell.weight(0, i), cell.weight(1, j), cell.weight(2, k))
  is_exactly_one(corner_weight(cell, i, j, k))
  numbers_its_corners(nodes, strides, cell, part, own)
  prove own % 2 == i and own / 2 % 2 == j and own / 4 == k
  prove identical(terms[own], node.term(1.0, part))
  prove every n in 0..8 {
    if n != own { terms[n] == 0.0 }
  } by {
    (x, y, z) = (n % 2, n / 2 % 2, n / 4)
    numbers_its_corners(nodes, strides, cell, part, n)
    products_are_fair(cell.weight(0, x), cell.weight(1, y), cell.weight(2, z))
    term_is_small(
      node_at(nodes, x * strides[0] + y * strides[1] + z * strides[2]),
      corner_weight(cell, x, y, z),
      0.0,
      part,
    )
  }

  is_just_one(terms, own)
}

proof fn is_just_one(terms: [F32; 8], own: Int) {
  require 0 <= own < 8, terms[own].abs() <= 3.6e7, every n in 0..8 { n == own or terms[n] == 0.0 }
  claim in_order(terms) == terms[own] by { cases own }
}

// A point that's on a node gets that node's light.
pub proof fn a_node_lights_its_place(
  patch: Patch,
  cell: Cell,
  i: Int,
  j: Int,
  k: Int,
  node: Node,
  normal: Vec3<F32>,
) {
  spec strides = patch.lattice.strides

  require patch.lattice.has(cell),
    cell.is_close(),
    cell.is_at(0, i),
    cell.is_at(1, j),
    cell.is_at(2, k)
  require patch.nodes.get(
    patch.lattice.first_node(cell) + i * strides[0] + j * strides[1] + k * strides[2]
  ) == node

  spec blend = node.harmonics(patch.unit)
  claim identical(blend.light(patterns_toward(normal)), patch.plain_light(cell, normal))

  nodes = patch.nodes_around(cell)

  sums_are_small(nodes, strides, cell)
  prove every color in 0..3 { blend.average[color] == patch.average(cell, color) } by {
    one_corner_is_enough(nodes, strides, cell, color, i, j, k)
    scales_alike(node.term(1.0, color), cube_sum(nodes, strides, cell, color), patch.unit)
  }

  prove every slot in 0..slot_count { blend.patterns[slot] == patch.pattern(cell, slot) } by {
    one_corner_is_enough(nodes, strides, cell, 4 + slot, i, j, k)
    scales_alike(node.term(1.0, 4 + slot), cube_sum(nodes, strides, cell, 4 + slot), patch.unit)
  }

  lights_plainly(patch, cell, blend, normal)
}

proof fn one_node_is_its_blend(patch: Patch, cell: Cell, normal: Vec3<F32>) {
  require patch.lattice.has(cell), cell.is_close(), patch.nodes.size == 1
  claim identical(
    patch.nodes[0].harmonics(patch.unit).light(patterns_toward(normal)),
    patch.plain_light(cell, normal),
  )

  a_node_lights_its_place(patch, cell, 0, 0, 0, patch.nodes[0], normal)
}
