import random

fn line(origin: F32, spacing: F32, count: Int) -> Layout {
  Layout.new(vec3(origin, 0.0, 0.0), vec3(spacing, 1.0, 1.0), [count, 1, 1])
}

test "probes are numbered along x, then y, then z" {
  layout = Layout.new(vec3(10.0, 20.0, 30.0), vec3(0.5, 1.0, 2.0), [4, 3, 2])
  expect layout.probe_count() == 24
  expect layout.probe([1, 2, 1]) == 21
  expect steps_between(layout.place(21), layout.place(0)) == 2
  expect steps_between(layout.place(20), layout.place(23)) == 3
  expect layout.position(21) == vec3(10.5, 22.0, 32.0)
  expect layout.coordinates(vec3(10.25, 22.0, 31.5)) == [0.5, 2.0, 0.75, 0.0]
}

test "a position outside the grid counts as the nearest one inside" {
  layout = Layout.new(vec3(0.0, 0.0, 0.0), vec3(1.0, 1.0, 1.0), [4, 3, 2])
  expect layout.coordinates(vec3(-5.0, F32.infinity(), F32.nan())) == [0.0, 2.0, 0.0, 0.0]
}

test "a layout that can't work is refused" {
  expect line(0.0, 1.0, each(0, -1, 65_536)) fails :count
  expect line(0.0, each(0.0, -1.0, F32.nan(), F32.infinity()), 2) fails :spacing
  expect line(each(1e9, F32.nan(), F32.infinity()), 0.25, 2) fails :too_far_out
}

test "floats may move a probe by a hundredth of a step, and no more" {
  // This far out, floats are whole numbers, so the second probe is 1 from the first.
  expect line(1e7, each(0.9902, 1.01), 2).probe_count() == 2
  expect line(1e7, each(0.88, 0.99, 1.0102, 1.15), 2) fails :too_far_out
}

test "the longest axis is accepted" {
  layout = each(line(-100.0, 0.1, max_count), line(0.0, 0.3, max_count))
  expect layout.nearest_place(layout.position(65_534)) == [65_534, 0, 0]
}

test "each probe is the nearest to its own position" (origin: F32, spacing: F32, count: u8) {
  layout = line(origin, spacing, count) catch _ { return }
  for probe in 0..layout.probe_count() {
    expect layout.probe(layout.nearest_place(layout.position(probe))) == probe
  }
}

// Takes a layout whose probes are all along this axis.
fn expect_to_turn_halfway(layout: Layout, axis: Int, lower: Size) {
  (from, to) = (layout.position(lower), layout.position(lower + 1))
  halfway = (from + to) / 2.0
  var short = [halfway.x, halfway.y, halfway.z]
  short[axis] = short[axis].nextafter(F32.min_value())
  expect layout.nearest_place(halfway)[axis] == lower + 1
  expect layout.nearest_place(vec3(short[0], short[1], short[2]))[axis] == lower
}

test "with any whole spacing, the higher probe is the nearest from just halfway" {
  for spacing in 1..=1000 {
    layout = line(0.0, F32(spacing), 65)
    for lower in 0..64 {
      expect_to_turn_halfway(layout, 0, lower)
      expect layout.nearest_place(vec3((F32(lower) + 0.49) * F32(spacing), 0.0, 0.0))[0] == lower
    }
  }
}

test "from halfway, the higher probe is the nearest in any whole-numbered grid within a million" (
  seed: u16,
) {
  var rng = random.new(seed), counts = [1, 1, 1]
  (axis, count) = (rng.below(3), rng.between(2, each(3, 100, max_count)))
  counts[axis] = count
  spacing = rng.between(1, 2_000_000 / (count - 1))
  origin = rng.between(-1_000_000, 1_000_000 - spacing * (count - 1))
  ones = vec3(F32(1), 1.0, 1.0)
  layout = Layout.new(ones * F32(origin), ones * F32(spacing), counts)
  for _ in 0..100 { expect_to_turn_halfway(layout, axis, rng.below(count - 1)) }
}

test "a step out is along the normal, and as long as the spacing along each axis" {
  layout = Layout.new(vec3(0.0, 0.0, 0.0), vec3(0.5, 2.0, 7.0), [5, 5, 1])
  (at, length) = (vec3(F32(0.5), 2.0, 1.0), each(F32(1e-19), 0.001, 1.0, 1e18))
  moved = layout.step_out(at, vec3(F32(3), 4.0, 0.0) * length)
  expect (moved.to_f64() - vec3(0.8, 3.6, 1.0)).length() < 1e-6
  expect layout.step_out(at, vec3(F32(0), 0.0, -3.0) * length) == vec3(0.5, 2.0, -6.0)
}
