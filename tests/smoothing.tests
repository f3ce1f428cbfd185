// Smoothing a grid before it's baked.

import baked_light {
  Grid, Limit, Room, RoomPasses, Screen, audit, bake, encode, smooth, test_directions,
}
import vectors { vec3 }
import ./flats { gray_grid, is_gray }
import ./scenes { gray, layout_of }

fn in_room(room: Room, levels: [F32]) -> List<(Room, F32)> { levels.map(level => (room, level)) }

fn file_of(grid: Grid) -> List<u8> { encode(bake(grid, Limit {})) }

fn expect_levels(grid: Grid, levels: [F32]) {
  expect grid.layout.probe_count() == levels.size
  volume = bake(grid, Limit {})
  for probe, level in levels {
    for normal in test_directions {
      expect is_gray(volume.light_at(grid.layout.position(probe), normal), level)
    }
  }
}

const spike: List<F32> = [0.0, 0.0, 0.0, 160.0, 0.0, 0.0, 0.0]

test "a spike spreads a step with each pass, along any axis, and the given grid keeps it" {
  grid = gray_grid(layout_of(each([7, 1, 1], [1, 7, 1], [1, 1, 7])), in_room(1, spike))
  expect_levels(smooth(grid, 1), [0.0, 0.0, 40.0, 80.0, 40.0, 0.0, 0.0])
  expect_levels(smooth(grid, 2), [0.0, 10.0, 40.0, 60.0, 40.0, 10.0, 0.0])
  expect file_of(smooth(smooth(grid, 1), 1)) == file_of(smooth(grid, 2))
  expect file_of(smooth(grid, 0)) == file_of(grid)
  expect_levels(grid, spike)
}

test "light that falls off evenly stays as it is" {
  slope: List<F32> = [10.0, 20.0, 30.0, 40.0, 50.0]
  expect_levels(smooth(gray_grid(layout_of([5, 1, 1]), in_room(1, slope)), 8), slope)
}

test "the brightest even light bakes to the same file after eight passes" {
  grid = gray_grid(layout_of([3, 3, 3]), in_room(1, List.filled(27, F32(1e30))))
  expect file_of(smooth(grid, 8)) == file_of(grid)
}

fn two_rooms() -> Grid {
  sunny = in_room(1, [3000.0, 1000.0, 3000.0, 1000.0])
  gray_grid(layout_of([8, 1, 1]), sunny + in_room(2, [20.0, 60.0, 20.0, 60.0]))
}

test "each room is smoothed by itself" {
  expect_levels(smooth(two_rooms(), 1), [3000.0, 2000.0, 2000.0, 1000.0, 20.0, 40.0, 40.0, 60.0])
}

test "a room can have fewer passes or more, and an absent room is ignored" {
  levels: List<F32> = [3000.0, 1000.0, 3000.0, 1000.0, 20.0, 35.0, 45.0, 60.0]
  fewer = [RoomPasses { room: 1, passes: 0 }, RoomPasses { room: 9, passes: 8 }]
  expect_levels(smooth(two_rooms(), 2, rooms: fewer), levels)
  expect_levels(smooth(two_rooms(), 0, rooms: [RoomPasses { room: 2, passes: 2 }]), levels)
}

test "a pass sweeps along x, then y, then z" {
  probes = in_room(2, [3000.0]) + in_room(1, [160.0, 0.0, 0.0, 0.0, 0.0, 0.0, 0.0, 0.0])
  grid = gray_grid(layout_of(each([3, 3, 1], [3, 1, 3], [1, 3, 3])), probes)
  expect_levels(smooth(grid, 1), [3000.0, 160.0, 0.0, 0.0, 40.0, 0.0, 0.0, 0.0, 0.0])
}

fn smoothed_around_a_tabletop(left: F32, height: F32) -> Grid {
  tabletop = Screen { low: vec3(left, height, -1.0), high: vec3(1.0, height, 1.0) }
  grid = gray_grid(layout_of([1, 6, 1]), in_room(1, [40.0, 0.0, 40.0, 800.0, 400.0, 800.0]))
  smooth(grid, 1, screens: [tabletop])
}

test "a screen parts two probes if even its edge touches the line between them" {
  expect_levels(smoothed_around_a_tabletop(-1.0, 2.5), [40.0, 20.0, 40.0, 800.0, 600.0, 800.0])
  expect_levels(smoothed_around_a_tabletop(0.0, 2.5), [40.0, 20.0, 40.0, 800.0, 600.0, 800.0])
  expect_levels(smoothed_around_a_tabletop(0.1, 2.5), [40.0, 20.0, 220.0, 510.0, 600.0, 800.0])
}

test "a screen that touches a probe parts it from both neighbors" {
  expect_levels(smoothed_around_a_tabletop(-1.0, 2.0), [40.0, 0.0, 40.0, 800.0, 600.0, 800.0])
}

test "a checkerboard that can't be thinned takes one node after a pass" {
  levels = List.filled_by(729, probe => {
    place = [probe % 9, probe / 9 % 9, probe / 81]
    if place.all(step => step is 0 | 8) { return F32(100) }
    if place.sum() % 2 == 1 { 80.0 } else { 120.0 }
  })

  (grid, limit) = (gray_grid(layout_of([9, 9, 9]), in_room(1, levels)), Limit { relative: 0.1 })
  expect bake(grid, limit).node_count() == 729
  expect bake(smooth(grid, 1), limit).node_count() == 1
}

test "a smoothed volume can be audited against either grid" {
  grid = gray_grid(layout_of([7, 1, 1]), in_room(1, spike))
  smoothed = smooth(grid, 1)
  (volume, limit) = (bake(smoothed, Limit {}), Limit { absolute: 1.0 })
  expect audit(smoothed, volume, limit).probes_over_limit == 0
  found = audit(grid, volume, limit)
  expect found.probes_over_limit == 3 and found.worst_error.is_near(80.0, 0.1)
}

test "a smoothed grid is full" {
  var smoothed = smooth(two_rooms(), each(0, 1))
  expect smoothed.add(1, List.filled(16, gray(1.0))) fails :grid_full
}

fn one_pass_each(rooms: [Room]) -> List<RoomPasses> {
  rooms.map(room => RoomPasses { room, passes: 1 })
}

test "smoothing is refused for the first reason that applies" {
  grid = gray_grid(layout_of([9, 1, 1]), in_room(1, spike))
  rooms = one_pass_each([5, 7, 7, 5])
  good = Screen { low: vec3(0.0, 0.0, 0.0), high: vec3(1.0, 1.0, 1.0) }
  upside_down = Screen { low: vec3(0.0, 1.0, 0.0), high: vec3(1.0, 0.0, 1.0) }
  screens = [good, Screen { ..good, low: vec3(0.0, F32.nan(), 0.0) }, upside_down]
  for passes in [-1, 9, Int.min_value(), Int.max_value()] {
    expect smooth(grid, passes, rooms, screens) fails :bad_passes
    expect smooth(grid, 8, rooms + [RoomPasses { room: 9, passes }], screens) fails :bad_passes
  }

  expect smooth(grid, 8, rooms, screens) fails :repeated_room(7)
  expect smooth(grid, 8, [], screens) fails :bad_screen(1)
  expect smooth(grid, 8, [], [good, good, upside_down]) fails :bad_screen(2)
  expect smooth(grid, each(0, 8), [], [good, good, good]) fails :missing_probes(2)
}

test "each of a screen's six numbers is checked" {
  at = each(0..6)
  var ends: [F32; 6] = [0.0, 0.0, 0.0, 1.0, 1.0, 1.0]
  past_the_other: F32 = if at < 3 { 1.001 } else { -0.001 }
  ends[at] = each(F32.nan(), F32.infinity(), -F32.infinity(), past_the_other)
  screen = Screen { low: vec3(ends[0], ends[1], ends[2]), high: vec3(ends[3], ends[4], ends[5]) }
  expect smooth(two_rooms(), 0, screens: [screen]) fails :bad_screen(0)
}

test "a bright probe at the end of a row spreads with each pass, and isn't dimmed" {
  grid = gray_grid(layout_of([5, 1, 1]), in_room(1, [10_000.0, 20.0, 20.0, 20.0, 20.0]))
  expect_levels(smooth(grid, 1), [10_000.0, 2515.0, 20.0, 20.0, 20.0])
  expect_levels(smooth(grid, 2), [10_000.0, 3762.5, 643.75, 20.0, 20.0])
}

test "baking and smoothing both say how many probes a grid still needs" {
  (added, words) = each((3, "the grid still needs 1 probe"), (1, "the grid still needs 3 probes"))
  grid = gray_grid(layout_of([4, 1, 1]), in_room(1, List.filled(added, F32(20))))
  expect bake(grid, Limit { absolute: 1.0 }) fails refusal and "{refusal}" == words
  expect smooth(grid, 1) fails refusal and "{refusal}" == words
}
