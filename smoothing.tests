import random { Rng }
import ./baked_light { Limit, bake }
import ./layout { Layout }
import ./tests/flats { gray_grid_by }
import ./tests/scenes { Recipe, Scene, any_direction, gray, layout_of, point_around }

// Their corners are at probes or between them, and many are flat.
fn any_screens(layout: Layout, edit rng: Rng) -> List<Screen> {
  List.filled_by(rng.below(4), _ => {
    ends = List.filled_by(2, _ => {
      probe = rng.below(layout.probe_count())
      if rng.below(2) == 0 { layout.position(probe) } else { point_around(layout, probe, edit rng) }
    })

    (low, high) = (ends[0].min(ends[1]), ends[0].max(ends[1]))
    highs = [high, Vec3 { ..high, x: low.x }, Vec3 { ..high, y: low.y }, Vec3 { ..high, z: low.z }]
    Screen { low, high: highs[rng.below(4)] }
  })
}

// The plain model follows README.md's words in 64-bit floats, and shares no code with smoothing.
fn plain_smooth(
  scene: Scene,
  levels: [F64],
  passes: fn(Room) -> Int,
  screens: [Screen],
) -> List<F64> {
  var now = copy levels
  for pass in 1..=8 {
    for axis in 0..3 {
      now = List.filled_by(now.size, probe => {
        if pass > passes(scene.rooms[probe]) { return now[probe] }
        before = plain_neighbor(scene, screens, probe, axis, -1) else return now[probe]
        after = plain_neighbor(scene, screens, probe, axis, 1) else return now[probe]
        now[probe] / 2.0 + now[before] / 4.0 + now[after] / 4.0
      })
    }
  }

  now
}

// Returns the probe that's a step away, if it's joined to this one.
fn plain_neighbor(scene: Scene, screens: [Screen], probe: Size, axis: Int, step: Int) -> Size? {
  layout = scene.layout
  var place = layout.place(probe)
  if not (0 <= place[axis] + step < layout.counts[axis]) { return none }
  place[axis] += step
  other = layout.probe(place)
  (a, b) = (layout.position(probe), layout.position(other))
  for screen in screens {
    // If any point of the line is in the screen, the one that's nearest to its low corner is.
    point = screen.low.max(a.min(b)).min(a.max(b))
    if point.max(screen.low).min(screen.high) == point { return none }
  }

  if scene.rooms[other] == scene.rooms[probe] { other } else { none }
}

test "smoothing matches the plain model, and stays within what each room had" (recipe: Recipe) {
  var rng = random.new(recipe.seed)
  scene = recipe.scene()
  (grid, screens) = (scene.grid(), any_screens(scene.layout, edit rng))
  (passes, own) = (rng.below(9), RoomPasses { room: scene.rooms[0], passes: rng.below(9) })
  smoothed = smooth(grid, passes, [own], screens)
  expect smoothed.layout == grid.layout and smoothed.rooms == grid.rooms

  (color, facing) = (rng.below(3), rng.below(test_count))
  levels = List.filled_by(grid.rooms.size, probe => F64(grid.readings_of(probe)[color][facing]))
  expected =
    plain_smooth(scene, levels, room => if room == own.room { own.passes } else { passes }, screens)

  var ranges = Map<Room, (F64, F64)>()
  for probe, level in levels {
    edit range = ranges.get_or_insert(grid.rooms[probe], (level, level))
    range = (min(range.0, level), max(range.1, level))
  }

  for probe, room in grid.rooms {
    level = F64(smoothed.readings_of(probe)[color][facing])
    expect level.is_near(expected[probe], 3e-6 * expected[probe])
    expect ranges.get(room) is some((least, most)) and least <= level <= most
  }
}

test "even light keeps its bits, from the faintest to the brightest" {
  level = each(F32(0), 1e-44, 3e-44, 1e-43, 1.2e-38, 0.1, 1e30)
  grid = gray_grid_by(layout_of([3, 3, 3]), _ => (1, level))
  smoothed = smooth(grid, 8, [], [])
  for probe in 0..27 {
    expect smoothed.readings_of(probe) == grid.readings_of(probe)
  }
}

test "a room's lookups don't depend on the other rooms' light or passes" (recipe: Recipe) {
  var rng = random.new(recipe.seed)
  scene = recipe.scene()
  own = RoomPasses { room: scene.rooms[rng.below(scene.rooms.size)], passes: rng.below(4) }
  var relit = copy scene
  for probe, room in scene.rooms {
    if room != own.room { relit.samples[probe].fill(gray(F32(rng.below(3)) * 5e29)) }
  }

  screens = any_screens(scene.layout, edit rng)
  volumes = [scene.grid(), relit.grid()].map(grid => {
    bake(smooth(grid, rng.below(4), [own], screens), Limit { relative: 0.05 })
  })

  for probe in 0..scene.rooms.size {
    (at, normal) = (point_around(scene.layout, probe, edit rng), any_direction(edit rng))
    expect volumes[0].light_in(own.room, at, normal) == volumes[1].light_in(own.room, at, normal)
  }
}
