import random
import ./regions { offset_in }

// Each place's light is its own offset in the box.
fn offsets(shape: Shape) -> Detail {
  lights = List.filled_by(volume_of(shape), n => {
    [x, y, z] = offset_in(shape, n)
    Harmonics { average: [F32(x), F32(y), F32(z), 0.0] }
  })

  Detail.of(shape, lights)
}

test "nodes are spread from one side of the box to the other" {
  expect offsets([4, 5, 1]).nodes([3, 1, 1]).map(light => light.average)
    == [[0.0, 2.0, 0.0, 0.0], [1.5, 2.0, 0.0, 0.0], [3.0, 2.0, 0.0, 0.0]]
}

test "one node, or the peak, is the same as when all the nodes are made" (sides: Shape, seed: u16) {
  var rng = random.new(seed)
  lights = List.filled_by(volume_of(sides), _ => {
    var light = Harmonics { average: [0.0, 0.0, F32(rng.float()), 0.0] }
    light.patterns[rng.below(slot_count)] = F32(rng.normal())
    light
  })

  detail = Detail.of(sides, lights)
  shape = rng.choice(coarser_shapes(sides)) else return
  var peak = F32(0)
  for n, light in detail.nodes(shape) {
    [x, y, z] = offset_in(shape, n)
    expect detail.node(shape, x, y, z) == light
    for number in light.average[..] + light.patterns[..] { peak = max(peak, number.abs()) }
  }

  expect detail.peak(shape) == peak
}
