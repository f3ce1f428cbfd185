// Turns a grid of probes into a volume.

import ./bricks { Region, brick_count, regions_in }
import ./grid { Grid }
import ./harmonics { Harmonics }
import ./labels { Labels }
import ./lattice { Lattice }
import ./patch { Patch }
import ./volume { Volume }

pub type CannotBake = missing_probes(Size)

CannotBake is Shown {
  fn text(self) -> Text {
    match self {
      :missing_probes(count) => "the grid still needs {count.with_noun("probe", "probes")}"
    }
  }
}

pub fn bake(grid: Grid) -> Volume fails CannotBake {
  layout = grid.layout
  if grid.rooms.size < layout.probe_count() {
    fail :missing_probes(layout.probe_count() - grid.rooms.size)
  }

  labels = Labels.of(grid.rooms, layout.axes[0].count)
  bricks = List.filled_by(brick_count(layout), brick => {
    regions_in(layout, labels, brick).map(region => bake_region(grid, region))
  })

  Volume.of(layout, labels, bricks)
}

fn bake_region(grid: Grid, region: Region) -> Patch {
  sources = region.sources(grid.layout, grid.rooms)
  exact = sources.map(probe => Harmonics.fit(grid.readings[probe]))
  Patch.round(region.room, Lattice.new(region, region.shape), exact)
}
