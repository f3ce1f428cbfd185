// Thins and quantizes a grid of light probes, without letting daylight leak through the walls.

pub module

import vectors { Vec3 }
import ./auditing
import ./baking
import ./grid
import ./harmonics
import ./layout
import ./limit
import ./saving
import ./smoothing
import ./surface
import ./volume

pub type Layout = layout.Layout
pub type BadLayout = layout.BadLayout
pub type Rgb = harmonics.Rgb
pub type Room = grid.Room
pub type Ray = grid.Ray
pub type BadRays = grid.BadRays
pub type Grid = grid.Grid
pub type BadProbe = grid.BadProbe
pub type RoomPasses = smoothing.RoomPasses
pub type Screen = smoothing.Screen
pub type CannotSmooth = smoothing.CannotSmooth
pub type Limit = limit.Limit
pub type CannotBake = baking.CannotBake
pub type Volume = volume.Volume
pub type Surface = surface.Surface
pub type Audit = auditing.Audit
pub type CannotAudit = auditing.CannotAudit
pub type BadVolume = saving.BadVolume

// The 26 directions along which the error limit is tested, from a cube's center to its faces, edges
// and corners.
pub const test_directions: List<Vec3<F32>> = harmonics.test_directions

// Returns rays that are spread evenly over the sphere.
pub fn even_rays(count: Size) -> List<Ray> { grid.even_rays(count) }

// Returns a copy of a full grid with less noise, and softer shadows too. Each of the passes, from 0
// to 8, blends a probe with its neighbors in the same room, unless a screen is in the way. `rooms`
// lists those that get another number of passes.
pub fn smooth(probes: Grid, passes: Int, rooms: [RoomPasses] = [], screens: [Screen] = []) -> Grid
    fails CannotSmooth {
  smoothing.smooth(probes, passes, rooms, screens)
}

// Compresses a grid that has all of its probes. A brick is thinned only where every original probe
// stays within the limit, along each test direction.
pub fn bake(probes: Grid, allowed: Limit) -> Volume fails CannotBake {
  baking.bake(probes, allowed)
}

// Compares a volume with the grid that it was baked from, at each probe and one step past each
// room. A grid that lacks probes, or has another layout or other labels, is refused.
pub fn audit(probes: Grid, baked: Volume, allowed: Limit) -> Audit fails CannotAudit {
  auditing.audit(probes, baked, allowed)
}

// Returns a volume's bytes, which are the same on every machine.
pub fn encode(baked: Volume) -> List<u8> { saving.encode(baked) }

pub fn decode(bytes: [u8]) -> Volume fails BadVolume {
  claim never panics

  saving.decode(bytes)
}
