// Thins and quantizes a grid of light probes, without letting daylight leak through the walls.

pub module

import vectors { Vec3 }
import ./harmonics
import ./layout

pub type Layout = layout.Layout
pub type BadLayout = layout.BadLayout
pub type Rgb = harmonics.Rgb

// The 26 directions along which the error limit is tested, from a cube's center to its faces, edges
// and corners.
pub const test_directions: List<Vec3<F32>> = harmonics.test_directions
