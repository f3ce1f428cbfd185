// Thins and quantizes a grid of light probes, without letting daylight leak through the walls.

pub module

import ./layout

pub type Layout = layout.Layout
pub type BadLayout = layout.BadLayout
