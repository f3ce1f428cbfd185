# baked_light

Thins and quantizes a grid of light probes, without letting daylight leak through the walls.
