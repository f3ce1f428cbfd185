// Looks up the light on many surfaces, in runs where they allow it, and otherwise one by one.

part of volume

// A batch is shared among the processor's cores, this many surfaces at a time.
const part_size = 128

// Sets each light to what light_in returns for that surface, in less time.
pub fn Volume.light_each(self, surfaces: [Surface], edit lights: [Rgb?]) {
  require lights.size == surfaces.size

  claim never panics
  claim terminates
  claim every i, at in surfaces {
    identical(lights[i], @light_in(at.room, at.position, at.normal))
  }

  claim every i in 0..lights.size { is_sound(lights[i]) } by { lights_soundly(self, surfaces[i]) }

  lights.parallel_chunks(part_size, (start, edit part) => {
    invariant @are_lit(surfaces, lights, min(start, lights.size))

    @light_part(surfaces[start..], edit part)
  })
}

// Where no run starts, this many surfaces are looked up apart before another is tried.
const stage_size = 64

// A shorter run is quicker to look up a surface at a time.
const shortest_run = 6

// Sets the light on the first surfaces. A run may look at later ones.
fn Volume.light_part(self, surfaces: [Surface], edit lights: [Rgb?]) {
  require lights.size <= surfaces.size

  claim never panics
  claim @are_lit(surfaces, lights, lights.size)

  var done: Size = 0
  while done < lights.size {
    done += @light_runs(surfaces[done..], edit lights[done..])
    end = min(done + stage_size, lights.size)
    @light_apart(surfaces[done..end], edit lights[done..end])
    done = end
  }
}

// Lights one run after another while they're long enough, and returns how many surfaces it lit.
simd fn Volume.light_runs(self, surfaces: [Surface], edit lights: [Rgb?]) -> Size {
  claim never panics
  claim result <= lights.size
  claim @are_lit(surfaces, lights, result)

  var done: Size = 0, was_long = true
  while done < lights.size and done + lanes <= surfaces.size {
    // Each surface so far has the light of a single lookup.
    invariant @are_lit(surfaces, lights, done)
    decreases 2 * (lights.size - done) + Int(was_long)

    first = surfaces[done]
    facing = Facing.of(first.normal) else break
    (patch, cell) = @locate(first.room, first.position) else break
    if not patch.lattice.is_on_quarters { break }
    run = Run.of(surfaces[done..done + lanes], @layout, patch, cell)

    // One short run may just be the rest of a long one.
    if run.size < shortest_run and not was_long { break }
    was_long = run.size >= shortest_run
    end = min(done + run.size, lights.size)
    prove every i in done..end {
      identical(@light_on(surfaces[i]), some(facing_light(facing, patch, run.cell(cell, i - done))))
    } by {
      shares_the_patch(self, first, surfaces[i], patch, run, i - done, facing)
    }

    run.light(patch, cell, facing, edit lights[done..end])
    done = end
  }

  done
}

// A lookup is a long chain of steps that each wait for the last. Doing one stage at a time for
// several surfaces lets the processor overlap their chains.
simd fn Volume.light_apart(self, surfaces: [Surface], edit lights: [Rgb?]) {
  require lights.size == surfaces.size, surfaces.size <= stage_size

  claim never panics
  claim @are_lit(surfaces, lights, lights.size)

  var found: [(read Patch, Cell)?; stage_size] = [none; stage_size]
  for i, surface in surfaces {
    invariant every k in 0..i {
      @is_located(surfaces[k].room, surfaces[k].position, found[k])
    }

    found[i] = @locate(surface.room, surface.position)
  }

  for i, surface in surfaces {
    invariant @are_lit(surfaces, lights, i)

    lights[i] = if found[i] is some((patch, cell)) {
      patch.light(cell, surface.normal)
    } else {
      none
    }
  }
}
