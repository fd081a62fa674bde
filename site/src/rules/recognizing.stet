// The moss's first job at a waking: it gives each look in the room a figure, the closest that it
// knows or else a new one.
part of memory

// A look has this in place of a figure until it's been matched.
const unknown = -1

// Gives each look a figure, settling the surest matches first, and returns the new number of
// figures.
fn Memory.recognize(self, looks: [Look]) -> (List<Figure>, Int) {
  spec chosen = result.0
  claim chosen.size == looks.size and result.1 >= @figure_count and are_distinct(chosen)
  claim every i, figure in chosen {
    0 <= figure < result.1 and (figure >= @figure_count or @is_reminded(looks[i], figure))
  }

  claim every i, figure in chosen {
    figure < @figure_count or @are_lookalikes_taken(looks[i], chosen)
  }

  claim every figure in @figure_count..result.1 { chosen.has(figure) }
  claim @are_closest(looks, chosen)

  var figures = List.filled(looks.size, unknown)
  loop {
    invariant every i, figure in figures {
      figure == unknown or (0 <= figure < @figure_count and @is_reminded(looks[i], figure))
    }

    invariant every i, figure in figures {
      every known in 0..@figure_count {
        if figure != unknown
            and @is_reminded(looks[i], known)
            and @doubt(looks[i], known) < @doubt(looks[i], figure) {
          figures.has(known)
        }
      }
    }

    invariant every i, figure in figures {
      every j, known in figures {
        if known != unknown
            and @is_reminded(looks[i], known)
            and (figure == unknown or @doubt(looks[i], known) < @doubt(looks[i], figure)) {
          @doubt(looks[j], known) <= @doubt(looks[i], known)
        }
      }
    }

    (position, figure) = @surest_match(looks, figures) else break
    figures[position] = figure
  }

  spec matched = figures
  var count = @figure_count
  for position in 0..looks.size {
    invariant every i, figure in figures {
      if i < position and matched[i] == unknown {
        @figure_count <= figure < count
      } else {
        figure == matched[i]
      }
    }

    if figures[position] == unknown {
      figures[position] = count
      count += 1
    }
  }

  (figures, count)
}

// The closest pairing of a look that's still unknown, by its position in the room, with a figure
// that's still free.
fn Memory.surest_match(self, looks: [Look], figures: [Figure]) -> (Int, Figure)? {
  proved require figures.size == looks.size
  claim if result is some((position, figure)) { @can_match(looks, figures, position, figure) }
  claim if result is none {
    every i, look in looks {
      figures[i] != unknown or @are_lookalikes_taken(look, figures)
    }
  }

  claim if result is some((position, figure)) {
    every i, look in looks {
      every known in 0..@figure_count {
        if @can_match(looks, figures, i, known) {
          @doubt(looks[position], figure) <= @doubt(look, known)
        }
      }
    }
  }

  var best: (Int, Figure)? = none, least_doubt = 0
  for position, look in looks {
    invariant if best is some((i, known)) { least_doubt == @doubt(looks[i], known) }
    invariant every i in 0..position {
      every known in 0..@figure_count {
        if @can_match(looks, figures, i, known) {
          best is not none and least_doubt <= @doubt(looks[i], known)
        }
      }
    }

    for figure in 0..@figure_count {
      if not @can_match(looks, figures, position, figure) { continue }
      doubt = @doubt(look, figure)
      if best is none or doubt < least_doubt {
        best = (position, figure)
        least_doubt = doubt
      }
    }
  }

  best
}

fn Memory.can_match(self, looks: [Look], figures: [Figure], position: Int, figure: Figure) -> Bool {
  0 <= position < looks.size
    and figures[position] == unknown
    and 0 <= figure < @figure_count
    and not figures.has(figure)
    and @is_reminded(looks[position], figure)
}

// A first impression counts as much as the best likeness since, so when a mother comes back beside
// the daughter who was taken for her, it's the mother who keeps the name.
fn Memory.doubt(self, look: Look, figure: Figure) -> Int {
  proved require 0 <= figure < @figure_count
  spec since = result - difference(look, @first_sighting(figure).look)
  claim every seen in @sightings {
    seen.figure != figure or since <= difference(look, seen.look)
  }

  claim any seen in @sightings {
    seen.figure == figure and since == difference(look, seen.look)
  }

  first = difference(look, @first_sighting(figure).look)
  nearest = @seen_as(figure).map(s => difference(look, s.look)).min() else first
  first + nearest
}

// The rest of this file is only for the claims.

// A look misses a figure that would suit it better only if that went to a look that's as close.
spec fn Memory.are_closest(self, looks: [Look], figures: [Figure]) -> Bool {
  every i, look in looks {
    every known in 0..@figure_count {
      if @is_reminded(look, known)
          and (figures[i] >= @figure_count or @doubt(look, known) < @doubt(look, figures[i])) {
        any j, other in looks {
          figures[j] == known and @doubt(other, known) <= @doubt(look, known)
        }
      }
    }
  }
}

spec fn Memory.are_lookalikes_taken(self, look: Look, figures: [Figure]) -> Bool {
  every known in 0..@figure_count { figures.has(known) or not @is_reminded(look, known) }
}

spec fn are_distinct(figures: [Figure]) -> Bool {
  every i, a in figures {
    every j, b in figures { i == j or a == unknown or a != b }
  }
}
