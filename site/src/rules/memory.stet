// The moss's idea of who is who. It sorts its sightings into figures, each of which it believes to
// be one person. This module knows nothing of the family, so it can't peek at the truth.
//
// At each waking the moss does two jobs, and each has a part of its own. First it recognizes who is
// in the room, and then it corrects its old guesses. `observe` does both, and claims what they keep
// to.
import ./look { Look, difference, is_image_of, resembles }

part recognizing, correcting

// Figures are numbered in the order that the moss met them.
pub type Figure = Int

// One look, seen at one waking.
pub data Sighting {
  year: Int,
  look: Look,
  figure: Figure,
  // A figure is named after its first sighting, which therefore can't be a mistake.
  is_first: Bool,
  corrections: List<Correction> = [],
}

// Until `year`, the moss had taken a sighting for the figure `from`.
pub data Correction { year: Int, from: Figure, to: Figure }

pub type Memory { pub readonly sightings: List<Sighting>, pub readonly figure_count: Int }
  claim @figure_count >= 0
  claim every sighting in @sightings { 0 <= sighting.figure < @figure_count }
  // The moss never believes that someone stood beside themselves.
  claim nobody_is_doubled(@sightings)
  // Each figure has one first sighting, and no more.
  claim every figure in 0..@figure_count {
    any sighting in @sightings { sighting.is_first and sighting.figure == figure }
  }
  claim every i, a in @sightings {
    every j, b in @sightings {
      i == j or not a.is_first or not b.is_first or a.figure != b.figure
    }
  }

pub fn Memory.new() -> Memory { Memory { sightings: [], figure_count: 0 } }

// The sightings of one waking, in the order that its looks were given.
pub fn Memory.seen_in(self, year: Int) -> List<Sighting> { @sightings.filter(s => s.year == year) }

pub fn Memory.seen_as(self, figure: Figure) -> List<Sighting> {
  @sightings.filter(s => s.figure == figure)
}

pub fn Memory.first_sighting(self, figure: Figure) -> Sighting {
  require 0 <= figure < @figure_count
  claim @sightings.has(result) and result.is_first and result.figure == figure

  @sightings.first_where(s => s.is_first and s.figure == figure) else panic("no such figure")
}

// Whether this look resembles any that the moss has put down to this figure.
pub fn Memory.is_reminded(self, look: Look, figure: Figure) -> Bool {
  claim result == any seen in @sightings { seen.figure == figure and resembles(seen.look, look) }

  @sightings.any(s => s.figure == figure and resembles(s.look, look))
}

// Takes in the looks of one waking.
pub fn Memory.observe(edit self, year: Int, looks: [Look]) {
  proved require every sighting in @sightings { sighting.year < year }

  spec earlier = (old @sightings).size
  claim @sightings.size == earlier + looks.size
  claim every i, look in looks {
    @sightings[earlier + i].look == look and @sightings[earlier + i].year == year
  }

  // A look is taken for someone known only if it resembles them.
  claim every i, look in looks {
    figure = @sightings[earlier + i].figure
    figure >= old @figure_count or (old self).is_reminded(look, figure)
  }

  // A look is new only if everyone whom it resembles is accounted for by another look in the room.
  claim every i, look in looks {
    every known in 0..old @figure_count {
      if @sightings[earlier + i].figure >= old @figure_count
          and (old self).is_reminded(look, known) {
        any j in 0..looks.size { @sightings[earlier + j].figure == known }
      }
    }
  }

  // A name is given to a sighting only when nobody known will do, and then belongs to it.
  claim every sighting in @sightings[earlier..] {
    sighting.is_first == (sighting.figure >= old @figure_count) and sighting.corrections.is_empty()
  }

  // The closest match wins.
  claim (old self).are_closest(looks, @figures_from(earlier))

  // Nothing that was seen is forgotten, and a guess stands until there's evidence against it.
  claim every i, before in old @sightings {
    is_fair(before, @sightings[i], looks, @figures_from(earlier))
  }

  claim every i, before in old @sightings { is_owned_up_to(before, @sightings[i], year) }

  // A guess that was right is never given up, whatever mistakes are made about this room.
  claim every i, before in old @sightings {
    is_kept_if_right(old @sightings, before, @sightings[i])
  }

  // And evidence does bring a correction, to whoever is closest, since none is left unheeded.
  claim every i in 0..earlier {
    is_settled(@sightings[..earlier], @sightings[i], looks, @figures_from(earlier))
  }

  // Nor are two sightings left waiting for each other's names.
  claim nobody_is_crossed(@sightings[..earlier], looks, @figures_from(earlier))

  (figures, count) = @recognize(looks)
  var sightings = reconsidered(@sightings, year, looks, figures)
  for i, look in looks {
    sightings.push(Sighting {
      year,
      look,
      figure: figures[i],
      is_first: figures[i] >= @figure_count,
    })
  }

  @sightings = sightings
  @figure_count = count
}

// The rest of this file is only for the claims.

spec fn nobody_is_doubled(sightings: [Sighting]) -> Bool {
  every i, a in sightings {
    every j, b in sightings { i == j or a.year != b.year or a.figure != b.figure }
  }
}

spec fn Memory.figures_from(self, start: Int) -> [Figure] {
  require 0 <= start <= @sightings.size

  @sightings[start..].map(s => s.figure)
}
