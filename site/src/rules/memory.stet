// The moss's idea of who is who. It sorts the faces that it sees into figures, each of which it
// believes to be one person. This file knows nothing of the family, so it can't peek at the truth.
import ./look { Look, difference, is_image_of, resembles }

// Figures are numbered in the order that the moss met them.
pub type Figure = Int

// One face, seen at one waking.
pub data Sighting {
  year: Int,
  look: Look,
  figure: Figure,
  // A figure is named after its first sighting, which therefore can't be a mistake.
  is_first: Bool,
  corrections: List<Correction> = [],
}

// Until `year`, the moss had taken a sighting for the figure `from`.
pub data Correction { year: Int, from: Figure, to: Figure }

pub type Memory { pub readonly sightings: List<Sighting>, pub readonly figure_count: Int }
  claim @figure_count >= 0
  claim every sighting in @sightings { 0 <= sighting.figure < @figure_count }
  // The moss never believes that someone stood beside themselves.
  claim nobody_is_doubled(@sightings)
  // Each figure has one first sighting, and no more.
  claim every figure in 0..@figure_count {
    any sighting in @sightings { sighting.is_first and sighting.figure == figure }
  }
  claim every i, a in @sightings {
    every j, b in @sightings {
      i == j or not a.is_first or not b.is_first or a.figure != b.figure
    }
  }

spec fn nobody_is_doubled(sightings: [Sighting]) -> Bool {
  every i, a in sightings {
    every j, b in sightings { i == j or a.year != b.year or a.figure != b.figure }
  }
}

pub fn Memory.new() -> Memory { Memory { sightings: [], figure_count: 0 } }

// The sightings of one waking, in the order that its faces were given.
pub fn Memory.seen_in(self, year: Int) -> List<Sighting> { @sightings.filter(s => s.year == year) }

pub fn Memory.seen_as(self, figure: Figure) -> List<Sighting> {
  @sightings.filter(s => s.figure == figure)
}

pub fn Memory.first_sighting(self, figure: Figure) -> Sighting {
  require 0 <= figure < @figure_count
  claim @sightings.has(result) and result.is_first and result.figure == figure

  @sightings.first_where(s => s.is_first and s.figure == figure) else panic("no such figure")
}

// Whether this face resembles any that the moss has put down to this figure.
pub fn Memory.is_reminded(self, look: Look, figure: Figure) -> Bool {
  claim result == any seen in @sightings { seen.figure == figure and resembles(seen.look, look) }

  @sightings.any(s => s.figure == figure and resembles(s.look, look))
}

// Takes in the faces of one waking.
pub fn Memory.observe(edit self, year: Int, looks: [Look]) {
  proved require every sighting in @sightings { sighting.year < year }

  spec earlier = (old @sightings).size
  claim @sightings.size == earlier + looks.size
  claim every i, look in looks {
    @sightings[earlier + i].look == look and @sightings[earlier + i].year == year
  }

  // A face is taken for someone known only if it resembles them.
  claim every i, look in looks {
    figure = @sightings[earlier + i].figure
    figure >= old @figure_count or (old self).is_reminded(look, figure)
  }

  // A face is new only if everyone whom it resembles is accounted for by another face in the room.
  claim every i, look in looks {
    every known in 0..old @figure_count {
      if @sightings[earlier + i].figure >= old @figure_count
          and (old self).is_reminded(look, known) {
        any j in 0..looks.size { @sightings[earlier + j].figure == known }
      }
    }
  }

  // A name is given to a face only when nobody known will do, and then belongs to that face.
  claim every sighting in @sightings[earlier..] {
    sighting.is_first == (sighting.figure >= old @figure_count) and sighting.corrections.is_empty()
  }

  // The closest match wins.
  claim (old self).are_closest(looks, @figures_from(earlier))

  // Nothing that was seen is forgotten, and a guess stands until there's evidence against it.
  claim every i, before in old @sightings {
    is_fair(before, @sightings[i], looks, @figures_from(earlier))
  }

  claim every i, before in old @sightings { is_owned_up_to(before, @sightings[i], year) }

  // A guess that was right is never given up, whatever mistakes are made about this room.
  claim every i, before in old @sightings {
    is_kept_if_right(old @sightings, before, @sightings[i])
  }

  // And evidence does bring a correction, to whoever is closest, since none is left unheeded.
  claim every i in 0..earlier {
    is_settled(@sightings[..earlier], @sightings[i], looks, @figures_from(earlier))
  }

  // Nor are two faces left waiting for each other's names.
  claim nobody_is_crossed(@sightings[..earlier], looks, @figures_from(earlier))

  (figures, count) = @recognize(looks)
  var sightings = reconsidered(@sightings, year, looks, figures)
  for i, look in looks {
    sightings.push(Sighting {
      year,
      look,
      figure: figures[i],
      is_first: figures[i] >= @figure_count,
    })
  }

  @sightings = sightings
  @figure_count = count
}

spec fn Memory.figures_from(self, start: Int) -> [Figure] {
  require 0 <= start <= @sightings.size

  @sightings[start..].map(s => s.figure)
}

// An old sighting stays as it was, unless two of these faces are evidence for its new figure.
spec fn is_fair(before: Sighting, after: Sighting, looks: [Look], figures: [Figure]) -> Bool {
  after.year == before.year
    and after.look == before.look
    and after.is_first == before.is_first
    and (after.figure == before.figure or not before.is_first)
    and (after.figure == before.figure or any a, supposed in looks {
      any b, rival in looks {
        figures[a] == before.figure
          and figures[b] == after.figure
          and looks_more_like(before.look, supposed, rival)
      }
    })
}

// A person has the same features for life, so a right guess has those of its name's first face.
spec fn is_kept_if_right(all: [Sighting], before: Sighting, after: Sighting) -> Bool {
  every first in all {
    if first.is_first
        and first.figure == before.figure
        and first.look.features == before.look.features {
      after.figure == before.figure
    }
  }
}

// A guess that changes is noted once, with what it was and what it became.
spec fn is_owned_up_to(before: Sighting, after: Sighting, year: Int) -> Bool {
  if after.figure == before.figure { return after.corrections == before.corrections }
  after.corrections
    == before.corrections + [Correction { year, from: before.figure, to: after.figure }]
}

// These faces are no evidence against this guess, unless it's for a name that someone else had in
// that old scene. The face that a name was first given to needs no defense, and nor does its image.
spec fn is_settled(all: [Sighting], guess: Sighting, looks: [Look], figures: [Figure]) -> Bool {
  is_beyond_doubt(all, guess) or every a, supposed in looks {
    every b, rival in looks {
      if figures[a] == guess.figure and looks_more_like(guess.look, supposed, rival) {
        was_seen(all, figures[b], guess.year)
      }
    }
  }
}

spec fn nobody_is_crossed(all: [Sighting], looks: [Look], figures: [Figure]) -> Bool {
  every one in all {
    every other in all {
      one.year != other.year
        or not has_a_case(all, one, other.figure, looks, figures)
        or not has_a_case(all, other, one.figure, looks, figures)
    }
  }
}

// These faces are evidence that an old guess should have been this other figure.
spec fn has_a_case(
  all: [Sighting],
  guess: Sighting,
  figure: Figure,
  looks: [Look],
  figures: [Figure],
) -> Bool {
  not is_beyond_doubt(all, guess) and any a, supposed in looks {
    any b, rival in looks {
      figures[a] == guess.figure
        and figures[b] == figure
        and looks_more_like(guess.look, supposed, rival)
    }
  }
}

// Evidence is two people side by side: the one whom a remembered face was taken for, and a rival
// who looks more like it. The claims say so by this, and never by the code's `is_evidence`, so that
// a slip there can't change what they mean.
spec fn looks_more_like(remembered: Look, supposed: Look, rival: Look) -> Bool {
  difference(remembered, supposed) > difference(remembered, rival) and resembles(remembered, rival)
}

fn is_evidence(remembered: Look, supposed: Look, rival: Look) -> Bool {
  claim result == looks_more_like(remembered, supposed, rival)
  claim if result { supposed != rival and resembles(remembered, rival) }

  resembles(remembered, rival) and difference(remembered, rival) < difference(remembered, supposed)
}

// Gives each face a figure, settling the surest matches first, and returns the new number of
// figures.
fn Memory.recognize(self, looks: [Look]) -> (List<Figure>, Int) {
  spec chosen = result.0
  claim chosen.size == looks.size and result.1 >= @figure_count and are_distinct(chosen)
  claim every i, figure in chosen {
    0 <= figure < result.1 and (figure >= @figure_count or @is_reminded(looks[i], figure))
  }

  claim every i, figure in chosen {
    figure < @figure_count or @are_lookalikes_taken(looks[i], chosen)
  }

  claim every figure in @figure_count..result.1 { chosen.has(figure) }
  claim @are_closest(looks, chosen)

  var figures = List.filled(looks.size, unknown)
  loop {
    invariant every i, figure in figures {
      figure == unknown or (0 <= figure < @figure_count and @is_reminded(looks[i], figure))
    }

    invariant every i, figure in figures {
      every known in 0..@figure_count {
        if figure != unknown
            and @is_reminded(looks[i], known)
            and @doubt(looks[i], known) < @doubt(looks[i], figure) {
          figures.has(known)
        }
      }
    }

    invariant every i, figure in figures {
      every j, known in figures {
        if known != unknown
            and @is_reminded(looks[i], known)
            and (figure == unknown or @doubt(looks[i], known) < @doubt(looks[i], figure)) {
          @doubt(looks[j], known) <= @doubt(looks[i], known)
        }
      }
    }

    (position, figure) = @surest_match(looks, figures) else break
    figures[position] = figure
  }

  spec matched = figures
  var count = @figure_count
  for position in 0..looks.size {
    invariant every i, figure in figures {
      if i < position and matched[i] == unknown {
        @figure_count <= figure < count
      } else {
        figure == matched[i]
      }
    }

    if figures[position] == unknown {
      figures[position] = count
      count += 1
    }
  }

  (figures, count)
}

const unknown = -1

spec fn are_distinct(figures: [Figure]) -> Bool {
  every i, a in figures {
    every j, b in figures { i == j or a == unknown or a != b }
  }
}

spec fn Memory.are_lookalikes_taken(self, look: Look, figures: [Figure]) -> Bool {
  every known in 0..@figure_count { figures.has(known) or not @is_reminded(look, known) }
}

// A face misses a figure that would suit it better only if that went to a face that's as close.
spec fn Memory.are_closest(self, looks: [Look], figures: [Figure]) -> Bool {
  every i, look in looks {
    every known in 0..@figure_count {
      if @is_reminded(look, known)
          and (figures[i] >= @figure_count or @doubt(look, known) < @doubt(look, figures[i])) {
        any j, other in looks {
          figures[j] == known and @doubt(other, known) <= @doubt(look, known)
        }
      }
    }
  }
}

// The closest pairing of a face that's still unknown with a figure that's still free.
fn Memory.surest_match(self, looks: [Look], figures: [Figure]) -> (Int, Figure)? {
  proved require figures.size == looks.size
  claim if result is some((position, figure)) { @can_match(looks, figures, position, figure) }
  claim if result is none {
    every i, look in looks {
      figures[i] != unknown or @are_lookalikes_taken(look, figures)
    }
  }

  claim if result is some((position, figure)) {
    every i, look in looks {
      every known in 0..@figure_count {
        if @can_match(looks, figures, i, known) {
          @doubt(looks[position], figure) <= @doubt(look, known)
        }
      }
    }
  }

  var best: (Int, Figure)? = none, least_doubt = 0
  for position, look in looks {
    invariant if best is some((i, known)) { least_doubt == @doubt(looks[i], known) }
    invariant every i in 0..position {
      every known in 0..@figure_count {
        if @can_match(looks, figures, i, known) {
          best is not none and least_doubt <= @doubt(looks[i], known)
        }
      }
    }

    for figure in 0..@figure_count {
      if not @can_match(looks, figures, position, figure) { continue }
      doubt = @doubt(look, figure)
      if best is none or doubt < least_doubt {
        best = (position, figure)
        least_doubt = doubt
      }
    }
  }

  best
}

fn Memory.can_match(self, looks: [Look], figures: [Figure], position: Int, figure: Figure) -> Bool {
  0 <= position < looks.size
    and figures[position] == unknown
    and 0 <= figure < @figure_count
    and not figures.has(figure)
    and @is_reminded(looks[position], figure)
}

// A first impression counts as much as the best likeness since, so when a mother comes back beside
// the daughter who was taken for her, it's the mother who keeps the name.
fn Memory.doubt(self, look: Look, figure: Figure) -> Int {
  proved require 0 <= figure < @figure_count
  spec since = result - difference(look, @first_sighting(figure).look)
  claim every seen in @sightings {
    seen.figure != figure or since <= difference(look, seen.look)
  }

  claim any seen in @sightings {
    seen.figure == figure and since == difference(look, seen.look)
  }

  first = difference(look, @first_sighting(figure).look)
  nearest = @seen_as(figure).map(s => difference(look, s.look)).min() else first
  first + nearest
}

// Goes back over the old sightings in the light of the faces that are now in the room.
fn reconsidered(before: [Sighting], year: Int, looks: [Look], figures: [Figure]) -> List<Sighting> {
  proved require nobody_is_doubled(before) and are_one_each(looks, figures)
  claim nobody_is_doubled(result) and result.size == before.size
  claim every i, after in result { is_fair(before[i], after, looks, figures) }
  claim every i, after in result { is_kept_if_right(before, before[i], after) }
  claim every i, after in result { is_owned_up_to(before[i], after, year) }
  claim every after in result { is_settled(result, after, looks, figures) }
  claim nobody_is_crossed(result, looks, figures)
  claim terminates

  var sightings = copy before

  // One correction can free the name that another was waiting for.
  while correct_in_turn(edit sightings, looks, figures)
      or exchange_two(edit sightings, looks, figures) {
    decreases total_misfit(sightings, looks, figures)
    invariant nobody_is_doubled(sightings) and sightings.size == before.size
    invariant every i, after in sightings {
      is_fair(before[i], after, looks, figures) and after.corrections == before[i].corrections
    }

    invariant every i, after in sightings { is_kept_if_right(before, before[i], after) }
  }

  spec settled = sightings
  for at, sighting in before {
    invariant sightings.size == before.size
    invariant every i, after in sightings {
      after == Sighting { ..settled[i], corrections: after.corrections }
        and if i < at { is_owned_up_to(before[i], after, year) } else { after == settled[i] }
    }

    (from, to) = (sighting.figure, sightings[at].figure)
    if from != to {
      sightings[at].corrections.push(Correction { year, from, to })
    }
  }

  sightings
}

// Gives each guess a chance to change, and returns whether any did.
fn correct_in_turn(edit sightings: List<Sighting>, looks: [Look], figures: [Figure]) -> Bool {
  proved require nobody_is_doubled(sightings) and are_one_each(looks, figures)
  claim nobody_is_doubled(sightings) and sightings.size == (old sightings).size
  claim every i, before in old sightings {
    is_fair(before, sightings[i], looks, figures) and sightings[i].corrections == before.corrections
  }

  claim every i, before in old sightings { is_kept_if_right(old sightings, before, sightings[i]) }
  claim result or every guess in sightings { is_settled(sightings, guess, looks, figures) }
  spec misfit_before = total_misfit(old sightings, looks, figures)
  claim if result {
    total_misfit(sightings, looks, figures) < misfit_before
  } else {
    sightings == old sightings
  }

  var has_changed = false
  for at in 0..sightings.size {
    invariant nobody_is_doubled(sightings) and sightings.size == (old sightings).size
    invariant every i, before in old sightings {
      sightings[i].corrections == before.corrections
        and if i < at {
          is_fair(before, sightings[i], looks, figures)
        } else {
          sightings[i] == before
        }
    }

    invariant every i, before in old sightings {
      is_kept_if_right(old sightings, before, sightings[i])
    }

    invariant has_changed
      or every i in 0..at { is_settled(sightings, sightings[i], looks, figures) }

    invariant total_misfit(sightings, looks, figures)
      <= misfit_before - if has_changed { 1 } else { 0 }

    rival = better_guess(sightings, sightings[at], looks, figures) else continue
    sightings[at].figure = figures[rival]
    has_changed = true
  }

  has_changed
}

// Two faces in one old scene may each be waiting for the other's name, and then neither can go
// first. This has one such pair exchange names, and returns whether there was one.
fn exchange_two(edit sightings: List<Sighting>, looks: [Look], figures: [Figure]) -> Bool {
  proved require nobody_is_doubled(sightings) and are_one_each(looks, figures)
  claim nobody_is_doubled(sightings) and sightings.size == (old sightings).size
  claim every i, before in old sightings {
    is_fair(before, sightings[i], looks, figures) and sightings[i].corrections == before.corrections
  }

  claim every i, before in old sightings { is_kept_if_right(old sightings, before, sightings[i]) }
  claim if result {
    total_misfit(sightings, looks, figures) < total_misfit(old sightings, looks, figures)
  } else {
    sightings == old sightings and nobody_is_crossed(sightings, looks, figures)
  }

  (i, j) = crossed_pair(sightings, looks, figures) else return false
  (first, second) = (sightings[i].figure, sightings[j].figure)
  sightings[i].figure = second
  sightings[j].figure = first
  true
}

fn crossed_pair(all: [Sighting], looks: [Look], figures: [Figure]) -> (Int, Int)? {
  proved require are_one_each(looks, figures)
  claim (result is none) == nobody_is_crossed(all, looks, figures)

  for i, one in all {
    for j, other in all {
      if one.year == other.year
          and would_rather_be(all, one, other.figure, looks, figures)
          and would_rather_be(all, other, one.figure, looks, figures) {
        return (i, j)
      }
    }
  }

  none
}

fn would_rather_be(
  all: [Sighting],
  guess: Sighting,
  figure: Figure,
  looks: [Look],
  figures: [Figure],
) -> Bool {
  proved require are_one_each(looks, figures)
  claim result == has_a_case(all, guess, figure, looks, figures)

  supposed = figures.find(guess.figure) else return false
  rival = figures.find(figure) else return false
  is_evidence(guess.look, looks[supposed], looks[rival]) and not is_beyond_doubt(all, guess)
}

// How unlike the old faces are to those in the room whom they're taken for. Each correction lowers
// it, which is why they come to an end.
spec fn total_misfit(sightings: [Sighting], looks: [Look], figures: [Figure]) -> Int {
  require figures.size == looks.size
  claim result >= 0

  sightings.sum(s => if figures.find(s.figure) is some(a) {
    difference(s.look, looks[a])
  } else {
    0
  })
}

spec fn are_one_each(looks: [Look], figures: [Figure]) -> Bool {
  figures.size == looks.size and every i, a in figures {
    every j, b in figures { i == j or a != b }
  }
}

// Finds the face in the room that an old sighting looks most like, if the guess should change.
fn better_guess(all: [Sighting], sighting: Sighting, looks: [Look], figures: [Figure]) -> Int? {
  proved require are_one_each(looks, figures)
  claim (result is none) == is_settled(all, sighting, looks, figures)
  claim if result is some(rival) {
    0 <= rival < looks.size
      and not was_seen(all, figures[rival], sighting.year)
      and any a, look in looks {
        figures[a] == sighting.figure and looks_more_like(sighting.look, look, looks[rival])
      }
  }

  // No rival whose name was free is closer than the one that's chosen.
  claim if result is some(rival) {
    every b, other in looks {
      was_seen(all, figures[b], sighting.year)
        or not looks_more_like(sighting.look, looks[rival], other)
    }
  }

  if is_beyond_doubt(all, sighting) { return none }
  supposed = looks[try figures.find(sighting.figure)]
  List
    .filled_by(looks.size, i => i)
    .filter(
      i => is_evidence(sighting.look, supposed, looks[i])
        and not was_seen(all, figures[i], sighting.year)
    )
    .min_by(i => difference(sighting.look, looks[i]))
}

// Whoever has a name in the room is only a guess too, and may be the one that's wrong. So that's
// no reason to doubt an old face that's the image of the one that the name was first given to.
fn is_beyond_doubt(all: [Sighting], guess: Sighting) -> Bool {
  claim result
    == (guess.is_first or any first in all {
      first.is_first and first.figure == guess.figure and is_image_of(first.look, guess.look)
    })

  guess.is_first
    or all.any(s => s.is_first and s.figure == guess.figure and is_image_of(s.look, guess.look))
}

fn was_seen(all: [Sighting], figure: Figure, year: Int) -> Bool {
  claim result == any seen in all { seen.year == year and seen.figure == figure }

  all.any(sighting => sighting.year == year and sighting.figure == figure)
}
