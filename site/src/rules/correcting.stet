// The moss's second job at a waking: it corrects old guesses, where two people side by side are
// evidence against them. Throughout, `looks` are those in the room, and `figures` are whom it has
// just taken them for.
part of memory

// Goes back over the old sightings in the light of the looks that are now in the room.
fn reconsidered(before: [Sighting], year: Int, looks: [Look], figures: [Figure]) -> List<Sighting> {
  proved require nobody_is_doubled(before) and are_one_each(looks, figures)
  claim nobody_is_doubled(result) and result.size == before.size
  claim every i, after in result { is_fair(before[i], after, looks, figures) }
  claim every i, after in result { is_kept_if_right(before, before[i], after) }
  claim every i, after in result { is_owned_up_to(before[i], after, year) }
  claim every after in result { is_settled(result, after, looks, figures) }
  claim nobody_is_crossed(result, looks, figures)
  claim terminates

  var sightings = copy before

  // One correction can free the name that another was waiting for.
  while correct_in_turn(edit sightings, looks, figures)
      or exchange_two(edit sightings, looks, figures) {
    decreases total_misfit(sightings, looks, figures)
    invariant nobody_is_doubled(sightings) and sightings.size == before.size
    invariant every i, after in sightings {
      is_fair(before[i], after, looks, figures) and after.corrections == before[i].corrections
    }

    invariant every i, after in sightings { is_kept_if_right(before, before[i], after) }
  }

  spec settled = sightings
  for at, sighting in before {
    invariant sightings.size == before.size
    invariant every i, after in sightings {
      after == Sighting { ..settled[i], corrections: after.corrections }
        and if i < at { is_owned_up_to(before[i], after, year) } else { after == settled[i] }
    }

    (from, to) = (sighting.figure, sightings[at].figure)
    if from != to {
      sightings[at].corrections.push(Correction { year, from, to })
    }
  }

  sightings
}

// Gives each guess a chance to change, and returns whether any did.
fn correct_in_turn(edit sightings: List<Sighting>, looks: [Look], figures: [Figure]) -> Bool {
  proved require nobody_is_doubled(sightings) and are_one_each(looks, figures)
  claim nobody_is_doubled(sightings) and sightings.size == (old sightings).size
  claim every i, before in old sightings {
    is_fair(before, sightings[i], looks, figures) and sightings[i].corrections == before.corrections
  }

  claim every i, before in old sightings { is_kept_if_right(old sightings, before, sightings[i]) }
  claim result or every guess in sightings { is_settled(sightings, guess, looks, figures) }
  spec misfit_before = total_misfit(old sightings, looks, figures)
  claim if result {
    total_misfit(sightings, looks, figures) < misfit_before
  } else {
    sightings == old sightings
  }

  var has_changed = false
  for at in 0..sightings.size {
    invariant nobody_is_doubled(sightings) and sightings.size == (old sightings).size
    invariant every i, before in old sightings {
      sightings[i].corrections == before.corrections
        and if i < at {
          is_fair(before, sightings[i], looks, figures)
        } else {
          sightings[i] == before
        }
    }

    invariant every i, before in old sightings {
      is_kept_if_right(old sightings, before, sightings[i])
    }

    invariant has_changed
      or every i in 0..at { is_settled(sightings, sightings[i], looks, figures) }

    invariant total_misfit(sightings, looks, figures)
      <= misfit_before - if has_changed { 1 } else { 0 }

    rival = better_guess(sightings, sightings[at], looks, figures) else continue
    sightings[at].figure = figures[rival]
    has_changed = true
  }

  has_changed
}

// Finds the position of whoever in the room an old sighting looks most like, if the guess should
// change. This is the code for `is_settled`.
fn better_guess(all: [Sighting], sighting: Sighting, looks: [Look], figures: [Figure]) -> Int? {
  proved require are_one_each(looks, figures)
  claim (result is none) == is_settled(all, sighting, looks, figures)
  claim if result is some(rival) {
    0 <= rival < looks.size
      and not was_seen(all, figures[rival], sighting.year)
      and any a, look in looks {
        figures[a] == sighting.figure and looks_more_like(sighting.look, look, looks[rival])
      }
  }

  // No rival whose name was free is closer than the one that's chosen.
  claim if result is some(rival) {
    every b, other in looks {
      was_seen(all, figures[b], sighting.year)
        or not looks_more_like(sighting.look, looks[rival], other)
    }
  }

  if is_beyond_doubt(all, sighting) { return none }
  supposed = looks[try figures.find(sighting.figure)]
  List
    .filled_by(looks.size, i => i)
    .filter(
      i => is_evidence(sighting.look, supposed, looks[i])
        and not was_seen(all, figures[i], sighting.year)
    )
    .min_by(i => difference(sighting.look, looks[i]))
}

// Two sightings in one old scene may each be waiting for the other's name, and then neither can go
// first. This has one such pair exchange names, and returns whether there was one.
fn exchange_two(edit sightings: List<Sighting>, looks: [Look], figures: [Figure]) -> Bool {
  proved require nobody_is_doubled(sightings) and are_one_each(looks, figures)
  claim nobody_is_doubled(sightings) and sightings.size == (old sightings).size
  claim every i, before in old sightings {
    is_fair(before, sightings[i], looks, figures) and sightings[i].corrections == before.corrections
  }

  claim every i, before in old sightings { is_kept_if_right(old sightings, before, sightings[i]) }
  claim if result {
    total_misfit(sightings, looks, figures) < total_misfit(old sightings, looks, figures)
  } else {
    sightings == old sightings and nobody_is_crossed(sightings, looks, figures)
  }

  (i, j) = crossed_pair(sightings, looks, figures) else return false
  (first, second) = (sightings[i].figure, sightings[j].figure)
  sightings[i].figure = second
  sightings[j].figure = first
  true
}

// This is the code for `nobody_is_crossed`.
fn crossed_pair(all: [Sighting], looks: [Look], figures: [Figure]) -> (Int, Int)? {
  proved require are_one_each(looks, figures)
  claim (result is none) == nobody_is_crossed(all, looks, figures)

  for i, one in all {
    for j, other in all {
      if one.year == other.year
          and can_make_a_case(all, one, other.figure, looks, figures)
          and can_make_a_case(all, other, one.figure, looks, figures) {
        return (i, j)
      }
    }
  }

  none
}

// This is the code for `has_a_case`.
fn can_make_a_case(
  all: [Sighting],
  guess: Sighting,
  figure: Figure,
  looks: [Look],
  figures: [Figure],
) -> Bool {
  proved require are_one_each(looks, figures)
  claim result == has_a_case(all, guess, figure, looks, figures)

  supposed = figures.find(guess.figure) else return false
  rival = figures.find(figure) else return false
  is_evidence(guess.look, looks[supposed], looks[rival]) and not is_beyond_doubt(all, guess)
}

// This is the code for `looks_more_like`.
fn is_evidence(remembered: Look, supposed: Look, rival: Look) -> Bool {
  claim result == looks_more_like(remembered, supposed, rival)

  resembles(remembered, rival) and difference(remembered, rival) < difference(remembered, supposed)
}

// Whoever has a name in the room is only a guess too, and may be the one that's wrong. So that's
// no reason to doubt an old sighting that's the image of the one that the name was first given to.
fn is_beyond_doubt(all: [Sighting], guess: Sighting) -> Bool {
  claim result
    == (guess.is_first or any first in all {
      first.is_first and first.figure == guess.figure and is_image_of(first.look, guess.look)
    })

  guess.is_first
    or all.any(s => s.is_first and s.figure == guess.figure and is_image_of(s.look, guess.look))
}

fn was_seen(all: [Sighting], figure: Figure, year: Int) -> Bool {
  claim result == any seen in all { seen.year == year and seen.figure == figure }

  all.any(sighting => sighting.year == year and sighting.figure == figure)
}

// The rest of this file is only for the claims. Where code does the same job as one of these, the
// two are kept apart, so that a slip in the code can't change what a claim means.

// Evidence is two people side by side: the one whom a remembered look was taken for, and a rival
// who looks more like it.
spec fn looks_more_like(remembered: Look, supposed: Look, rival: Look) -> Bool {
  difference(remembered, supposed) > difference(remembered, rival) and resembles(remembered, rival)
}

// An old sighting stays as it was, unless two of these looks are evidence for its new figure.
spec fn is_fair(before: Sighting, after: Sighting, looks: [Look], figures: [Figure]) -> Bool {
  after.year == before.year
    and after.look == before.look
    and after.is_first == before.is_first
    and (after.figure == before.figure or not before.is_first)
    and (after.figure == before.figure or any a, supposed in looks {
      any b, rival in looks {
        figures[a] == before.figure
          and figures[b] == after.figure
          and looks_more_like(before.look, supposed, rival)
      }
    })
}

// A person has the same features for life, so a right guess has those of its name's first sighting.
spec fn is_kept_if_right(all: [Sighting], before: Sighting, after: Sighting) -> Bool {
  every first in all {
    if first.is_first
        and first.figure == before.figure
        and first.look.features == before.look.features {
      after.figure == before.figure
    }
  }
}

// A guess that changes is noted once, with what it was and what it became.
spec fn is_owned_up_to(before: Sighting, after: Sighting, year: Int) -> Bool {
  if after.figure == before.figure { return after.corrections == before.corrections }
  after.corrections
    == before.corrections + [Correction { year, from: before.figure, to: after.figure }]
}

// These looks are no evidence against this guess, unless it's for a name that someone else had in
// that old scene. A name's first sighting needs no defense, and nor does its image.
spec fn is_settled(all: [Sighting], guess: Sighting, looks: [Look], figures: [Figure]) -> Bool {
  is_beyond_doubt(all, guess) or every a, supposed in looks {
    every b, rival in looks {
      if figures[a] == guess.figure and looks_more_like(guess.look, supposed, rival) {
        was_seen(all, figures[b], guess.year)
      }
    }
  }
}

// These looks are evidence that an old guess should have been this other figure.
spec fn has_a_case(
  all: [Sighting],
  guess: Sighting,
  figure: Figure,
  looks: [Look],
  figures: [Figure],
) -> Bool {
  not is_beyond_doubt(all, guess) and any a, supposed in looks {
    any b, rival in looks {
      figures[a] == guess.figure
        and figures[b] == figure
        and looks_more_like(guess.look, supposed, rival)
    }
  }
}

spec fn nobody_is_crossed(all: [Sighting], looks: [Look], figures: [Figure]) -> Bool {
  every one in all {
    every other in all {
      one.year != other.year
        or not has_a_case(all, one, other.figure, looks, figures)
        or not has_a_case(all, other, one.figure, looks, figures)
    }
  }
}

// How unlike the old sightings are to those in the room whom they're taken for. Each correction
// lowers it, which is why they come to an end.
spec fn total_misfit(sightings: [Sighting], looks: [Look], figures: [Figure]) -> Int {
  require figures.size == looks.size
  claim result >= 0

  sightings.sum(s => if figures.find(s.figure) is some(a) {
    difference(s.look, looks[a])
  } else {
    0
  })
}

spec fn are_one_each(looks: [Look], figures: [Figure]) -> Bool {
  figures.size == looks.size and every i, a in figures {
    every j, b in figures { i == j or a != b }
  }
}
