// Scores the player's hunches against the moss's guesses. Only the ending uses this. The guesses
// are a whole life's, so a face's number is its place among them.
import ./hunches { Face, Hunch, Hunches }
import ./verdict { Guess }

pub data Score { faces: Int, player: Int, moss: Int }

// The moss gave this face a new name, though it knows the same person by another.
pub fn is_met_twice(all: [Guess], face: Face) -> Bool {
  require 0 <= face < all.size

  guess = all[face]
  guess.sighting.is_first
    and all[..face].any(
      it => it.truth == guess.truth and it.sighting.figure != guess.sighting.figure
    )
}

// The first face of the same person, which may be this one.
pub fn first_face(all: [Guess], face: Face) -> Face {
  require 0 <= face < all.size
  claim 0 <= result <= face and all[result].truth == all[face].truth
  claim every earlier in 0..result { all[earlier].truth != all[face].truth }

  all.find_where(it => it.truth == all[face].truth) else panic("a face is its own person's")
}

pub fn is_right(all: [Guess], face: Face, hunch: Hunch) -> Bool {
  require 0 <= face < all.size
  claim result == is_true(all, face, hunch)

  match hunch {
    :someone_new => first_face(all, face) == face
    :same_as(other) => all[other].truth == all[face].truth
  }
}

pub fn score(all: [Guess], hunches: Hunches) -> Score {
  spec faces = range_list(0, all.size)
  claim result.faces == all.size
  claim result.moss == faces.count(face => is_placed_by_the_moss(all, face))
  claim result.player == faces.count(face => match hunches.get(face) {
    some(hunch) => is_true(all, face, hunch)
    none => is_placed_by_the_moss(all, face)
  })

  // A player who's never wrong doesn't lose, and one who's never right doesn't win.
  claim if (every face, hunch in hunches { is_true(all, face, hunch) }) {
    result.player >= result.moss
  }

  claim if (every face, hunch in hunches { not is_true(all, face, hunch) }) {
    result.player <= result.moss
  }

  var player = 0, moss = 0
  for face, guess in all {
    moss_placed = guess.is_right() and not is_met_twice(all, face)
    if moss_placed { moss += 1 }
    player_placed = if hunches.get(face) is some(hunch) {
      is_right(all, face, hunch)
    } else {
      moss_placed
    }

    if player_placed { player += 1 }
  }

  Score { faces: all.size, player, moss }
}

// The rest of this file is only for the claims.

spec fn is_placed_by_the_moss(all: [Guess], face: Face) -> Bool {
  all.get(face) is some(guess) and guess.truth == guess.taken_for and every earlier in 0..face {
    not guess.sighting.is_first
      or all[earlier].truth != guess.truth
      or all[earlier].sighting.figure == guess.sighting.figure
  }
}

spec fn is_true(all: [Guess], face: Face, hunch: Hunch) -> Bool {
  all.get(face) is some(guess) and match hunch {
    :someone_new => every earlier in 0..face { all[earlier].truth != guess.truth }
    :same_as(other) => all.get(other)?.truth == guess.truth
  }
}
