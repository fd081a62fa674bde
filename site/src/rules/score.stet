// Scores the player's hunches against the moss's guesses. Only the ending uses this. The guesses
// are a whole life's, so a face's number is its place among them.
import ./hunches { Face, Hunch, Hunches }
import ./verdict { Guess }

pub data Score { faces: Int, player: Int, moss: Int }

// The moss gave this face a new name, though it knows the same person by another.
pub fn is_met_twice(all: [Guess], face: Face) -> Bool {
  require 0 <= face < all.size

  guess = all[face]
  guess.sighting.is_first
    and all[..face].any(
      it => it.truth == guess.truth and it.sighting.figure != guess.sighting.figure
    )
}

// The first face of the same person, which may be this one.
pub fn first_face(all: [Guess], face: Face) -> Face {
  require 0 <= face < all.size
  claim 0 <= result <= face and all[result].truth == all[face].truth
  claim every earlier in 0..result { all[earlier].truth != all[face].truth }

  all.find_where(it => it.truth == all[face].truth) else panic("a face is its own person's")
}

pub fn is_right(all: [Guess], face: Face, hunch: Hunch) -> Bool {
  require 0 <= face < all.size

  match hunch {
    :someone_new => first_face(all, face) == face
    :same_as(other) => all[other].truth == all[face].truth
  }
}

pub fn score(all: [Guess], hunches: Hunches) -> Score {
  var player = 0, moss = 0
  for face, guess in all {
    moss_placed = guess.is_right() and not is_met_twice(all, face)
    if moss_placed { moss += 1 }
    player_placed = if hunches.get(face) is some(hunch) {
      is_right(all, face, hunch)
    } else {
      moss_placed
    }

    if player_placed { player += 1 }
  }

  Score { faces: all.size, player, moss }
}
