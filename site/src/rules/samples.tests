// These are the faces, the house and the answers that several files' tests share.
import random
import ./face { Age, Features, Look }
import ./life { Life }

pub const mother = Look {
  sex: :female,
  age: :grown,
  features: Features {
    skin: 1,
    hair: :copper,
    curl: :wavy,
    eyes: :green,
    nose: :button,
    has_freckles: true,
  },
}

// She has everything of her mother's but the nose.
pub const daughter = Look { ..mother, features: Features { ..mother.features, nose: :long } }

pub const stranger = Look {
  ..mother,
  features: Features { ..mother.features, hair: :black, curl: :curly, eyes: :brown },
}

pub fn aged(look: Look, age: Age) -> Look { Look { ..look, age } }

// In house 7, Edith and Harold have Frances, who looks like her mother but for her straight hair.
pub fn house_seven(wakings: [Int], until: Int = 2025) -> Life {
  played_in(7, wakings, until: until)
}

// This lives in a house up to the end of `until`, waking in just these years.
pub fn played_in(house: Int, wakings: [Int], until: Int = 2025) -> Life {
  var life = Life(house)
  while life.approaching() is some(entry) and entry.year <= until {
    if wakings.has(entry.year) { life.wake() } else { life.sleep() }
  }

  life
}

// An answer for every splash that a house could have. Generated Bools would nearly always spend the
// twelve wakings early, so some of these players are sparing, and still awake in 2025.
pub fn drawn_answers(seed: Int) -> List<Bool> {
  var dice = random.new(seed)
  eagerness = 0.1 + 0.5 * dice.float()
  List.filled_by(80, _ => dice.chance(eagerness))
}
