// These are the looks, the house, the answers and the lineages that several files' tests share.
import random
import ./family { Family }
import ./life { Life, replay }
import ./look { Age, Features, Look }
import ./progress { House, Progress, Step }

pub const mother = Look {
  sex: :female,
  age: :grown,
  features: Features {
    skin: 1,
    hair: :copper,
    curl: :wavy,
    eyes: :green,
    nose: :button,
    has_freckles: true,
  },
}

// She has everything of her mother's but the nose.
pub const daughter = Look { ..mother, features: Features { ..mother.features, nose: :long } }

pub const stranger = Look {
  ..mother,
  features: Features { ..mother.features, hair: :black, curl: :curly, eyes: :brown },
}

pub fn aged(look: Look, age: Age) -> Look { Look { ..look, age } }

// In house 7, Edith and Harold have Frances, who looks like her mother but for her straight hair.
pub fn house_seven(wakings: [Int], until: Int = 2025) -> Life {
  played_in(7, wakings, until: until)
}

// This lives in a house up to the end of `until`, waking in just these years.
pub fn played_in(house: Int, wakings: [Int], until: Int = 2025) -> Life {
  var life = Life(house)
  while life.approaching() is some(entry) and entry.year <= until {
    if wakings.has(entry.year) { life.wake() } else { life.sleep() }
  }

  life
}

// The progress of a player who wakes in just these years. At a step that shows a waking, they've
// got to the last of them. At any other, they've slept on to the end.
pub fn progress_in(house: Int, wakings: [Int], step: Step) -> Progress {
  until = if step is :watching | :musing { wakings[wakings.size - 1] } else { 2025 }
  answers = played_in(house, wakings, until: until).family.chronicle
    .filter(entry => entry.has_splash and entry.year <= until)
    .map(entry => wakings.has(entry.year))
  Progress { house: House(house), answers, step }
}

// A year has one splash at most, so this many answers see any house through to the end.
pub const most_splashes = 80

// The life of a player who sleeps through every splash.
pub fn never_woken(house: Int) -> Life { replay(house, [false; most_splashes]) }

// An answer for every splash. Generated Bools would nearly always spend the twelve wakings early,
// so some of these players are sparing, and still awake in 2025.
pub fn drawn_answers(seed: Int) -> List<Bool> {
  var dice = random.new(seed)
  eagerness = 0.1 + 0.5 * dice.float()
  List.filled_by(most_splashes, _ => dice.chance(eagerness))
}

// Each person's birth, features and parents, with the parents read from the scene of the birth.
pub fn lineages(family: Family) -> List<Text> {
  var all = List<Text>()
  for entry in family.chronicle {
    for person in entry.newcomers {
      it = person.features
      features =
        "{it.skin} {it.hair.name} {it.curl.name} {it.eyes.name} {it.nose.name} {it.has_freckles}"
      parents = if entry.event == :birth {
        "{all[entry.cast[0]]}, {all[entry.cast[2]]}"
      } else {
        ""
      }

      all.push("{person.born} {person.sex.name} {features} ({parents})")
    }
  }

  all
}
