// These are the faces that several files' tests share.
import ./face { Age, Features, Look }

pub const mother = Look {
  sex: :female,
  age: :grown,
  features: Features {
    skin: 1,
    hair: :copper,
    curl: :wavy,
    eyes: :green,
    nose: :button,
    has_freckles: true,
  },
}

// She has everything of her mother's but the nose.
pub const daughter = Look { ..mother, features: Features { ..mother.features, nose: :long } }

pub const stranger = Look {
  ..mother,
  features: Features { ..mother.features, hair: :black, curl: :curly, eyes: :brown },
}

pub fn aged(look: Look, age: Age) -> Look { Look { ..look, age } }
