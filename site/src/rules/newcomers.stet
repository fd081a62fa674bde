// Makes up the people who join the family, by marriage or by birth.
import random { Rng }
import ./family { Family }
import ./look { Curl, Eyes, Features, Hair, Nose, Sex, Skin }
import ./person { Id, Person }

const surnames: List<Text> = [
  "Ashworth", "Brennan", "Calloway", "Dunmore", "Ellery", "Fairley", "Garrow", "Hallam", "Ingram",
  "Jessop", "Kendrick", "Lovell", "Marlow", "Naylor", "Oakes", "Pryce", "Quill", "Redfern",
  "Sallow", "Thackeray", "Underhill", "Varley", "Whitlock",
]

table names_in_fashion(sex: Sex, born: Int) -> Str {
  :female | 1900..=1944 => "Edith Nora Vera Hilda Mabel Irene Winnie Olive Dora Enid"
  :female | 1945..=1968 => "Ruth Judith Carol Susan Frances Maggie Helen Lorna Janet Rita"
  :female | 1969..=1994 => "Claire Nina Joanna Tess Naomi Rachel Becky Leah Gemma Anna"
  :female | _           => "Ivy Maya Freya Esme Zara Niamh Lily Ada Imogen Phoebe"
  :male   | 1900..=1944 => "Walter Arthur Stanley Frank Albert Leonard Cyril Ernest Harold Sid"
  :male   | 1945..=1968 => "Peter Colin Martin Alan Dennis Graham Roy Keith Tony Desmond"
  :male   | 1969..=1994 => "Daniel Simon Owen Marcus Adam Joel Ravi Neil Jamie Luke"
  :male   | _           => "Theo Noah Finn Kit Oscar Isaac Rowan Eli Sam Jonah"
}

pub fn surname(house: Int) -> Text { surnames[house.floor_mod(surnames.size)] }

// Someone who comes from outside, and takes after nobody.
pub fn outsider(family: Family, sex: Sex, born: Int, edit dice: Rng) -> Person {
  features = unlike_anyone(family, sex, edit dice, (edit rng) => any_features(edit rng))
  Person {
    name: unused_name(family, sex, born, edit dice),
    sex,
    born,
    features,
    lifespan: dice.between(72, 91),
  }
}

// A daughter takes after her mother, and a son after his father.
pub fn baby(family: Family, mother: Id, father: Id, sex: Sex, edit dice: Rng) -> Person {
  (hers, his) = (family.people[mother].features, family.people[father].features)
  (model, other) = if sex == :female { (hers, his) } else { (his, hers) }
  features = unlike_anyone(family, sex, edit dice, (edit rng) => inherit(model, other, edit rng))
  born = family.year()
  Person {
    name: unused_name(family, sex, born, edit dice),
    sex,
    born,
    features,
    lifespan: dice.between(72, 91),
    mother,
  }
}

// No two people of one sex have all the same features. Their portraits can still be the same, as
// when gray hair hides the one difference.
fn unlike_anyone(
  family: Family,
  sex: Sex,
  edit dice: Rng,
  draw: fn(edit Rng) -> Features,
) -> Features {
  loop {
    features = draw(edit dice)
    if not family.people.any(p => p.sex == sex and p.features == features) { return features }
  }
}

fn any_features(edit dice: Rng) -> Features {
  skin = Skin(pick([0, 0, 1, 1, 2, 3, 4], edit dice))
  is_fair = skin <= 1
  Features {
    skin,
    hair: if is_fair {
      pick(Hair.all, edit dice)
    } else {
      pick([Hair.chestnut, Hair.black], edit dice)
    },
    curl: pick(Curl.all, edit dice),
    eyes: if is_fair {
      pick(Eyes.all, edit dice)
    } else {
      pick([Eyes.hazel, Eyes.brown], edit dice)
    },
    nose: pick(Nose.all, edit dice),
    has_freckles: dice.chance(0.35),
  }
}

// A child differs from its model in one feature, or now and then in two.
fn inherit(model: Features, other: Features, edit dice: Rng) -> Features {
  var features = Features { ..model, skin: Skin(model.skin + (other.skin - model.skin) / 3) }
  changes = if dice.chance(0.2) { 2 } else { 1 }
  for _ in 0..changes {
    // Most changes come from the other parent, and the rest from further back.
    source = if dice.chance(0.7) { other } else { any_features(edit dice) }
    match dice.below(5) {
      0 => features.hair = source.hair
      1 => features.curl = source.curl
      2 => features.eyes = source.eyes
      3 => features.nose = source.nose
      else => features.has_freckles = source.has_freckles
    }
  }

  features
}

fn unused_name(family: Family, sex: Sex, born: Int, edit dice: Rng) -> Text {
  var free = List<Text>()
  for name in names_in_fashion(sex, born).split(' ') {
    if not family.people.any(person => person.name == name) { free.push(name) }
  }

  pick(free, edit dice)
}

fn pick<T: Copy>(choices: [T], edit dice: Rng) -> T { choices[dice.below(choices.size)] }
