// What a person looks like, and how alike two looks are. A Look has no name and no id in it, and
// it's all that the moss ever learns about anyone.

pub type Sex = female | male
pub type Age = baby | child | grown | old

// Skin tones run from the palest to the darkest.
pub type Skin = Int where 0 <= it <= 4
pub type Hair = copper | flaxen | chestnut | black
pub type Curl = straight | wavy | curly
pub type Eyes = blue | green | hazel | brown
pub type Nose = button | long | broad

// These are the things that run in a family, and that a person keeps for life.
pub data Features { skin: Skin, hair: Hair, curl: Curl, eyes: Eyes, nose: Nose, has_freckles: Bool }

pub data Look { sex: Sex, age: Age, features: Features }

// Two looks that differ by no more than this could be one person, as far as the moss can tell.
const close_enough = 4

// One feature weighs less than growing up does. So a grown daughter looks more like the mother
// whom the moss remembers than like the child she used to be.
const feature_weight = 3
const growing_up_weight = 4
const nothing_alike = 20

pub table age_at(years: Int) -> Age {
  0..=1   => :baby
  2..=14  => :child
  15..=57 => :grown
  else    => :old
}

pub fn resembles(a: Look, b: Look) -> Bool {
  claim result == (difference(a, b) <= 4)

  // A baby resembles every other baby, and nobody else.
  claim if a.age == :baby or b.age == :baby { result == (a.age == b.age) }

  // From childhood on, everyone resembles themselves at any age.
  claim if a.age != :baby and b.age != :baby and a.sex == b.sex and a.features == b.features {
    result
  }

  // Nobody older is taken for the other sex, or for someone who differs in two plain ways.
  claim if result and a.age != :baby { a.sex == b.sex and plain_differences(a, b) <= 1 }

  difference(a, b) <= close_enough
}

pub fn difference(a: Look, b: Look) -> Int {
  claim result >= 0
  claim if a == b { result == 0 }
  spec skin_gap = max(a.features.skin, b.features.skin) - min(a.features.skin, b.features.skin)
  claim if a.age == :baby and b.age == :baby { result == skin_gap }
  claim if a.age != :baby and b.age != :baby and a.sex == b.sex {
    aging = if a.age == b.age { 0 } else if a.age == :child or b.age == :child { 4 } else { 1 }
    result == skin_gap + aging + 3 * plain_differences(a, b)
  }

  shades = (a.features.skin - b.features.skin).abs()

  // A shawl hides nearly everything, so one baby is much like another.
  if a.age == :baby and b.age == :baby { return shades }
  if a.sex != b.sex { return nothing_alike }
  shades + age_gap(a.age, b.age) + feature_weight * unshared_features(a, b)
}

// Whether these two have the same features, as far as shows. A shawl or gray hair may hide some.
pub fn is_image_of(a: Look, b: Look) -> Bool {
  spec is_either_a_baby = a.age == :baby or b.age == :baby
  claim result
    == (a.features.skin == b.features.skin and (is_either_a_baby or plain_differences(a, b) == 0))

  if a.features.skin != b.features.skin { return false }
  a.age == :baby or b.age == :baby or unshared_features(a, b) == 0
}

table age_gap(a: Age, b: Age) -> Int {
  :baby  | _      => nothing_alike
  _      | :baby  => nothing_alike
  :child | :child => 0
  :child | _      => growing_up_weight
  _      | :child => growing_up_weight
  :grown | :old   => 1
  :old   | :grown => 1
  _      | _      => 0
}

fn unshared_features(a: Look, b: Look) -> Int {
  (first, second) = (a.features, b.features)
  is_either_gray = a.age == :old or b.age == :old
  one_if(first.hair != second.hair and not is_either_gray)
    + one_if(first.curl != second.curl)
    + one_if(first.eyes != second.eyes)
    + one_if(first.nose != second.nose)
    + one_if(first.has_freckles != second.has_freckles)
}

fn one_if(condition: Bool) -> Int {
  if condition { 1 } else { 0 }
}

// It makes no difference which of two people the moss saw first.
pub proof fn resemblance_is_mutual(a: Look, b: Look) { claim difference(a, b) == difference(b, a) }

// The rest of this file is only for the claims.

// How many features a player could tell two portraits apart by. Gray hair hides its color.
spec fn plain_differences(a: Look, b: Look) -> Int {
  (first, second) = (a.features, b.features)
  are_shared = [
    first.hair == second.hair or a.age == :old or b.age == :old,
    first.curl == second.curl,
    first.eyes == second.eyes,
    first.nose == second.nose,
    first.has_freckles == second.has_freckles,
  ]
  are_shared.count(is_shared => not is_shared)
}
