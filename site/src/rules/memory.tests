import ./look { Age, Features }
import ./samples { aged, daughter, mother, stranger }

// Wakes once every ten years from 1950, and sees these looks.
fn after(wakings: [List<Look>]) -> Memory {
  var memory = Memory()
  for i, looks in wakings { memory.observe(1950 + 10 * i, looks) }
  memory
}

fn guesses(memory: Memory) -> List<Figure> { memory.sightings.map(s => s.figure) }

test "someone is known again when old, and a stranger is someone new" {
  memory = after([[mother], [stranger], [aged(mother, :old)]])
  expect guesses(memory) == [0, 1, 0]
  expect memory.figure_count == 2
  expect memory.sightings.map(s => s.is_first) == [true, true, false]
}

test "a grown daughter is taken for her mother, though the moss knew her as a child" {
  expect guesses(after([[mother, aged(daughter, :child)], [daughter]])) == [0, 1, 0]
}

test "a daughter stays mistaken for her mother while they're only seen apart" {
  memory = after([[mother], [daughter], [aged(mother, :old)], [daughter, stranger]])
  expect guesses(memory) == [0, 0, 0, 0, 1]
  expect memory.sightings.all(s => s.corrections.is_empty())
}

test "seeing mother and daughter together corrects the mistake, and the mother keeps her name" {
  for pair in [[daughter, aged(mother, :old)], [aged(mother, :old), daughter]] {
    memory = after([[mother], [daughter], copy pair[..]])
    expect memory.seen_as(0).map(s => s.look) == [mother, aged(mother, :old)]
    expect memory.seen_as(1).map(s => s.look) == [daughter, daughter]
    expect memory.sightings[1].corrections == [Correction { year: 1970, from: 0, to: 1 }]
  }
}

test "beside her mother, a daughter is known for the child that she was" {
  memory = after([[mother, aged(daughter, :child)], [daughter], [daughter, aged(mother, :old)]])
  expect guesses(memory) == [0, 1, 1, 1, 0]
}

test "a rival who is only as like the old face is no evidence" {
  // The daughter is one feature away from each of the two who are seen together.
  cousin = Look { ..mother, features: Features { ..mother.features, nose: :broad } }
  memory = after([[mother], [daughter], [mother, cousin]])
  expect guesses(memory) == [0, 0, 0, 1]
  expect memory.sightings.all(s => s.corrections.is_empty())
}

test "a face that's the image of its name's first face isn't given to a poorer likeness" {
  // The daughter is rightly known again. Later her sister is taken for her, beside their cousin.
  sister = Look { ..daughter, features: Features { ..daughter.features, eyes: :hazel } }
  cousin = Look { ..daughter, features: Features { ..daughter.features, skin: 2 } }
  memory = after([[cousin, daughter], [daughter], [cousin, sister]])
  expect guesses(memory) == [0, 1, 1, 0, 1]
  expect memory.sightings.all(s => s.corrections.is_empty())
}

test "of two rivals, a correction goes to the closer, wherever she stands" {
  // The sister differs from the daughter only by a shade of skin.
  sister = Look { ..daughter, features: Features { ..daughter.features, skin: 2 } }
  expect guesses(after([[mother], [daughter], [mother, sister, daughter]])) == [0, 2, 0, 1, 2]
  expect guesses(after([[mother], [daughter], [mother, daughter, sister]])) == [0, 1, 0, 1, 2]
}

test "a mistake is corrected even if another correction has to free the name first" {
  // The daughter is taken for the mother, and her own little girl for the child that she was.
  youngest = Look { ..daughter, features: Features { ..daughter.features, eyes: :hazel } }
  (first, last) = ([mother, aged(daughter, :child)], [mother, daughter, youngest])
  expect guesses(after([first, [daughter, aged(youngest, :child)]])) == [0, 1, 0, 1]
  expect guesses(after([first, [aged(youngest, :child), daughter], last])) == [0, 1, 2, 1, 0, 1, 2]
  expect guesses(after([first, [daughter, aged(youngest, :child)], last])) == [0, 1, 1, 2, 0, 1, 2]
}

test "two faces in one scene aren't left with each other's names, wherever they stood" {
  // This time the mother comes back gray, so the daughter's old face is more like the youngest's.
  youngest = Look { ..daughter, features: Features { ..daughter.features, eyes: :hazel } }
  (first, last) = ([mother, aged(daughter, :child)], [aged(mother, :old), daughter, youngest])
  expect guesses(after([first, [aged(youngest, :child), daughter], last])) == [0, 1, 2, 1, 0, 1, 2]
  expect guesses(after([first, [daughter, aged(youngest, :child)], last])) == [0, 1, 1, 2, 0, 1, 2]
}

test "of two figures that a face resembles, the closer wins" {
  expect guesses(after([[mother, daughter], [daughter], [mother]])) == [0, 1, 1, 0]
}

test "of two faces that resemble one figure, the closer takes it, and a tie goes to the first" {
  sister = Look { ..daughter, features: Features { ..daughter.features, nose: :broad } }
  expect guesses(after([[mother], [daughter, aged(mother, :old)]])) == [0, 1, 0]
  expect guesses(after([[mother], [daughter, sister]])) == [0, 0, 1]
  expect guesses(after([[daughter, sister], [mother]])) == [0, 1, 0]
}

test "twins are two people, and an empty room changes nothing" {
  expect guesses(after([[mother, mother], [], [mother, mother, mother]])) == [0, 1, 0, 1, 2]
}

type Room = List<(Bool, Age)> where it.size <= 5
type Wakings = List<Room> where it.size <= 12

test "every figure keeps exactly one first sighting" (wakings: Wakings) {
  looks = wakings.map(
    w => w.map(((is_mother, age)) => aged(if is_mother { mother } else { daughter }, age))
  )
  memory = after(looks)
  for figure in 0..memory.figure_count { expect memory.seen_as(figure).count(s => s.is_first) == 1 }
}
