// Birthdays, and the ages that the scripts tell.
import ../rules/event { Entry }
import ../rules/family { Family }
import ../rules/life { replay }
import ../rules/person { Id }
import ../rules/progress { House }
import ../rules/samples { drawn_answers, played_in }
import ./memoir { passages }
import ./script { Season }
import ./telling { true_script, unwatched_script }

test "Tess, who was born in the autumn, has her birthday in the autumn" {
  expect [1978, 2017].map(year => unwatched_script(25, year).season) == [:autumn, :autumn]
}

test "nobody loses her job at ninety, or has her homework marked at four" {
  expect unwatched_script(21, 2011).chronicle
    == "Mabel was asked to leave the choir, and told everyone that it was her own idea."
  expect unwatched_script(2, 1979).chronicle
    == "Gemma looked at the moss through a glass, with help from Ruth, and reported a forest."
}

test "a child who turns six in the autumn is already at school that spring" {
  expect unwatched_script(18, 2000).season == :autumn
  expect unwatched_script(18, 2006).chronicle
    == "Ada did a school project on moss, with help from Nina, and got a B."
}

test "an age at death goes by the seasons, even of a birth that had no splash" {
  (house, wakings, year, line) = each(
    (9, [1951, 2023][..], 2023, "Carol died, aged 71."),
    (9, [1951, 2023][..], 2022, "Graham died, aged 74."),
    (3, List<Int>()[..], 2012, "Frances died, aged 58."),
    (63, [1951, 2024][..], 2024, "Word came that Tony had died, aged 72."),
    (25, List<Int>()[..], 2024, "Roy died, aged 74."),
  )
  records = passages(played_in(house, wakings)).flat_map(passage => passage.records)
  expect records.first_where(it => it.year == year)?.text == line
}

// Goes through the seasons one at a time, and counts someone's birthdays up to this scene.
fn birthdays_had(family: Family, id: Id, scene: Entry) -> Int {
  birth = family.chronicle.first_where(it => it.event == :birth and it.cast[1] == id)
  birthday = birth.map(it => true_script(family, it).season) else Season.spring
  now = (scene.year, true_script(family, scene).season)
  var count = 0
  for year in family.people[id].born..=scene.year {
    for season in [Season.spring, Season.summer, Season.autumn, Season.winter] {
      if season == birthday and year > family.people[id].born { count += 1 }
      if (year, season) == now { return count }
    }
  }

  panic("nobody is in a scene before their birth")
}

// Every number in a line of the chronicle is the age of whoever it's about. Returns each kind of
// case that came up.
fn audit_ages(house: Int, answers: [Bool]) -> List<Text> {
  family = replay(house, answers).family
  var kinds = List<Text>()
  for entry in family.chronicle.filter(entry => entry.event != :quiet) {
    id = if entry.event is :death(late) { late } else { entry.cast[0] }
    line = true_script(family, entry).chronicle
    for word in line.replace(",", "").replace(".", "").split(' ') {
      age = word.to_int() else continue
      expect age == birthdays_had(family, id, entry)
      kind = ["Word came", "died", "turned"].first_where(it => line.contains(it)) else "other"
      kinds.push(if age < entry.year - family.people[id].born { "{kind} early" } else { kind })
    }
  }

  kinds
}

test "an age that's told is the number of birthdays so far" (house: House, seed: u32) {
  _ = audit_ages(house, drawn_answers(seed))
}

test "ages go by birthdays in 500 houses, with deaths on both sides of a birthday" {
  var kinds = Set<Text>()
  for house in 1..=500 {
    for kind in audit_ages(house, drawn_answers(house)) { kinds.add(kind) }
  }

  expect kinds == Set.of(["turned", "died", "died early", "Word came", "Word came early"])
}
