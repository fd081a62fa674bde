import ../rules/life { Life, replay }
import ../rules/progress { House }
import ../rules/samples { drawn_answers, most_splashes, never_woken }

test "every event has a script whose speakers are in the room, and old enough to talk" (
  house: u16,
  answers: [Bool; most_splashes],
) {
  family = replay(house, answers).family
  for entry in family.chronicle.filter(entry => entry.event != :quiet) {
    for line in true_script(family, entry).lines {
      speaker = line.speaker else continue
      expect family.people[entry.cast[speaker]].age_in(entry.year) >= 4
    }
  }
}

test "an omen names nobody, and is the same whether or not the moss wakes" (house: u16) {
  var life = Life(house)
  while life.approaching() is some(entry) {
    felt = true_script(life.family, entry)
    if entry.mind() == :torn { life.wake() } else { life.sleep() }
    told = true_script(life.family, life.family.entry(entry.year))
    expect (felt.omen, felt.splash, felt.season) == (told.omen, told.splash, told.season)
    expect not life.family.people.any(person => felt.omen.contains(person.name))
  }
}

test "a swayed decision remembers what would have happened" {
  family = replay(7, [false, false, true]).family
  expect true_script(family, family.entry(1949)).chronicle
    == "Edith planted a dead-looking stick in the yard. It was a pear tree."
  expect had_the_moss_slept(family, family.entry(1949))
    == "Edith bought a pear sapling, took it for dead, and threw it out."
  expect had_the_moss_slept(family, family.entry(1946)) is none
}

test "someone who had left home isn't mourned as if their chair were still warm" {
  var distant = 0
  for house in 1..=100 {
    family = never_woken(house).family
    for entry in family.chronicle {
      :death(id) = entry.event else continue
      is_distant = true_script(family, entry).chronicle.starts_with("Word came")
      has_left = family.chronicle.any(
        it => it.is_about(id) and (it.event is :parting | :quarrel or it.mind() is not none)
      )
      if is_distant { distant += 1 }
      expect has_left or not is_distant
    }
  }

  expect distant > 0
}

pub fn unwatched_script(house: Int, year: Int) -> Script {
  family = never_woken(house).family
  true_script(family, family.entry(year))
}

test "nobody says that they took in the cat, when it was someone else" {
  expect unwatched_script(7, 1985).chronicle.starts_with("Martin let a stray cat in")
  expect unwatched_script(7, 1988).lines.last()?.text == "We took you in out of the snow."
}

test "nobody has paid sixpence for a tree in 1986" {
  expect unwatched_script(1083, 1986).lines.last()?.text
    == "Kindling, then. That's good money gone."
}

// Each of these words takes something for granted about the family, which has to be so.
fn audit_words(family: Family, entry: Entry) {
  script = true_script(family, entry)
  words = ([script.omen, script.chronicle] + script.lines.map(line => line.text)).join(" ")
  past = family.chronicle.filter(it => it.year < entry.year)
  (lead, last) = (entry.cast[0], entry.cast[entry.cast.size - 1])
  ages = entry.cast.map(id => entry.year - family.people[id].born)
  leads_past = past.filter(it => it.cast.first() == lead)
  birth = past.first_where(it => it.event == :birth and it.cast[1] == lead)
  is_child_of_lead = past.any(it => it.event == :birth and it.cast[..2] == [lead, last])
  for (phrase, is_so) in [
    ("I took you in", leads_past.any(it => it.answer_to(:stray) == true)),
    ("took you in", past.any(it => it.answer_to(:stray) == true and entry.year - it.year <= 16)),
    ("the piano", not past.any(it => it.answer_to(:piano) == false)),
    ("that dead stick", past.any(it => it.answer_to(:pear) == true)),
    ("returned the can opener", leads_past.any(it => it.event == :parting)),
    ("a doctor now", leads_past.any(it => it.answer_to(:scholarship) == true)),
    ("back from New Zealand", leads_past.any(it => it.answer_to(:voyage) == false)),
    ("I got your letter", past.any(it => it.answer_to(:letter) == true and it.cast == [last])),
    ("Mum", is_child_of_lead),
    ("Happy birthday", birth.map(it => true_script(family, it).season == script.season) else true),
    (" job", ages[0] <= 65),
    ("homework", ages[ages.size - 1] >= 6),
    ("school project", ages[ages.size - 1] >= 6),
    ("sixpence", entry.year <= 1971),
  ] {
    expect is_so or not words.contains(phrase)
  }
}

fn audit_scripts(house: Int, answers: [Bool]) {
  family = replay(house, answers).family
  for entry in family.chronicle {
    if entry.event != :quiet { audit_words(family, entry) }
  }
}

test "what's said in a scene agrees with the life so far" (house: House, seed: u32) {
  audit_scripts(house, drawn_answers(seed))
}

test "what's said in every scene of 500 houses agrees with the life so far" {
  for house in 1..=500 { audit_scripts(house, drawn_answers(house)) }
}
