// What the chronicle says that the moss changed. The truth is found by playing again, with one
// answer the other way.
import ../rules/life { Life, replay }
import ../rules/progress { House }
import ../rules/samples { drawn_answers, house_seven, never_woken }
import ../rules/verdict
import ./memoir { legacy, passages }
import ./prose { listed }
import ./telling { true_script }

test "the chronicle says which decisions were the moss's doing" {
  life = house_seven([1949, 1969])
  influences = passages(life)
    .flat_map(passage => passage.records)
    .filter(it => [1949, 1962, 1969, 1976].has(it.year))
    .map(it => it.influence)
  expect influences == [
    "The moss did that. Had it slept: “Edith bought a pear sapling, took it for dead, and threw it out.”",
    "A glimpse of green would have changed this.",
    "It would have gone the same way had the moss slept through this one splash.",
    none,
  ]
}

test "a yes to one suitor means children who wouldn't have been born" {
  life = house_seven([2005])
  children = life.family.people.filter(person => person.born > 2005).map(person => person.name)
  expect legacy(life)
    == "If the moss had never woken, {listed(children)} would never have been born."
  expect legacy(house_seven([1949, 1962])) is none
}

test "a cough that's ignored is remembered at the death, and one that's seen to isn't fatal" {
  ignored = passages(house_seven([]))
    .flat_map(passage => passage.records)
    .filter(it => it.text.contains("died"))
  expect ignored.map(it => it.influence) == [none, none, "It had begun with that cough, in 2017."]
  expect ignored[2].text == "Martin died, aged 63."
  expect not house_seven([2017]).family.has_died(4)
}

fn told(life: Life, year: Int) -> Text {
  true_script(life.family, life.family.entry(year)).chronicle
}

// What the chronicle would say of this year, had its splash been answered the other way.
fn told_otherwise(life: Life, answers: [Bool], year: Int) -> Text {
  nth = life.family.chronicle.count(entry => entry.has_splash and entry.year < year)
  told(replay(life.house, answers[..nth] + [not answers[nth]]), year)
}

// Returns each kind of influence that the chronicle told of, by its first words.
fn audit_influence(house: Int, answers: [Bool]) -> List<Text> {
  life = replay(house, answers)
  last_chance = life.wakings.get(11) else 2025
  var kinds = List<Text>(), changed = 0
  for record in passages(life).flat_map(passage => passage.records) {
    entry = life.family.entry(record.year)
    expect record.text == told(life, record.year)
    is_offered = entry.has_splash and entry.year <= last_chance
    otherwise = if is_offered { told_otherwise(life, answers, entry.year) } else { record.text }
    (did_wake, did_matter) = (life.wakings.has(entry.year), otherwise != record.text)

    // With no waking left there's no other answer to try, so the chronicle is taken at its word.
    is_missed = if is_offered { did_matter and not did_wake } else { entry.mind() == :torn }
    cough = life.family.chronicle.first_where(
      it => it.answer_to(:cough) == false and entry.event == :death(it.cast[0])
    )
    expected: Text? = if did_wake and did_matter {
      "The moss did that. Had it slept: “{otherwise}”"
    } else if is_missed {
      "A glimpse of green would have changed this."
    } else if did_wake and entry.event is :crossroads(_) {
      "It would have gone the same way had the moss slept through this one splash."
    } else {
      cough.map(it => "It had begun with that cough, in {it.year}.")
    }

    expect record.influence == expected and record.is_swayed == (did_wake and did_matter)
    if record.is_swayed { changed += 1 }
    if expected is some(influence) { kinds.push(influence.first_bytes(8)) }
  }

  expect verdict.minds_changed(life) == changed

  // verdict.tests checks who these are.
  owed = verdict.owed_to_the_moss(life).map(person => person.name)
  expect legacy(life)
    == if owed.is_empty() {
      none
    } else {
      some("If the moss had never woken, {listed(owed)} would never have been born.")
    }

  kinds
}

test "the ending is right about what the moss changed" (house: House, seed: u32) {
  _ = audit_influence(house, drawn_answers(seed))
}

test "the ending is right about what the moss changed in 100 houses, with every kind of influence" {
  var kinds = Set<Text>()
  for house in 1..=100 {
    for kind in audit_influence(house, drawn_answers(house)) { kinds.add(kind) }
  }

  expect kinds == Set.of(["The moss", "A glimps", "It would", "It had b"])
}

// Each of these speaks of one splash, after the same earlier answers.
const words_for_one_splash: List<Text> = ["Had it slept", "A glimpse of green", "this one splash"]

// A player takes an influence at its word. Unless it speaks of one splash, they try it by never
// waking.
test "whatever a record's influence says would have happened is found by playing as it says" {
  for house in 1..=200 {
    answers = drawn_answers(house)
    (life, asleep) = (replay(house, answers), never_woken(house))
    for record in passages(life).flat_map(passage => passage.records) {
      influence = record.influence else continue

      // After the twelfth waking there's no other answer to try.
      is_too_late = record.year > (life.wakings.get(11) else 2025)
      if is_too_late or influence.starts_with("It had begun") { continue }
      is_the_same = if words_for_one_splash.any(words => influence.contains(words)) {
        told_otherwise(life, answers, record.year) == record.text
      } else {
        asleep.family.entry(record.year).event != :quiet
          and told(asleep, record.year) == record.text
      }

      expect is_the_same == influence.contains("the same way")
    }
  }
}
