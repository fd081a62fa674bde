import ../rules/progress { House }
import ../rules/samples { drawn_answers, house_seven, played_in }

fn thoughts(wakings: [Int]) -> List<Text> {
  musings(house_seven(wakings)).map(musing => "{musing.name}: {musing.thought}")
}

test "the moss thinks every face of its first waking new" {
  expect thoughts([]) == []
  expect thoughts([1946]) == [
    "Wren: Someone new, with curly chestnut hair, blue eyes and a broad nose.",
    "Conker: Someone new, with curly chestnut hair, brown eyes and a broad nose.",
  ]
}

test "Frances is taken for her mother, who seems not to have aged" {
  expect thoughts([1946, 1969])
    == ["Wren: 23 years, and hardly a day older. The same blue eyes and broad nose."]
}

test "seeing mother and daughter together, the moss says which sighting it got wrong" {
  expect thoughts([1946, 1952, 1969, 1975]).last()
    == "Sprout: Now that I see them together, the one in 1969 can't have been Wren. It was Sprout."
  expect not thoughts([1946, 1952, 1969, 1975, 1991]).any(thought => thought.contains("1969"))
}

test "the moss doesn't disown a face that's just like the one that it named" {
  // Ruth is Honey in 1963, and is known again in 1966. In 1970 her sister is taken for her.
  life = played_in(7227, [1963, 1966, 1970])
  expect musings(life).map(musing => musing.conclusion) == [:recognized, :recognized]
}

test "the moss takes every baby for the first that it saw" {
  expect thoughts([1947, 1975])
    .has("Spore: 28 years on, and no bigger. Some of us are slow growers.")
}

test "a photograph counts as a face" {
  expect thoughts([1946, 2004]).last()
    == "Conker: Gone flat, and very still. But I know the brown eyes and broad nose."
}

test "a second funeral photograph isn't taken for a recovery" {
  // Nora died in 2003, and her daughter Helen in 2013.
  expect musings(played_in(799, [1952, 2003, 2013])).last()?.thought
    == "Behind glass in 2003, and behind glass still. Some dry spells are longer than others."
}

test "a face is shown beside the one that it resembles, and not just the last with that name" {
  // Janet in 1974 and Susan in 2000 are each one feature away from their mother in 1946.
  susan = musings(played_in(298, [1946, 1967, 1974, 2000]))[0]
  expect (susan.name, susan.likeness?.year) == ("Sloe", some(1946))
  expect susan.thought
    == "54 years, and hardly a day older. The same straight black hair and freckles."
}

test "a face may be shown beside one that the same waking then gives another name" {
  all = musings(played_in(3777, [1970, 1974, 1981, 1983, 1986, 1992, 1996]))
  disowned = all.filter(it => it.conclusion == :corrected).map(it => it.sighting)
  expect all.any(
    it => it.likeness is some(earlier)
      and disowned.has(earlier)
      and earlier.figure != it.sighting.figure
  )
}

// Whatever is set beside a face resembles it, and a face that's known again had that name before.
fn audit_likeness(musing: Musing, before: Memory, after: Memory) {
  likeness = musing.likeness else {
    expect musing.conclusion == :met
    return
  }

  expect resembles(musing.sighting.look, likeness.look)
  if musing.conclusion != :recognized { return }
  same_figure = before.seen_as(musing.sighting.figure) + after.seen_as(musing.sighting.figure)
  expect likeness.year < musing.sighting.year
  expect same_figure.any(it => (it.year, it.look) == (likeness.year, likeness.look))
}

// A face is in a frame if it's that of whoever died that year.
fn is_framed(life: Life, sighting: Sighting) -> Bool {
  :death(id) = life.family.entry(sighting.year).event else return false
  (life.family.people[id].sex, life.family.people[id].features)
    == (sighting.look.sex, sighting.look.features)
}

// A thought may be wrong about who someone is, but never about what's on show.
fn audit_reunion(life: Life, musing: Musing, then: Sighting) {
  (now, thought) = (musing.sighting, musing.thought)
  (was_framed, is_framed_now) = (is_framed(life, then), is_framed(life, now))
  for (words, is_so) in [
    ("up and about", was_framed and not is_framed_now),
    ("Gone flat", is_framed_now and not was_framed),
    ("behind glass still", was_framed and is_framed_now),
  ] {
    expect thought.contains(words) == is_so
  }

  (before, after) = (then.look.age, now.look.age)
  for (words, is_so) in [
    ("Gone gray", before != :old and after == :old),
    ("the color's back", before == :old and after != :old),
    ("shot up", before == :child and after != :child),
    ("Much smaller", before != :child and after == :child),
    ("small", after is :baby | :child),
    ("no bigger", before == after),
    ("hardly a day older", before == after),
    ("years", thought.contains("{now.year - then.year} years")),
  ] {
    expect is_so or not thought.contains(words)
  }

  for feature in "straight wavy curly copper flaxen chestnut black blue green hazel brown freckles".split(
    ' '
  ) {
    if not thought.contains(feature) { continue }
    expect described(then.look).contains(feature) and described(now.look).contains(feature)
  }
}

// Audits the thoughts after every waking.
fn audit_musings(house: Int, answers: [Bool]) {
  var life = Life(house)
  for is_waking in answers {
    if life.approaching() is none { break }
    if not is_waking {
      life.sleep()
      continue
    }

    before = copy life.memory
    life.wake()
    for musing in musings(life) {
      audit_likeness(musing, before, life.memory)
      if musing.conclusion == :recognized and musing.likeness is some(then) {
        audit_reunion(life, musing, then)
      }
    }
  }
}

test "every thought is true of the faces beside it" (house: House, seed: u32) {
  audit_musings(house, drawn_answers(seed))
}

test "every thought in 1000 houses is true of the faces beside it" {
  for house in 1..=1000 { audit_musings(house, drawn_answers(house)) }
}
