// What the moss thinks as it dries out: who each face was, and whether it had been wrong before.
import ../rules/life { Life }
import ../rules/look { Age, Look, resembles }
import ../rules/memory { Figure, Memory, Sighting }
import ./nicknames { nickname }
import ./prose { listed }

pub type Conclusion = met | recognized | corrected

// A thought about one sighting, beside the one that it's being compared with.
pub data Musing {
  conclusion: Conclusion,
  sighting: Sighting,
  likeness: Sighting?,
  name: Text,
  thought: Text,
}

// The thoughts that follow the latest waking.
pub fn musings(life: Life) -> List<Musing> {
  year = life.wakings.last() else return []
  memory = life.memory
  var all = List<Musing>()
  for sighting in memory.sightings {
    if sighting.corrections.last() is some(correction) and correction.year == year {
      all.push(second_thought(memory, sighting, correction.from, year))
    }
  }

  memory.seen_in(year).map(sighting => if sighting.is_first {
    meeting(memory, sighting)
  } else {
    reunion(life, sighting)
  }) + all
}

fn meeting(memory: Memory, sighting: Sighting) -> Musing {
  name = nickname(memory, sighting.figure)
  lookalike = copy memory.seen_in(sighting.year)
    .first_where(other => not other.is_first and resembles(other.look, sighting.look))
  thought = match lookalike {
    some(other) =>
      "Very like {nickname(memory, other.figure)}. But they're side by side, so there must be two."
    none => first_impression(sighting.look)
  }

  Musing { conclusion: :met, sighting, likeness: lookalike, name, thought }
}

fn first_impression(look: Look) -> Text {
  match look.age {
    :baby => "Hardly more than a spore, and wet at both ends."
    :child => "A seedling, with {hair(look)} and {look.features.eyes.name} eyes."
    else => "Someone new, with {hair(look)}, {look.features.eyes.name} eyes and a {look.features.nose.name} nose."
  }
}

// A look in words, for someone who can't see its portrait.
pub fn described(look: Look) -> Text {
  who = match (look.age, look.sex) {
    (:baby, _) => return "A baby"
    (:child, :female) => "A girl"
    (:child, :male) => "A boy"
    (_, :female) => "A woman"
    (_, :male) => "A man"
  }

  var features: List<Text> = [
    hair(look),
    "{look.features.eyes.name} eyes",
    "a {look.features.nose.name} nose",
  ]
  if look.features.has_freckles { features.push("freckles") }
  "{who} with {listed(features)}"
}

fn hair(look: Look) -> Text {
  color = if look.age == :old { "gray" } else { look.features.hair.name }
  "{look.features.curl.name} {color} hair"
}

fn reunion(life: Life, sighting: Sighting) -> Musing {
  before = reminder(life.memory, sighting)
  thought = match (is_photograph(life, before), is_photograph(life, sighting)) {
    (true, true) => "Behind glass in {before.year}, and behind glass still. Some dry spells are longer than others."
    (true, false) =>
      "In {before.year}, behind glass. Now up and about again! I knew it was only a dry spell."
    (false, true) =>
      "Gone flat, and very still. But I know the {shared(before.look, sighting.look)}."
    (false, false) => what_has_changed(before, sighting)
  }

  Musing {
    conclusion: :recognized,
    sighting,
    likeness: before,
    name: nickname(life.memory, sighting.figure),
    thought,
  }
}

// The latest old sighting with this name that this one resembles. Very rarely, the only one has
// just lost the name, since the moss guesses first and has its second thoughts afterward.
fn reminder(memory: Memory, sighting: Sighting) -> Sighting {
  alike = memory.sightings.filter(s => s.year < sighting.year and resembles(s.look, sighting.look))
  alike.last_where(s => s.figure == sighting.figure)
    else alike.last_where(
      s => s.corrections.any(it => (it.year, it.from) == (sighting.year, sighting.figure))
    )
    else panic("a face is only known again by a resemblance")
}

fn is_photograph(life: Life, sighting: Sighting) -> Bool {
  life.family.entry(sighting.year).event is :death(_)
    and life.memory.seen_in(sighting.year).last() == sighting
}

const boasts: List<Text> = [
  "I never forget a face.",
  "Who else could it be?",
  "There's no fooling me.",
  "We're old friends.",
  "That settles it.",
]

// The moss comes back green after years of being brown, so it sees nothing odd in people doing so.
fn what_has_changed(then: Sighting, sighting: Sighting) -> Text {
  (before, now, gap) = (then.look, sighting.look, sighting.year - then.year)
  years = gap.with_noun("year", "years")
  match (before.age, now.age) {
    (:baby, _) if gap >= 2 => "{years} on, and no bigger. Some of us are slow growers."
    (:baby, _) => "Still very small, and still very loud."
    (:child, :child) if gap >= 13 => "Still small after {years}. Not enough light, perhaps."
    (:child, :grown | :old) =>
      "How that one has shot up! But there's no mistaking the {shared(before, now)}."
    (:grown | :old, :child) => "Much smaller than before. Well, I shrink too, when I'm dry."
    (:old, :grown) =>
      "Gray in {then.year}, and now the color's back. Someone must have been watering."
    (:grown, :old) => "Gone gray, and in need of a good soak. But I know the {shared(before, now)}."
    (:grown, :grown) if gap >= 20 =>
      "{years}, and hardly a day older. The same {shared(before, now)}."
    else =>
      "The same {shared(before, now)}. {boasts[(sighting.year + sighting.figure) % boasts.size]}"
  }
}

fn shared(a: Look, b: Look) -> Text {
  (first, second) = (a.features, b.features)
  var same = List<Text>()
  if hair(a) == hair(b) { same.push(hair(a)) }
  if first.has_freckles and second.has_freckles { same.push("freckles") }
  if first.eyes == second.eyes { same.push("{first.eyes.name} eyes") }
  if first.nose == second.nose { same.push("{first.nose.name} nose") }
  same.truncate(2)
  if same.is_empty() { "general shape" } else { listed(same) }
}

fn second_thought(memory: Memory, sighting: Sighting, mistaken: Figure, year: Int) -> Musing {
  name = nickname(memory, sighting.figure)
  Musing {
    conclusion: :corrected,
    sighting,
    likeness: memory.seen_in(year).first_where(s => s.figure == sighting.figure),
    name,
    thought: "Now that I see them together, the one in {sighting.year} can't have been {nickname(memory, mistaken)}. It was {name}.",
  }
}
