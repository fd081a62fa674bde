// The ending's list of who was really who, by generation, with the moss's names for each of them.
import ../rules/family { Family, last_year }
import ../rules/life { Life }
import ../rules/look { Look }
import ../rules/person { Id }
import ../rules/verdict { Guess }
import ./nicknames { nickname }
import ./prose { listed }

pub data Member { key id: Id, name: Text, look: Look, dates: Text, place: Text, known_as: Text? }

pub fn generations(life: Life) -> List<List<Member>> {
  guesses = verdict.guesses(life)
  var rows = List<List<Member>>()
  for id in life.family.everyone() {
    row = generation(life.family, id)
    if row == rows.size { rows.push([]) }
    rows[row].push(member(life, guesses, id))
  }

  rows
}

// A man who married in belongs to his wife's generation.
fn generation(family: Family, id: Id) -> Int {
  person = family.people[id]
  if person.mother is some(mother) { return generation(family, mother) + 1 }
  if person.sex == :male and family.spouse_of(id) is some(wife) {
    generation(family, wife)
  } else {
    0
  }
}

fn member(life: Life, guesses: [Guess], id: Id) -> Member {
  person = life.family.people[id]
  names = verdict.figures_for(guesses, id).map(figure => nickname(life.memory, figure))
  Member {
    id,
    name: person.name,
    // Everyone is shown in their prime, where the likenesses are plainest.
    look: person.look_in(min(person.born + 30, last_year)),
    dates: match life.family.year_of(:death(id)) {
      some(died) => "{person.born}–{died}"
      none => "born {person.born}"
    },
    place: place(life.family, id),
    known_as: if names.is_empty() { none } else { listed(names) },
  }
}

fn place(family: Family, id: Id) -> Text {
  person = family.people[id]
  if person.mother is some(mother) {
    return "{family.people[mother].name}'s {if person.sex == :female { "daughter" } else { "son" }}"
  }

  spouse = family.spouse_of(id) else panic("an outsider only joins by marriage")
  "{family.people[spouse].name}'s {if person.sex == :female { "wife" } else { "husband" }}"
}
