// Finds the script for a year, and fills in its roles.
import ../rules/event { Decision, Entry, Event }
import ../rules/family { Family }
import ../rules/life { sitters }
import ../rules/person { Id, Person }
import ./dilemmas
import ./milestones
import ./pastimes
import ./script { Birthday, Role, Script, Season }

// The script with everyone's real name in it.
pub fn true_script(family: Family, entry: Entry) -> Script {
  script_naming(family, entry, sitters(entry).map(id => people_after(family, entry)[id].name))
}

// There's a name for each of the entry's sitters. The entry may be one that's still approaching.
pub fn script_naming(family: Family, entry: Entry, names: [Text]) -> Script {
  people = people_after(family, entry)
  var roles = List<Role>()
  for i, id in sitters(entry) {
    roles.push(Role {
      name: names[i],
      sex: people[id].sex,
      birthday: birthday_in(entry.year, people, id),
    })
  }

  // A script for one person never mentions its second role.
  (one, other) = (roles[0], roles[min(1, roles.size - 1)])
  nth = family.chronicle.count(
    past => past.year < entry.year and is_same_kind(past.event, entry.event)
  )
  match entry.event {
    :quiet => panic("a quiet year has no script")
    :arrival => milestones.arrival(one, other)
    :wedding => milestones.wedding(one, other, nth)
    :birth => milestones.birth(one, other)
    :death(id) if family.last_address(id) != :home =>
      milestones.distant_death(one, roles[roles.size - 1])
    :death(_) => milestones.death(one, roles[roles.size - 1], nth)
    :parting => milestones.parting(one, other)
    :quarrel => milestones.quarrel(one, other)
    :homecoming => milestones.homecoming(one, other)
    :visit(absence) => milestones.visit(one, other, absence)
    :last_day(is_sold) => milestones.last_day(one, is_sold)
    :crossroads(decision) => dilemmas.crossroads(decision, one, other, nth)
    :everyday(kind) => pastimes.pastime(kind, one, other)
  }
}

// The house's children are born in each of these in turn, so that their births don't sound alike.
const birth_seasons: List<Season> = [:spring, :winter, :autumn, :summer]

// The founders, and those who married in, have their birthdays in spring.
fn birthday_in(year: Int, people: [Person], id: Id) -> Birthday {
  turning = people[id].age_in(year)
  if people[id].mother is none { return Birthday { season: :spring, turning } }
  earlier_births = people[..id].count(person => person.mother is not none)
  Birthday { season: birth_seasons[earlier_births % birth_seasons.size], turning }
}

// What the chronicle would have said, if this is a decision that the moss swayed.
pub fn had_the_moss_slept(family: Family, entry: Entry) -> Text? {
  :crossroads(Decision { matter, mind: :swayed }) = entry.event else return none
  true_script(family, Entry {
    ..entry,
    event: :crossroads(Decision { matter, mind: :torn }),
  }).chronicle
}

fn people_after(family: Family, entry: Entry) -> List<Person> {
  if entry.year < family.year() { family.people } else { family.people + entry.newcomers }
}

fn is_same_kind(a: Event, b: Event) -> Bool {
  match (a, b) {
    (:death(_), :death(_)) => true
    (:crossroads(first), :crossroads(second)) => first.matter == second.matter
    else => a == b
  }
}
