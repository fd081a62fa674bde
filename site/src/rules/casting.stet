// Chooses who is in the room. Everyone who's chosen here lives in the house.
import random { Rng }
import ./event { Company }
import ./family { Family }
import ./person { Id }

// No more than this fit around the table.
pub const largest_cast = 5

fn aged(family: Family, youngest: Int, oldest: Int) -> List<Id> {
  family.at_home().filter(id => youngest <= family.people[id].age_in(family.year()) <= oldest)
}

pub fn adults(family: Family) -> List<Id> { aged(family, 18, 120) }

// The woman who runs the house, who is the latest of the line to have married.
pub fn keeper(family: Family) -> Id? {
  grown = adults(family)
  family.line().last_where(id => grown.has(id) and family.spouse_of(id) is not none)
}

// Whoever would miss this person most.
pub fn companion(family: Family, id: Id) -> Id? {
  others = adults(family).filter(other => other != id)
  others.first_where(other => other == family.spouse_of(id))
    else others.first_where(other => other == keeper(family))
    else others.last()
}

pub fn parents_at_home(family: Family, child: Id) -> List<Id> {
  mother = family.people[child].mother else return []
  adults(family).filter(id => id == mother or id == family.spouse_of(mother))
}

// These people, and then other grown ones up to this size.
pub fn circle(family: Family, leads: List<Id>, size: Int, without: Id? = none) -> List<Id> {
  var cast = leads + adults(family).reversed().filter(id => not leads.has(id) and id != without)
  cast.truncate(size)
  cast
}

// These people, another grown one, and then whoever else there's room for, the youngest first.
pub fn gathering(family: Family, leads: List<Id>) -> List<Id> {
  var cast = circle(family, leads, 2)
  cast += family.at_home().reversed().filter(id => not cast.has(id))
  cast.truncate(largest_cast)
  cast
}

// It's most often the youngest woman of the line, whom the moss is likeliest to mistake.
pub fn someone_alone(family: Family, edit dice: Rng) -> Id? {
  grown = adults(family)
  if dice.chance(0.6) { family.line().last_where(id => grown.has(id)) } else { dice.choice(grown) }
}

pub fn company(family: Family, wanted: Company, edit dice: Rng) -> List<Id>? {
  match wanted {
    :alone => [try someone_alone(family, edit dice)]
    :couple => {
      wife = try keeper(family)
      [wife, try adults(family).first_where(id => id == family.spouse_of(wife))]
    }
    :with_child => [try someone_alone(family, edit dice), try dice.choice(aged(family, 4, 12))]
    :mother_and_daughter => {
      grown = adults(family)
      daughter = try family.line().last_where(id => grown.has(id))
      [try grown.first_where(id => id == family.people[daughter].mother), daughter]
    }
    :everyone => {
      if adults(family).size < 2 { return none }
      gathering(family, [try keeper(family)])
    }
  }
}
