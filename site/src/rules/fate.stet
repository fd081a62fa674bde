// Decides what happens in each year, from the house's number and the chronicle so far. It isn't
// told whether the moss is awake, so the family lives the same way through every sleep.
import random { Rng }
import ./casting { adults, circle, companion, gathering }
import ./event { Decision, Entry, Event, Matter, Mind, Pastime }
import ./family { Family, first_year, last_year }
import ./furnishings { furnishings_in }
import ./newcomers { baby, outsider }
import ./person { Id, Person }

// A year goes to the first of these that has something to happen.
type Thread =
  | ends
  | sale
  | death
  | wedding
  | birth
  | homecoming
  | proposal
  | leaving_home
  | letter
  | cough
  | furnishing
  | visit
  | pastime

// The moss is never left dry for more years than this in a row.
pub const longest_dry_spell = 2
const years_a_cough_takes = 3

pub fn next_entry(house: Int, family: Family) -> Entry {
  proved require not family.is_finished()
  claim family.allows(result)
  claim result.mind() != :swayed

  for thread in Thread.all {
    var dice = dice_for(house, family, thread)
    var entry = propose(thread, family, edit dice) else continue
    entry.has_splash =
      dice.chance(splash_chance(entry.event)) or dry_years(family) >= longest_dry_spell
    if family.allows(entry) and entry.mind() != :swayed { return entry }
  }

  Entry { year: family.year(), event: :quiet }
}

// Each thread has its own dice, so that a nudge changes only what follows from it.
fn dice_for(house: Int, family: Family, thread: Thread) -> Rng {
  random.stream(house, family.year() * Thread.all.size + Int(thread))
}

fn propose(thread: Thread, family: Family, edit dice: Rng) -> Entry? {
  match thread {
    :ends => first_or_last_day(family, edit dice)
    :sale => sale(family, edit dice)
    :death => death(family)
    :wedding => wedding(family, edit dice)
    :birth => birth(family, edit dice)
    :homecoming => homecoming(family)
    :proposal => proposal(family, edit dice)
    :leaving_home => leaving_home(family, edit dice)
    :letter => letter(family, edit dice)
    :cough => cough(family, edit dice)
    :furnishing => furnishing(family, edit dice)
    :visit => visit(family, edit dice)
    :pastime => pastime(family, edit dice)
  }
}

fn splash_chance(event: Event) -> F64 {
  match event {
    :arrival | :last_day(_) | :crossroads(_) | :everyday(_) => 1.0
    else => 0.5
  }
}

fn dry_years(family: Family) -> Int {
  family.chronicle.size - 1 - (family.chronicle.find_last_where(entry => entry.has_splash) else -1)
}

fn happening(family: Family, event: Event, cast: List<Id>, newcomers: List<Person> = []) -> Entry {
  Entry { year: family.year(), event, cast, newcomers }
}

fn crossroads(family: Family, matter: Matter, cast: List<Id>, edit dice: Rng) -> Entry {
  mind: Mind = match dice.below(10) {
    0..=5 => :torn
    6..=8 => :willing
    else => :unwilling
  }

  happening(family, :crossroads(Decision { matter, mind }), cast)
}

fn age(family: Family, id: Id) -> Int { family.people[id].age_in(family.year()) }

fn first_or_last_day(family: Family, edit dice: Rng) -> Entry? {
  if family.year() == first_year {
    wife = outsider(family, :female, first_year - dice.between(21, 25), edit dice)
    husband = outsider(family, :male, first_year - dice.between(23, 29), edit dice)
    return happening(family, :arrival, [0, 1], newcomers: [wife, husband])
  }

  if family.year() != last_year { return none }
  is_sold = family.chronicle.any(entry => entry.answer_to(:house) == false)
  happening(family, :last_day(is_sold), gathering(family, [try casting.keeper(family)]))
}

fn death(family: Family) -> Entry? {
  id = try family.everyone().first_where(id => is_time_up(family, id) and not family.has_died(id))

  // Someone who has written to ask their child home holds on for another year, to see them come.
  if homecoming(family) is some(reunion) and reunion.cast.has(id) { return reunion }
  mourner = try companion(family, id)
  happening(family, :death(id), circle(family, [mourner], 2, without: id))
}

fn is_time_up(family: Family, id: Id) -> Bool {
  age(family, id) >= family.people[id].lifespan
    or family.chronicle.any(
      entry => entry.is_about(id)
        and entry.answer_to(:cough) == false
        and family.year() >= entry.year + years_a_cough_takes
    )
}

// The question of selling comes late, so that the last day can be the day of the move.
fn sale(family: Family, edit dice: Rng) -> Entry? {
  if family.year() < 2021 or not family.decisions(:house).is_empty() { return none }
  if family.year() < 2023 and dice.chance(0.7) { return none }
  crossroads(family, :house, [try casting.keeper(family)], edit dice)
}

// The daughter who will have the house, so long as she's unmarried.
fn unmarried_heir(family: Family) -> Id? {
  heir = try family.line().last()
  if family.spouse_of(heir) is none { heir } else { none }
}

fn proposal(family: Family, edit dice: Rng) -> Entry? {
  heir = try unmarried_heir(family)
  was_asked = family.decisions(:proposal).any(entry => entry.is_about(heir))
  if was_asked or age(family, heir) < dice.between(20, 25) { return none }
  crossroads(family, :proposal, [heir], edit dice)
}

// Someone who refuses one man marries another, five years on, and has different children.
fn wedding(family: Family, edit dice: Rng) -> Entry? {
  bride = try unmarried_heir(family)
  asked = try family.decisions(:proposal).first_where(entry => entry.is_about(bride))
  if asked.answer_to(:proposal) == false and family.year() < asked.year + 5 { return none }
  groom = outsider(family, :male, family.people[bride].born - dice.between(0, 4), edit dice)
  cast = [bride, family.people.size] + casting.parents_at_home(family, bride)
  happening(family, :wedding, cast, newcomers: [groom])
}

fn birth(family: Family, edit dice: Rng) -> Entry? {
  mother = try family.line().last_where(id => family.spouse_of(id) is not none)
  father = try family.spouse_of(mother)
  children = family.children_of(mother)
  has_daughter = children.any(id => family.people[id].sex == :female)

  // Her year of birth stands in for a die that has to fall the same way every year.
  wanted = if family.people[mother].born % 3 == 0 { 2 } else { 3 }
  if children.size >= wanted or children.any(id => age(family, id) < 2) { return none }
  if has_daughter and age(family, mother) > 40 { return none }
  if age(family, mother) < 34 and dice.chance(0.4) { return none }

  // There's always a daughter by the second child, so the line goes on.
  is_girl = dice.chance(0.6) or (not has_daughter and not children.is_empty())
  child = baby(family, mother, father, if is_girl { :female } else { :male }, edit dice)

  // The grandmother comes to look too, which is a chance for the moss to tell the women apart.
  grandmother = adults(family).filter(id => id == family.people[mother].mother)
  happening(family, :birth, [mother, family.people.size, father] + grandmother, newcomers: [child])
}

// Each grown child but the heir faces the door once. The family has each kind of story only once,
// and after that they simply move out.
fn leaving_home(family: Family, edit dice: Rng) -> Entry? {
  earliest = dice.between(18, 23)
  child =
    try family.at_home().first_where(id => age(family, id) >= earliest and may_leave(family, id))
  parent = try casting.parents_at_home(family, child).first()
  match dice.below(3) {
    0 if family.year_of(:quarrel) is none => happening(family, :quarrel, [child, parent])
    0 | 1 if family.decisions(:scholarship).is_empty() =>
      crossroads(family, :scholarship, [child, parent], edit dice)
    _ if family.decisions(:voyage).is_empty() => crossroads(family, :voyage, [child], edit dice)
    _ if family.year_of(:quarrel) is none => happening(family, :quarrel, [child, parent])
    else => happening(family, :parting, [child, parent])
  }
}

fn may_leave(family: Family, id: Id) -> Bool {
  family.people[id].mother is not none
    and not family.line().has(id)
    and not family.chronicle.any(entry => entry.is_about(id) and is_about_leaving(entry))
}

fn is_about_leaving(entry: Entry) -> Bool {
  entry.event is :parting | :quarrel
    or entry.answer_to(:scholarship) is not none
    or entry.answer_to(:voyage) is not none
}

fn letter(family: Family, edit dice: Rng) -> Entry? {
  quarrel = family.entry(try family.year_of(:quarrel))
  is_due = family.year() >= quarrel.year + dice.between(5, 10)
  if not is_due or not family.decisions(:letter).is_empty() { return none }
  parent = quarrel.cast[1]
  if family.has_died(parent) { return none }
  crossroads(family, :letter, [parent], edit dice)
}

fn homecoming(family: Family) -> Entry? {
  posted = try family.chronicle.first_where(entry => entry.answer_to(:letter) == true)
  if family.year_of(:homecoming) is not none { return none }
  quarrel = family.entry(try family.year_of(:quarrel))
  happening(family, :homecoming, [quarrel.cast[0], posted.cast[0]])
}

// A cough comes at most once in twenty-five years, and never to a house with few grown people.
fn cough(family: Family, edit dice: Rng) -> Entry? {
  is_recent = family.decisions(:cough).any(entry => family.year() < entry.year + 25)
  if is_recent or dice.chance(0.75) or adults(family).size < 3 { return none }
  patient = try dice.choice(adults(family).filter(id => 54 <= age(family, id) <= 64))
  crossroads(family, :cough, [patient], edit dice)
}

table Furnishing | matter: Matter | earliest: Int {
  pear           | :pear          | 1948
  piano          | :piano         | 1956
  stray          | :stray         | 1984
}

fn furnishing(family: Family, edit dice: Rng) -> Entry? {
  if dice.chance(0.75) { return none }
  due = try Furnishing.all.first_where(
    it => family.year() >= it.earliest and family.decisions(it.matter).is_empty()
  )
  crossroads(family, due.matter, [try casting.someone_alone(family, edit dice)], edit dice)
}

// Whoever left on good terms comes back for one visit, a good while later.
fn visit(family: Family, edit dice: Rng) -> Entry? {
  if dice.chance(0.7) { return none }
  for id in family.everyone() {
    :away(absence) = family.whereabouts(id) else continue
    last = try family.chronicle.last_where(entry => entry.is_about(id))
    if absence == :estranged or last.event is :visit(_) or family.year() < last.year + 12 {
      continue
    }

    return happening(family, :visit(absence), [id, try casting.keeper(family)])
  }

  none
}

// An ordinary day ends a dry spell. Days that belong to their year come before those that could be
// any time, and none is repeated while there's a fresh one.
fn pastime(family: Family, edit dice: Rng) -> Entry? {
  if dry_years(family) < longest_dry_spell { return none }
  room = furnishings_in(family, family.year())
  var choices = Pastime.all.filter(
    it => it.from <= family.year() <= it.to and (it.needs.map(need => room.has(need)) else true)
  )
  dice.shuffle(edit choices)
  choices.sort_by(
    it => (family.year_of(:everyday(it)) else 0, it.to - it.from > 10 and it.needs is none)
  )
  for choice in choices {
    cast = casting.company(family, choice.company, edit dice) else continue
    return happening(family, :everyday(choice), cast)
  }

  none
}
