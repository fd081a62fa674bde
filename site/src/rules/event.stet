// The things that can happen in the house. Each year has exactly one, though it may be `quiet`.
import ./person { Id, Person }

pub type Event =
  | quiet
  | arrival
  | wedding
  | birth
  | death(Id)
  | parting
  | quarrel
  | homecoming
  | visit(Absence)
  | crossroads(Decision)
  | everyday(Pastime)
  | last_day(is_sold: Bool)

// Why someone no longer lives in the house.
pub type Absence = nearby | studying | overseas | estranged

// One year of the true chronicle.
pub data Entry {
  year: Int,
  event: Event,
  // These are the people in the room, beginning with the one whom the event is about.
  cast: List<Id> = [],
  newcomers: List<Person> = [],
  has_splash: Bool = false,
}

pub data Decision { matter: Matter, mind: Mind }

// Each is a question to which "yes" is the hopeful answer: marry, go and study, stay at home, post
// the letter, see the doctor, keep the piano, let the cat in, plant the pear, keep the house.
pub type Matter = proposal | scholarship | voyage | letter | cough | piano | stray | pear | house

// Someone who's torn says no, unless the sight of green moss has swayed them.
pub table Mind | says_yes: Bool {
  willing      | true
  unwilling    | false
  torn         | false
  swayed       | true
}

// Who an ordinary day needs.
pub type Company = alone | couple | with_child | mother_and_daughter | everyone

// What it needs the house to have.
pub type Fixture = piano | cat | pear_tree

pub table Pastime | company: Company     | needs: Fixture? | from: Int | to: Int {
  television      | :everyone            | none            | 1953      | 1962
  moon_landing    | :with_child          | none            | 1969      | 1969
  power_cut       | :couple              | none            | 1972      | 1974
  drought         | :alone               | none            | 1976      | 1976
  millennium      | :everyone            | none            | 1999      | 1999
  lockdown        | :alone               | none            | 2020      | 2021
  piano_lesson    | :with_child          | :piano          | 1946      | 2025
  cat_on_sill     | :alone               | :cat            | 1946      | 2025
  pear_harvest    | :everyone            | :pear_tree      | 1946      | 2025
  washing_up      | :alone               | none            | 1946      | 2025
  night_storm     | :alone               | none            | 1946      | 2025
  burnt_cake      | :alone               | none            | 1946      | 2025
  confiding       | :alone               | none            | 1946      | 2025
  bad_day         | :alone               | none            | 1946      | 2025
  dancing         | :couple              | none            | 1946      | 2025
  making_up       | :couple              | none            | 1946      | 2025
  snowball        | :with_child          | none            | 1946      | 2025
  magnifier       | :with_child          | none            | 1946      | 2025
  fever           | :with_child          | none            | 1946      | 2025
  recipe          | :mother_and_daughter | none            | 1946      | 2025
  album           | :mother_and_daughter | none            | 1990      | 2025
  birthday        | :everyone            | none            | 1946      | 2025
}

pub fn Entry.is_about(self, id: Id) -> Bool { @cast.first() == id }

pub fn Entry.mind(self) -> Mind? {
  :crossroads(decision) = @event else return none
  decision.mind
}

// The answer that was given, if this entry is a decision on that matter.
pub fn Entry.answer_to(self, matter: Matter) -> Bool? {
  :crossroads(decision) = @event else return none
  if decision.matter == matter { decision.mind.says_yes } else { none }
}

// What happens if the moss is green at the time. This is its only power over the family.
pub fn Entry.with_green_moss(self) -> Entry {
  claim if @mind() == :torn { result.mind() == :swayed } else { identical(result, self) }
  claim identical(result, Entry { ..self, event: result.event })
  claim every matter: Matter {
    (result.answer_to(matter) is none) == (@answer_to(matter) is none)
  }

  match @event {
    :crossroads(Decision { matter, mind: :torn }) => Entry {
      ..self,
      event: :crossroads(Decision { matter, mind: :swayed }),
    }
    else => self
  }
}
