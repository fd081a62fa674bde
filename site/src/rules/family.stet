// The truth about the family: who they are, and a chronicle that can only be added to.
import ./event { Absence, Entry, Event, Matter }
import ./person { Id, Person }

pub const first_year = 1946
pub const last_year = 2025

pub type Family { pub readonly people: List<Person>, pub readonly chronicle: List<Entry> }
  // Every year has its entry, in order, whether or not the moss was awake.
  claim every i, entry in @chronicle { entry.year == first_year + i }
  claim first_year + @chronicle.size <= last_year + 1
  // Nobody is in the room before they're born, or once they've died.
  claim every entry in @chronicle {
    every id in entry.cast { 0 <= id < @people.size and @people[id].born <= entry.year }
  }
  claim every i, funeral in @chronicle {
    every j, later in @chronicle {
      every id in later.cast { j < i or funeral.event != :death(id) }
    }
  }

pub type Whereabouts = home | away(Absence) | dead

pub fn Family.new() -> Family { Family { people: [], chronicle: [] } }

// The first year that hasn't been lived yet.
pub fn Family.year(self) -> Int { first_year + @chronicle.size }

pub fn Family.is_finished(self) -> Bool { @year() > last_year }

pub fn Family.entry(self, year: Int) -> Entry { @chronicle[year - first_year] }

// Whether this could be the next entry without contradicting what has gone before.
pub fn Family.allows(self, entry: Entry) -> Bool {
  not @is_finished()
    and entry.year == @year()
    and entry.newcomers.all(person => person.born <= entry.year)
    and entry.cast.all(id => @can_appear(id, entry))
}

fn Family.can_appear(self, id: Id, entry: Entry) -> Bool {
  0 <= id < @people.size + entry.newcomers.size
    and (id >= @people.size or @people[id].born <= entry.year)
    and not @has_died(id)
    and entry.event != :death(id)
}

pub fn Family.record(edit self, entry: Entry) {
  proved require @allows(entry)
  claim identical(@chronicle, old @chronicle + [entry])
  claim identical(@people, old @people + entry.newcomers)

  @people.extend(entry.newcomers)
  @chronicle.push(entry)
}

pub fn Family.has_died(self, id: Id) -> Bool { @chronicle.any(entry => entry.event == :death(id)) }

pub fn Family.year_of(self, event: Event) -> Int? {
  @chronicle.last_where(e => e.event == event)?.year
}

pub fn Family.decisions(self, matter: Matter) -> List<Entry> {
  @chronicle.filter(entry => entry.answer_to(matter) is not none)
}

pub fn Family.whereabouts(self, id: Id) -> Whereabouts {
  if @has_died(id) { :dead } else { @last_address(id) }
}

// Where someone lives, or was living when they died.
pub fn Family.last_address(self, id: Id) -> Whereabouts {
  for entry in reverse @chronicle {
    if entry.is_about(id) and move_in(entry) is some(place) { return place }
  }

  :home
}

// Where an entry takes the person whom it's about, if it moves them.
fn move_in(entry: Entry) -> Whereabouts? {
  match entry.event {
    :parting => :away(:nearby)
    :quarrel => :away(:estranged)
    :homecoming => :home
    _ if entry.answer_to(:scholarship) == true => :away(:studying)
    _ if entry.answer_to(:voyage) == false => :away(:overseas)
    else => none
  }
}

pub fn Family.everyone(self) -> List<Id> { List.filled_by(@people.size, id => id) }

pub fn Family.at_home(self) -> List<Id> { @everyone().filter(id => @whereabouts(id) == :home) }

pub fn Family.children_of(self, mother: Id) -> List<Id> {
  @everyone().filter(id => @people[id].mother == mother)
}

pub fn Family.spouse_of(self, id: Id) -> Id? {
  for entry in @chronicle {
    if entry.event is not (:arrival | :wedding) { continue }
    if entry.cast[0] == id { return entry.cast[1] }
    if entry.cast[1] == id { return entry.cast[0] }
  }

  none
}

// The house goes from mother to eldest daughter. This is that line so far, from the first of them.
pub fn Family.line(self) -> List<Id> {
  var line = List<Id>()
  for id, person in @people {
    if person.sex == :female and person.mother == line.last() { line.push(id) }
  }

  line
}
