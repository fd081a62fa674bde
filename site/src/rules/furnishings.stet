// What's in the kitchen, which is how old decisions show in later scenes.
import ./event { Fixture }
import ./family { Family }
import ./person { Id }

const cat_years = 16
const years_to_fruit = 6

pub data Furnishings {
  has_piano: Bool = true,
  has_cat: Bool = false,
  pear_tree_age: Int? = none,
  // The dead have their photographs on the wall.
  photographs: List<Id> = [],
}

// The kitchen as that year begins, before its own event.
pub fn furnishings_in(family: Family, year: Int) -> Furnishings {
  var room = Furnishings {}
  for entry in family.chronicle {
    if entry.year >= year { break }
    if entry.answer_to(:piano) == false { room.has_piano = false }
    if entry.answer_to(:stray) == true { room.has_cat = year <= entry.year + cat_years }
    if entry.answer_to(:pear) == true { room.pear_tree_age = year - entry.year }
    if entry.event is :death(id) { room.photographs.push(id) }
  }

  room
}

pub fn Furnishings.has(self, fixture: Fixture) -> Bool {
  match fixture {
    :piano => @has_piano
    :cat => @has_cat
    :pear_tree => @pear_tree_age is some(age) and age >= years_to_fruit
  }
}
