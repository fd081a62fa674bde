// Arranges a year's scene for painting: who stands where, in what clothes, and in what room.
import ../rules/event { Entry }
import ../rules/family { Family }
import ../rules/furnishings { Furnishings, furnishings_in }
import ../rules/life { sitters }
import ../rules/look { Look }
import ../words/script { Script }
import ../words/telling { true_script }
import ./color { Color }

pub data Tableau {
  year: Int,
  script: Script,
  // These are in the order of the entry's sitters.
  actors: List<Actor>,
  furnishings: Furnishings,
  wall_photographs: List<Look>,
  is_decision: Bool,
}

// The place is that of the middle of the face.
pub data Actor {
  look: Look,
  x: F64,
  y: F64,
  scale: F64,
  clothes: Color,
  is_photograph: Bool = false,
}

pub const table_top = 468.0

const wardrobe: List<Color> = [0x3f7186, 0xb5523b, 0x5f7f4a, 0xd3a03f, 0x7a5687, 0x35507a, 0xc47482]

pub fn tableau_of(family: Family, entry: Entry) -> Tableau {
  count = sitters(entry).size
  var actors = List<Actor>()
  for i, id in sitters(entry) {
    person = family.people[id]
    (y, scale) = stature(person.age_in(entry.year), count)
    is_photograph = entry.event == :death(id)
    actors.push(Actor {
      look: person.look_in(entry.year),
      x: place(i, count),
      y: if is_photograph { 388.0 } else { y },
      scale,
      clothes: clothes(entry, i),
      is_photograph,
    })
  }

  var furnishings = furnishings_in(family, entry.year)

  // The stray is there to plead its own case.
  if entry.answer_to(:stray) is not none { furnishings.has_cat = true }
  Tableau {
    year: entry.year,
    script: true_script(family, entry),
    actors,
    wall_photographs: furnishings.photographs.map(
      id => family.people[id].look_in(family.people[id].born + 30)
    ),
    furnishings,
    is_decision: entry.mind() is not none,
  }
}

// The first two of the cast stand in the middle, and the rest gather on either side.
fn place(index: Int, count: Int) -> F64 {
  column = if count <= 3 { index } else { [1, 2, 3, 0, 4][index] }
  spacing = if count <= 3 { 225.0 } else if count == 4 { 185.0 } else { 158.0 }
  490.0 + (F64(column) - F64(count - 1) / 2.0) * spacing
}

fn stature(age: Int, count: Int) -> (F64, F64) {
  nearness = if count <= 3 { 1.25 } else { 1.05 }
  if age < 2 { return (425.0, 0.62 * nearness) }
  grown = min(F64(age), 17.0) / 17.0
  scale = nearness * (0.68 + 0.32 * grown)
  (table_top - scale * (70.0 + 112.0 * grown), scale)
}

// Clothes follow the year and not the person, so they're no help in telling who is who.
fn clothes(entry: Entry, index: Int) -> Color {
  match (entry.event, index) {
    (:death(_), _) | (:wedding, 1) => 0x33333d
    (:wedding, 0) => 0xf7f1e4
    else => wardrobe[(entry.year + index * 3) % wardrobe.size]
  }
}
