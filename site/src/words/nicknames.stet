// The moss names each figure for how it first looked, and keeps the name whatever happens after.
import ../rules/look { Age, Hair, Look, Sex }
import ../rules/memory { Figure, Memory }

table names_for(age: Age, sex: Sex, hair: Hair) -> Str {
  :baby  | _       | _         => "Spore Bud Bean"
  :child | _       | _         => "Sprout Midge Tuft Sprig Pip Tadpole"
  :old   | _       | _         => "Frost Lichen Cobweb Thistledown Rime"
  _      | :female | :copper   => "Copper Ember Rosehip Marigold"
  _      | :female | :flaxen   => "Barley Honey Catkin Primrose"
  _      | :female | :chestnut => "Wren Teasel Sorrel Nutmeg"
  _      | :female | :black    => "Sloe Starling Bramble Damson"
  _      | :male   | :copper   => "Rust Fox Brick Bracken"
  _      | :male   | :flaxen   => "Straw Thatch Tallow Chaff"
  _      | :male   | :chestnut => "Conker Bark Peat Acorn"
  _      | :male   | :black    => "Soot Rook Flint Slate"
}

fn suitable_names(look: Look) -> Str { names_for(look.age, look.sex, look.features.hair) }

pub fn nickname(memory: Memory, figure: Figure) -> Text {
  suitable = suitable_names(memory.first_sighting(figure).look)
  taken = memory.sightings.count(
    s => s.is_first and s.figure < figure and suitable_names(s.look) == suitable
  )
  names = suitable.split(' ').list()
  name = names[taken % names.size]
  if taken < names.size { name } else { "{name} No. {taken / names.size + 1}" }
}
