// A script is one event told four ways: as the moss feels it coming, as it's spoken in the room, as
// the moss remembers it, and as the chronicle records it.
import ../rules/look { Sex }

pub type Splash = rain | tea | tears | suds | wine | milk | snow

// These are in the order that a year runs.
pub type Season = spring | summer | autumn | winter
pub type Mood = calm | glad | sad | worried | cross

// What stands on the table.
pub type Prop =
  | teapot
  | boxes
  | flowers
  | ring
  | suitcase
  | letter
  | cake
  | candle
  | bowl
  | book
  | seedling
  | pears
  | bottle
  | television

pub data Script {
  splash: Splash,
  season: Season,
  is_night: Bool = false,
  prop: Prop = :teapot,
  mood: Mood = :calm,
  omen: Text,
  lines: List<Line>,
  memoir: Text,
  chronicle: Text,
}

// The speaker is a position in the cast. A line with no speaker is something that's done.
pub data Line { speaker: Int?, text: Text }

pub fn say(speaker: Int, text: Str) -> Line { Line { speaker, text } }

pub fn deed(text: Str) -> Line { Line { speaker: none, text } }

// A part in a script. The memoir fills it with the moss's name for someone, and the chronicle with
// their real one.
pub data Role { name: Text, sex: Sex, birthday: Birthday }

// Someone's birthday in the year of the scene, which may still be to come, and the age that they
// turn on it.
pub data Birthday { season: Season, turning: Int }

pub fn Role.age_by(self, season: Season) -> Int {
  if Int(season) < Int(@birthday.season) { @birthday.turning - 1 } else { @birthday.turning }
}

pub fn Role.they(self) -> Str {
  if @sex == :female { "she" } else { "he" }
}

pub fn Role.they_to_begin(self) -> Str {
  if @sex == :female { "She" } else { "He" }
}

pub fn Role.them(self) -> Str {
  if @sex == :female { "her" } else { "him" }
}

pub fn Role.their(self) -> Str {
  if @sex == :female { "her" } else { "his" }
}

pub fn Role.child(self) -> Str {
  if @sex == :female { "daughter" } else { "son" }
}
