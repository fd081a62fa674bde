// The picture's own sense of time. The game says what should be on show, and this eases toward it.
import ../words/script { Season, Splash }
import ./color { Color, mix }
import ./dark { dusk }
import ./drop { Drop, Fall, seconds_to_fall }

pub type Cue = basking | dozing | drifting | omen(splash: Splash, people: Int) | awake | drying

pub data Stage { cue: Cue, season: Season, wakings: Int }

pub data Motion {
  clock: F64 = 0.0,
  cue: Cue = :dozing,
  // This is how long the cue has been the same.
  cue_seconds: F64 = 0.0,
  // These two run from 0 to 1: how green the moss is, and how much of the room it can see.
  wetness: F64 = 0.0,
  sight: F64 = 0.0,
  tint: Color = 0x35574d,
  drop: Drop? = none,
}

pub fn Motion.advance(edit self, stage: Stage, seconds: F64) {
  @clock += seconds * (if stage.cue == :drifting { 6.0 } else { 1.0 })
  if stage.cue != @cue { @take_cue(stage.cue) }
  @cue_seconds += seconds
  @tint = mix(@tint, dusk(stage.season), min(1.0, 4.0 * seconds))

  is_soaked = @cue == :awake and @cue_seconds > seconds_to_fall
  is_green = is_soaked or @cue == :basking
  @wetness = toward(@wetness, is_green, seconds / seconds_to_change_color(@cue))
  is_looking = @cue == :drying or (is_soaked and (@cue_seconds > 1.0 or @sight > 0.0))
  @sight = toward(@sight, is_looking, seconds / (if is_looking { 1.1 } else { 0.6 }))

  if edit @drop is some(drop) {
    drop.age += seconds
    if edit drop.fall is some(fall) { fall.seconds += seconds }
  }

  if @drop is some(drop) and drop.is_spent() { @drop = none }
}

fn Motion.take_cue(edit self, cue: Cue) {
  @cue = cue
  @cue_seconds = 0.0
  if cue is :omen(splash, _) {
    @drop = Drop { splash }
  } else if cue == :basking {
    @drop = Drop { splash: :rain }
  } else if edit @drop is some(drop) and drop.fall is none {
    drop.fall = Fall { is_hit: cue == :awake }
  }
}

// For someone who has asked for less motion, the picture is always as it would be once it's
// settled.
pub fn at_rest(stage: Stage) -> Motion {
  var motion = Motion {}
  motion.advance(stage, 60.0)
  Motion { ..motion, clock: 0.0 }
}

table seconds_to_change_color(cue: Cue) -> F64 {
  :basking => 3.0
  :drying  => 7.0
  else     => 1.1
}

fn toward(level: F64, is_rising: Bool, step: F64) -> F64 {
  (if is_rising { level + step } else { level - step }).clamp(0.0, 1.0)
}
