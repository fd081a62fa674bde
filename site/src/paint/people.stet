// Paints the people in a scene, and has them act out its lines.
import browser
import ../words/script { Mood }
import ./brush { Pen, between, disc, fraction, line, mirrored, oval, placed, shape, slab }
import ./color { Color, darker, mix }
import ./hair { paint_back_hair }
import ./head { Expression, paint_head, skin_color }
import ./portrait { paint_portrait }
import ./tableau { Actor, Tableau }

// The lines beside the picture appear at these times too (panels.css).
const first_line_at = 1.4
const seconds_a_line = 1.2

// The living stand behind the table. `seconds` is how long the scene has been playing.
pub fn paint_standing(pen: Pen, tableau: Tableau, seconds: F64, clock: F64) {
  for i, actor in reverse tableau.actors {
    if actor.is_photograph or actor.look.age == :baby { continue }
    expression = expression_of(tableau, i, seconds, clock)
    breath = 1.5 * (clock * 1.4 + F64(i) * 2.0).sin()
    tilt = 0.04 * expression.gaze_x + 0.025 * (clock * 0.8 + F64(i)).sin()
    placed(pen, actor.x, actor.y + breath, () => {
      placed(pen, 0.0, 0.0, () => paint_back_hair(pen, actor.look), turn: tilt)
      paint_body(pen, actor, expression.mood, i, tableau.year >= 1986 and actor.look.age != :old)
      placed(pen, 0.0, 0.0, () => paint_head(pen, actor.look, expression), turn: tilt)
    }, scale: actor.scale)
  }
}

// A baby's basket and a photograph both rest on the table.
pub fn paint_resting(pen: Pen, tableau: Tableau) {
  for actor in tableau.actors {
    if actor.is_photograph {
      placed(pen, actor.x, actor.y, () => paint_photograph(pen, actor), turn: 0.03)
    } else if actor.look.age == :baby {
      placed(pen, actor.x, actor.y, () => paint_basket(pen, actor), scale: actor.scale)
    }
  }
}

fn expression_of(tableau: Tableau, index: Int, seconds: F64, clock: F64) -> Expression {
  lines = tableau.script.lines
  now = ((seconds - first_line_at) / seconds_a_line).floor().to_int_clamped(-1, 99)
  is_speaking = lines.get(now)?.speaker == index

  // A decision turns on its last line but one, which is the glance at the sill.
  is_undecided = tableau.is_decision and now < lines.size - 2
  sees_moss = tableau.is_decision and not is_undecided and tableau.script.mood == :glad
  toward_middle = ((490.0 - tableau.actors[index].x) / 100.0).clamp(-1.0, 1.0)
  mood: Mood = if is_undecided { :worried } else { tableau.script.mood }
  Expression {
    mood,
    speech: if is_speaking { (clock * 9.0).sin().abs() } else if mood == :glad { 0.3 } else { 0.0 },
    is_blinking: fraction(clock / 4.3 + 0.37 * F64(index)) > 0.965,
    gaze_x: if sees_moss { -1.0 } else { toward_middle },
    gaze_y: if sees_moss or mood == :sad { 1.0 } else { 0.0 },
  }
}

fn paint_body(pen: Pen, actor: Actor, mood: Mood, index: Int, is_modern: Bool) {
  (skin, cloth) = (skin_color(actor.look), actor.clothes)
  is_man = actor.look.sex == :male and actor.look.age != :child
  shoulder = if is_man { 56.0 } else { 47.0 }
  shape(
    pen,
    cloth,
    "M-14 56 Q{-shoulder} 60 {-shoulder - 2.0} 88 L{8.0 - shoulder} 165 L{-shoulder - 4.0} 230 H{shoulder + 4.0} L{shoulder - 8.0} 165 L{shoulder + 2.0} 88 Q{shoulder} 60 14 56 Z",
  )
  shape(pen, darker(skin, 0.13), "M-12 30 V58 Q0 78 12 58 V30 Z")
  if is_modern { paint_sweater(pen, cloth) } else { paint_collar(pen, cloth, is_man) }
  for side in [-1.0, 1.0] {
    pose = arm_pose(mood, side == (if index % 2 == 0 { 1.0 } else { -1.0 }))
    paint_arm(pen, cloth, skin, side, shoulder, pose)
  }
}

fn paint_collar(pen: Pen, cloth: Color, is_man: Bool) {
  collar = if is_man { "M13 53 L0 70 L13 82 L23 59 Z" } else { "M13 54 L0 70 C6 88 30 78 26 59 Z" }
  mirrored(pen, () => shape(pen, 0xf4ecd9, collar))
  for button in 0..4 {
    disc(pen, darker(cloth, 0.35), 0.0, 92.0 + 22.0 * F64(button), 2.4)
  }
}

fn paint_sweater(pen: Pen, cloth: Color) {
  line(pen, darker(cloth, 0.25), 5.0, "M-15 58 Q0 80 15 58")
  line(pen, mix(cloth, 0xffffff, 0.4), 6.0, "M-38 100 H38 M-37 120 H37 M-36 140 H36", opacity: 0.6)
}

table Pose | elbow_out: F64 | elbow_y: F64 | hand_x: F64 | hand_y: F64 {
  hanging  | 12.0           | 140.0        | 52.0        | 196.0
  clasped  | 10.0           | 142.0        | 7.0         | 158.0
  on_heart | 10.0           | 140.0        | 4.0         | 104.0
  on_hip   | 30.0           | 128.0        | 44.0        | 164.0
  open     | 12.0           | 142.0        | 86.0        | 112.0
}

table arm_pose(mood: Mood, is_leading: Bool) -> Pose {
  :glad    | true => :open
  :worried | true => :on_heart
  :cross   | _    => :on_hip
  :glad    | _    => :hanging
  _        | _    => :clasped
}

fn paint_arm(pen: Pen, cloth: Color, skin: Color, side: F64, shoulder: F64, pose: Pose) {
  (elbow_x, hand_x) = (side * (shoulder + pose.elbow_out), side * pose.hand_x)
  wrist = "{between(elbow_x, hand_x, 0.75)} {between(pose.elbow_y, pose.hand_y, 0.75)}"
  line(
    pen,
    darker(cloth, 0.14),
    22.0,
    "M{side * (shoulder - 6.0)} 82 L{elbow_x} {pose.elbow_y} L{wrist}",
  )
  disc(pen, skin, hand_x, pose.hand_y, 10.5)
  oval(pen, skin, hand_x - side * 6.0, pose.hand_y - 8.0, 3.6, 6.0)
}

fn paint_basket(pen: Pen, actor: Actor) {
  oval(pen, 0x000000, 0.0, 100.0, 90.0, 10.0, opacity: 0.2)
  oval(pen, 0x8f6a38, 0.0, 30.0, 96.0, 24.0)
  paint_head(pen, actor.look, Expression {})
  oval(pen, mix(actor.clothes, 0xffffff, 0.6), 0.0, 52.0, 84.0, 16.0)
  shape(pen, 0xc79b58, "M-96 32 Q0 76 96 32 Q92 100 66 100 H-66 Q-92 100 -96 32")
  line(
    pen,
    0x8f6a38,
    2.5,
    "M-90 54 Q0 88 90 54 M-83 76 Q0 100 83 76 M-60 47 L-52 98 M-20 54 L-18 99 M20 54 L18 99 M60 47 L52 98",
  )
}

fn paint_photograph(pen: Pen, actor: Actor) {
  oval(pen, 0x000000, 6.0, 108.0, 84.0, 8.0, opacity: 0.25)
  slab(pen, 0x2c2119, -76.0, -68.0, 152.0, 176.0)
  slab(pen, 0xe9dfc6, -68.0, -60.0, 136.0, 160.0)
  placed(pen, -60.0, -50.0, () => paint_portrait(pen, actor.look, ground: 0xb9a888))
  shape(pen, 0xffffff, "M-68 -60 H-10 L-68 40 Z", opacity: 0.16)
  shape(pen, 0x111111, "M30 108 L76 62 V82 L50 108 Z")
}
