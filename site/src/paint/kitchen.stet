// A whole scene, from the back wall to the curtains.
import browser
import ./brush { Pen, height, width }
import ./color { css }
import ./people { paint_resting, paint_standing }
import ./room { decor_in, paint_room }
import ./table { paint_belongings, paint_curtains, paint_table }
import ./tableau { Tableau }

// By this many seconds into a scene, every line has been spoken.
pub const long_after = 60.0

pub fn paint_kitchen(pen: Pen, tableau: Tableau, seconds: F64, clock: F64) {
  paint_room(pen, tableau, clock)
  paint_standing(pen, tableau, seconds, clock)
  paint_table(pen, tableau)
  paint_resting(pen, tableau)
  paint_belongings(pen, tableau, clock)
  paint_curtains(pen, decor_in(tableau.year))
  paint_shadows(pen, if tableau.script.is_night { 0.62 } else { 0.3 })
}

fn paint_shadows(pen: Pen, depth: F64) {
  fade = pen.create_radial_gradient(490, 270, 190, 490, 270, 600)
  fade.add_color_stop(0, css(0x1a1010, opacity: 0.0))
  fade.add_color_stop(1, css(0x1a1010, opacity: depth))
  pen.fill_style = fade
  pen.fill_rect(0, 0, width, height)
}
