import test_tabs { BrowserTab, css }
import ../playing { press, settle_in }

with test_tabs

// How much more green than red there is, over a few points of the picture around this one.
fn greenness(tab: BrowserTab, x: F64, y: F64) -> Int {
  [-12.0, -6.0, 0.0, 6.0, 12.0].sum(offset => {
    (red, green, _) = playing.color_at(tab, x + offset, y)
    green - red
  })
}

test "the moss is brown while it sleeps, and green when it wakes" {
  tab = settle_in()
  expect greenness(tab, 480.0, 500.0) < 0
  press(tab, "Wake")
  expect greenness(tab, 190.0, 560.0) > 100
}
