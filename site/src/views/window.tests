import test_tabs { BrowserTab, css, wait }
import ../playing {
  begin_life, color_at, muse_in, open_page, plant, press, settle_in, sleep_until, wake_through,
}
import ../rules/samples { progress_in }

with test_tabs

// How much more green than red there is, over a few points of the picture around this one.
fn greenness(tab: BrowserTab, x: F64, y: F64) -> Int {
  [-12.0, -6.0, 0.0, 6.0, 12.0].sum(offset => {
    (red, green, _) = color_at(tab, x + offset, y)
    green - red
  })
}

test "the moss is brown while it sleeps, and green when it wakes" {
  tab = settle_in()
  expect greenness(tab, 480.0, 500.0) < 0
  press(tab, "Wake")
  expect greenness(tab, 190.0, 560.0) > 100
}

test "each name hangs over the head that it belongs to" {
  tab = settle_in()
  muse_in(tab, 1946)
  expect tab.texts(css(".tag")) == ["Wren", "Conker"]
  picture = tab.bounding_box(css("#picture"))
  middles = tab.bounding_boxes(css(".tag"))
    .map(tag => (tag.x + tag.width / 2.0 - picture.x) * 960.0 / picture.width)

  // Edith is much paler than Harold, so the forehead under each tag shows who is standing there.
  reds = middles.map(x => color_at(tab, x, 222.0).0)
  expect reds[0] > 225 and 160 < reds[1] < 195
}

test "a piano that the moss saved is still there years later, and one that was sold is gone" {
  set_time_limit(120s)
  for is_saved in [true, false] {
    tab = open_page(browser: "{is_saved}")
    begin_life(tab)
    sleep_until(tab, 1962)
    if is_saved { wake_through(tab) } else { press(tab, "Sleep on") }
    press(tab, "Wake")
    (red, _, _) = color_at(tab, 120.0, 300.0)
    expect (red < 110) == is_saved
    tab.close()
  }
}

test "the picture is of the latest waking" {
  tab = settle_in()

  // In 1946 there's wallpaper between Edith and Harold. In 1949 her pink forehead is there.
  for (wakings, is_face) in [([1946][..], false), ([1946, 1949][..], true)] {
    plant(tab, progress_in(7, wakings, :watching))
    tab.reload()
    wait(4s)
    (red, green, _) = color_at(tab, 490.0, 222.0)
    expect (red - green > 30) == is_face
  }
}

test "a screen reader is told what the big picture shows on each screen" {
  tab = open_page()
  picture = css("#picture")
  expect tab.name_of(picture) == "A cushion of green moss on a windowsill."
  begin_life(tab)
  expect tab.name_of(picture) == "A drop of rain hangs over the dry, brown moss."
  for label in ["Wake", "Who were they?"] {
    press(tab, label)
    expect tab.name_of(picture) == "The kitchen, seen from behind the green moss."
  }

  plant(tab, progress_in(7, [], :feeling))
  expect tab.is_visible("Eighty years have passed")
  expect tab.name_of(picture) == "A cushion of dry, brown moss on a windowsill."
}

// The colors at a grid of points over the whole picture.
fn colors_all_over(tab: BrowserTab) -> List<(Int, Int, Int)> {
  var colors = List<(Int, Int, Int)>()
  for y in 20..600 by 40 {
    for x in 20..960 by 40 { colors.push(color_at(tab, F64(x), F64(y))) }
  }

  colors
}

test "with reduced motion, a scene is in full view within two seconds, and then keeps still" {
  set_time_limit(120s)
  tab = settle_in()
  tab.set_reduced_motion(true)
  tab.click("Wake")
  wait(2s)

  // This is Edith's pale forehead, and then the moss.
  expect color_at(tab, 377.0, 222.0).0 > 225 and greenness(tab, 190.0, 560.0) > 100
  at_first = colors_all_over(tab)
  wait(6s)
  expect colors_all_over(tab) == at_first
}
