import test_tabs { BoundingBox, BrowserTab, css, role, wait }
import ../playing {
  answer, begin_life, choose, know_better, muse_in, open_musing, open_page, plant, press,
  saved_progress, saved_text, settle_in, start_over, when,
}
import ../rules/samples { progress_in }

with test_tabs

fn hunches_shown(tab: BrowserTab) -> List<Text> { tab.texts(css(".hunch")) }

fn is_asking(tab: BrowserTab) -> Bool { tab.is_visible(role(:dialog, "Who was this?")) }

test "there's nothing to know better until the second waking" {
  tab = settle_in()
  muse_in(tab, 1946)
  expect tab.count(role(:button, "I know better")) == 0
  press(tab, "Curl up and sleep")
  muse_in(tab, 1949)
  expect tab.count(role(:button, "I know better")) == 1
}

test "a hunch can be changed, and is still there after a reload" {
  tab = open_musing(7, [1946, 1962, 1969])
  tab.click("I know better")
  expect tab.texts(css(".answers button"))
    == ["Someone new", "Wren 1946", "Conker 1946", "Wren 1962", "Go along with the moss"]
  tab.click(answer("Wren 1962"))
  expect not is_asking(tab) and hunches_shown(tab) == ["Your hunch: seen in 1962."]

  // This is Edith. Frances, who's in the room, has straight hair.
  expect tab.attribute(css(".hunch canvas"), "aria-label")
    == "A woman with curly chestnut hair, blue eyes and a broad nose"
  choose(tab, "Wren", "Someone new")
  expect hunches_shown(tab) == ["Your hunch: someone new."] and tab.count(css(".hunch canvas")) == 0
  tab.reload()
  expect hunches_shown(tab) == ["Your hunch: someone new."]
}

// The answers that can't be chosen for this face.
fn disabled_for(tab: BrowserTab, name: Str) -> List<Text> {
  tab.click(know_better(tab, name))
  disabled = tab.texts(css(".answers button:disabled"))
  tab.click("Close")
  disabled
}

test "an old face that's chosen is disabled for the rest of the room, until it's withdrawn" {
  tab = open_musing(7, [1946, 1962, 1969, 2004])

  // Conker is the photograph.
  choose(tab, "Conker", "Someone new")
  choose(tab, "Wren", "Wren 1969")
  expect hunches_shown(tab) == ["Your hunch: seen in 1969.", "Your hunch: someone new."]
  for name in ["Barley", "Conker"] { expect disabled_for(tab, name) == ["Wren 1969"] }
  expect disabled_for(tab, "Wren") == []
  choose(tab, "Wren", "Go along with the moss")
  expect disabled_for(tab, "Barley") == [] and hunches_shown(tab) == ["Your hunch: someone new."]
}

test "closing \"Who was this?\" by Escape or its button changes no hunch" {
  tab = open_musing(7, [1946, 1962, 1969])
  choose(tab, "Wren", "Wren 1946")
  saved = saved_text(tab)
  for is_by_key in [false, true] {
    tab.click("I know better")
    expect is_asking(tab) and tab.texts(css(".answers [aria-current=true]")) == ["Wren 1946"]
    if is_by_key { tab.press("escape") } else { tab.click("Close") }
    expect not is_asking(tab) and saved_text(tab) == saved
  }
}

test "a hunch can be made by keyboard alone" {
  tab = open_musing(7, [1946, 1962, 1969])
  wait(2s)
  expect tab.is_focused(css("#panel"))
  for key in ["tab", "enter", "tab", "tab", "tab", "enter"] { tab.press(key) }
  wait(2s)
  expect hunches_shown(tab) == ["Your hunch: seen in 1946."] and tab.is_focused("I know better")
  expect tab.attribute(css(".hunch canvas"), "aria-label")
    == "A man with curly chestnut hair, brown eyes and a broad nose"
}

fn is_in_view(tab: BrowserTab, target: Str) -> Bool {
  box = tab.bounding_box(target)
  box.x >= 0.0 and box.x + box.width <= 390.0 and box.y >= 0.0 and box.y + box.height <= 800.0
}

test "on a phone the face in question stays in view, and N waits until the question is closed" {
  set_time_limit(120s)
  tab = open_musing(8995, [1948, 1950, 1953, 1958, 1976, 1977, 1978, 1979, 1987, 1996, 1998, 2005])
  tab.resize(390, 800)
  tab.click(know_better(tab, "Sloe"))
  wait(2s)
  (last, portrait) = (css(".old-faces button:last-child"), css(".question canvas"))
  expect tab.count(css(".old-faces button")) == 36 and not is_in_view(tab, last)
  tab.scroll_by(css(".answers"), 0.0, 5000.0)
  wait(2s)
  expect is_in_view(tab, last) and is_in_view(tab, portrait) and is_in_view(tab, css(".who"))
  expect not tab.bounding_box(portrait).overlaps(tab.bounding_box(css(".answers")))
  expect tab.texts(css(".question p")) == ["Sloe 2005"]
  expect tab.bounding_boxes(css(".who canvas")).all(box => box.width >= 72.0)
  expect not tab.overflows_horizontally(css("html, .who, .answers, .answers button"))

  // A click on the heading takes the focus off the buttons.
  tab.press("n")
  tab.click(css(".question h2"))
  tab.press("n")
  expect is_asking(tab) and when(tab) == "Drying out"
  tab.press("escape")
  tab.press("n")
  wait(5s)
  expect tab.is_visible("Eighty years have passed")
}

// Double clicks in the middle of the part of the target that overlaps another box.
fn double_click_over(tab: BrowserTab, target: Str, other: BoundingBox) {
  box = tab.bounding_box(target)
  expect box.overlaps(other)
  x = (max(box.x, other.x) + min(box.x + box.width, other.x + other.width)) / 2.0
  y = (max(box.y, other.y) + min(box.y + box.height, other.y + other.height)) / 2.0
  tab.point_at(target, x - box.x, y - box.y)
  tab.double_click(target)
  wait(5s)
}

test "a double click neither answers the question as it opens, nor goes on as it closes" {
  tab = open_musing(7, [1946, 1962, 1969])
  tab.resize(390, 800)
  tab.click("I know better")
  wait(2s)
  old_face = tab.bounding_box(answer("Conker 1946"))
  tab.press("escape")
  double_click_over(tab, "I know better", old_face)
  expect is_asking(tab) and hunches_shown(tab) == []
  double_click_over(
    tab,
    answer("Go along with the moss"),
    tab.bounding_box(css("#panel footer button")),
  )
  expect not is_asking(tab) and when(tab) == "Drying out"
}

test "a question that's open in one tab makes no hunch once another tab has gone on" {
  set_time_limit(120s)
  first = open_musing(7, [1946, 1962, 1969])
  second = open_page()
  first.click("I know better")
  first.focus(answer("Someone new"))
  press(second, "Curl up and sleep")
  expect not is_asking(first)
  for key in ["enter", "space"] { first.press(key) }
  muse_in(second, 2004)
  expect when(first) == "Drying out" and not is_asking(first)
  expect saved_progress(first).map(it => it.hunches.size) == 0
}

test "a question closes if the save jumps to another waking, or another house" {
  set_time_limit(120s)
  tab = open_musing(7, [1946, 1962, 1969])
  jumps: List<(Int, List<Int>)> = [(7, [1946, 1962, 1969, 2004]), (42, [1946, 1952]), (7, [1946])]
  for (house, wakings) in jumps {
    tab.click(css(".musings li:first-child .ask"))
    expect is_asking(tab)
    plant(tab, progress_in(house, wakings, :musing))
    wait(1s)
    expect when(tab) == "Drying out" and not is_asking(tab)
  }
}

test "two tabs with a question open can't both choose one old face" {
  set_time_limit(120s)
  first = open_musing(7, [1946, 1962, 1969, 2004])
  second = open_page()
  first.click(know_better(first, "Barley"))
  first.focus(answer("Wren 1969"))
  choose(second, "Wren", "Wren 1969")
  expect first.is_disabled(answer("Wren 1969"))

  // The answer that had the focus has just been disabled, and N still mustn't go on.
  wait(2s)
  first.press("n")
  first.click(answer("Wren 1962"))
  for tab in [first, second] {
    expect hunches_shown(tab).sorted() == ["Your hunch: seen in 1962.", "Your hunch: seen in 1969."]
  }
}

test "hunches are erased with their life" {
  set_time_limit(180s)
  tab = open_musing(7, [1946, 1962, 1969])
  choose(tab, "Wren", "Someone new")
  start_over(tab)
  begin_life(tab)
  for year in [1946, 1962] {
    muse_in(tab, year)
    press(tab, "Curl up and sleep")
  }

  muse_in(tab, 1969)
  expect tab.is_visible("I know better") and tab.count(css(".hunch, .mark")) == 0
}

test "a hunch can be made when nothing can be saved" {
  tab = open_musing(7, [1946, 1962, 1969])
  tab.set_storage_full(true)
  choose(tab, "Wren", "Wren 1946")
  choose(tab, "Wren", "Someone new")
  expect hunches_shown(tab) == ["Your hunch: someone new."]
  press(tab, "Curl up and sleep")
  expect tab.is_visible("Sleep on") and tab.count(css(".mark")) == 1
}

test "a save's hunches about faces that never were are left out" {
  tab = open_musing(7, [1946, 1962, 1969, 2004])
  var progress = saved_progress(tab) else panic("nothing is saved")
  for (face, other) in [(-1, 0), (0, 1), (4, 99), (5, 4), (6, 1), (99, 0)] {
    progress.hunches[face] = :same_as(other)
  }

  plant(tab, progress)
  tab.reload()
  expect hunches_shown(tab) == ["Your hunch: seen in 1946."] and tab.count(css(".mark")) == 1
}

// Every screen from a hunch about Wren in 2004 to the last one before the memoir.
fn screens_after(text: Str) -> List<Text> {
  tab = open_musing(7, [1946, 1962, 1969, 2004])
  choose(tab, "Wren", text)

  // The chosen portrait is all that may differ.
  portrait = tab.attribute(css(".hunch canvas"), "aria-label") else panic("there's no portrait")
  var screens: List<Text> = [tab.screen().replace("seen in 1946. ({portrait})", "seen in 1946.")]
  for label in ["Curl up and sleep", "Wake", "Who were they?", "Curl up and sleep"] {
    press(tab, label)
    screens.push(tab.screen())
  }

  while tab.is_visible("Sleep on") {
    press(tab, "Sleep on")
    screens.push(tab.screen())
  }

  expect tab.is_visible("Read the memoir")
  tab.close()
  screens
}

test "until the memoir, a right hunch and a wrong one look alike" {
  set_time_limit(180s)

  // This Wren is Edith, as she was in 1946.
  expect screens_after("Wren 1946") == screens_after("Conker 1946")
}

test "no run of clicks, keys and reloads among the hunches makes the page panic" {
  set_time_limit(120s)
  tab = open_musing(7, [1946, 1962, 1969, 2004])
  tab.click(know_better(tab, "Wren"))
  tab.run_random_steps(40)
  expect tab.is_visible("The Moss on the Sill")
}
