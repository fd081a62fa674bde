// Opening a friend's link.
import test_tabs { BrowserTab, css }
import ./playing {
  begin_life, open_page, plant, press, saved_progress, saved_text, start_over, when,
}
import ./rules/progress { House, Progress, Step }
import ./rules/samples { progress_in }

with test_tabs

const no_house = "That link doesn't name a house."

fn is_invited_to(tab: BrowserTab, house: Int) -> Bool {
  tab.value("House number") == "{house}" and tab.is_visible("You've been invited to house {house}.")
}

fn is_plain_title(tab: BrowserTab) -> Bool {
  shown = tab.screen()
  tab.is_visible("Settle on the sill")
    and not shown.contains("invited")
    and not shown.contains(no_house)
}

fn first_scene(tab: BrowserTab) -> List<Text> {
  press(tab, "Settle on the sill")
  press(tab, "Wake")
  tab.texts(css(".lines p"))
}

test "a link invites you to its house until you've settled there" {
  tab = open_page(address: "/?house=42")
  expect is_invited_to(tab, 42) and not tab.is_visible(no_house)
  expect tab.bounding_box(css(".invitation")).y < tab.bounding_box("House number").y
  tab.reload()
  expect is_invited_to(tab, 42)
  press(tab, "Settle on the sill")
  expect when(tab) == "Spring 1946" and tab.is_visible("12 wakings left")
  expect tab.address() == "/"
  press(tab, "Wake")
  expect tab.texts(css(".lines p")).last() == "That's moss, Hilda. I'll scrape it off tomorrow."
}

test "the invitation shows only while the field has its house, and the field decides" {
  tab = open_page(address: "/?house=42")
  for other in ["", "42x", "43"] {
    tab.type("House number", "42")
    expect is_invited_to(tab, 42)
    tab.type("House number", other)
    expect is_plain_title(tab)
  }

  expect first_scene(tab).last() == "That's moss, Mabel. I'll scrape it off tomorrow."
  expect tab.address() == "/"
}

test "the first `house` counts, and the rest of the address isn't passed on" {
  set_time_limit(180s)
  tab = open_page(address: "/?from=mail&house=007&house=42#top")
  expect is_invited_to(tab, 7)
  press(tab, "Settle on the sill")
  expect tab.address() == "/?from=mail#top"
  while tab.is_visible("Sleep on") { press(tab, "Sleep on") }
  press(tab, "Read the memoir")
  expect tab.is_visible("The chronicle of the Hallam house, No. 7")
  expect tab.texts(css(".address")) == ["https://page.test/?house=7"]
}

test "the first and the last house have links" {
  (house, names) = each((1, ["Albert", "Vera"]), (9999, ["Arthur", "Winnie"]))
  tab = open_page(address: "/?house={house}")
  expect is_invited_to(tab, house)
  scene = first_scene(tab).join(" ")
  expect names.all(name => scene.contains(name))
}

test "a link that names no house says so, and the game can still be begun" {
  set_time_limit(120s)
  tab = open_page(address: "/?house={each("0", "10000", "00042", "-3", "4.5", "42abc", "")}")
  expect tab.is_visible(no_house) and not tab.screen().contains("invited")
  number = tab.value("House number").to_int() else 0
  expect 1 <= number <= 9999
  press(tab, "Settle on the sill")
  expect when(tab) == "Spring 1946" and saved_progress(tab)?.house == House(number)
  expect tab.address() == "/"
}

test "an address without `house` has neither sentence, and is left alone" {
  tab = open_page(address: "/?from=mail&#top")
  expect is_plain_title(tab)
  press(tab, "Settle on the sill")
  expect when(tab) == "Spring 1946" and tab.address() == "/?from=mail&#top"
}

test "the invitation doesn't come back when you leave" {
  tab = open_page(address: "/?from=mail")
  tab.visit("/?house=42")
  press(tab, "Settle on the sill")
  start_over(tab)
  expect is_plain_title(tab)
  tab.reload()
  expect is_plain_title(tab)
  tab.back()
  expect is_plain_title(tab) and tab.address() == "/?from=mail"
}

test "settling by a link gives the same life as typing its number" {
  invited = open_page(address: "/?house=0042")
  typed = open_page(browser: "another")
  typed.type("House number", "42")
  expect first_scene(invited) == first_scene(typed)
  expect saved_progress(invited)?.house == 42
  expect saved_text(invited) == saved_text(typed)
}

test "you can settle from an odd address" {
  (link, after) =
    each(("/index.html?house=42", "/index.html"), (`/?a=\&b=%&house=42#\`, "/?a=%5C&b=%#%5C"))
  tab = open_page(address: link)
  expect is_invited_to(tab, 42)
  press(tab, "Settle on the sill")
  expect when(tab) == "Spring 1946" and tab.address() == after
}

// Follows a link in a browser where the moss has woken in house 7, in 1946.
fn follow_with_a_life(link: Str, step: Step) -> BrowserTab {
  tab = open_page()
  plant(tab, progress_in(7, [1946], step))
  tab.visit(link)
  tab
}

test "a link opens the title screen over a saved life, and settling asks before it goes" {
  set_time_limit(120s)
  (step, lost, house) = each(
    (Step.watching, "life in", 42),
    (Step.reading, "memoir of", 42),
    (Step.watching, "life in", 7),
  )
  tab = follow_with_a_life("/?house={house}", step)
  saved = saved_text(tab)
  expect is_invited_to(tab, house) and tab.count(css(".track .woke")) == 0
  for key in ["n", "w", "s"] { tab.press(key) }
  press(tab, "Settle on the sill")
  expect tab.is_visible("Leave this sill?")
  expect tab.is_visible(
    "Your {lost} house 7 will be lost. You'd begin again from 1946, in house {house}."
  )
  expect saved_text(tab) == saved and saved_progress(tab)?.step == step
  press(tab, "Leave")
  expect when(tab) == "Spring 1946" and tab.is_visible("12 wakings left")
  expect saved_progress(tab) == Progress { house: House(house) } and tab.address() == "/"
}

test "you can go back to a saved life from any link, or stay in it when you're asked" {
  set_time_limit(120s)
  (link, way) = each(
    ("/?house=42", "button"),
    ("/?house=42", "Stay"),
    ("/?house=42", "escape"),
    ("/?house=0", "button"),
  )
  tab = follow_with_a_life(link, :watching)
  saved = saved_text(tab)
  expect tab.is_visible(no_house) == (link == "/?house=0")
  tab.click(if way == "button" { "Go back to house 7" } else { "Settle on the sill" })
  if way == "Stay" { tab.click("Stay") }
  if way == "escape" { tab.press("escape") }
  expect tab.is_visible("Awake, and green") and tab.is_visible("11 wakings left")
  expect saved_text(tab) == saved and tab.address() == "/"
}

test "a link doesn't throw away a life that another tab begins while you're being asked" {
  set_time_limit(120s)
  invited = follow_with_a_life("/?house=42", :watching)
  other = open_page()
  invited.click("Settle on the sill")
  start_over(other)
  begin_life(other, house: 9)
  press(invited, "Leave")
  expect saved_progress(other)?.house == 9 and when(other) == "Spring 1946"
  expect is_invited_to(invited, 42) and invited.is_visible("Go back to house 9")

  invited.click("Settle on the sill")
  press(invited, "Leave")
  expect saved_progress(other)?.house == 42 and when(invited) == "Spring 1946"
}

test "of two tabs that were opened by links, the second to settle has to ask" {
  (first, second) = (open_page(address: "/?house=42"), open_page(address: "/?house=43"))
  expect not second.screen().contains("Go back to house")
  press(first, "Settle on the sill")
  expect is_invited_to(second, 43) and second.is_visible("Go back to house 42")
  second.click("Settle on the sill")
  expect second.is_visible("Leave this sill?") and saved_progress(first)?.house == 42
}

test "a link can be followed from a saved life when nothing more can be saved" {
  tab = follow_with_a_life("/?house=42", :watching)
  tab.set_storage_full(true)
  tab.click("Settle on the sill")
  press(tab, "Leave")
  expect when(tab) == "Spring 1946" and tab.is_visible("12 wakings left")
}
