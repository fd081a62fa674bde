import test_tabs { css }
import ../playing { plant, press, settle_in, when }
import ../rules/progress { Progress }
import ../rules/samples { progress_in }

with test_tabs

test "sleeping is free and waking isn't, and the timeline shows which was which" {
  tab = settle_in()
  press(tab, "Sleep on")
  expect when(tab) == "Spring 1947" and tab.is_visible("12 wakings left")
  press(tab, "Wake")
  expect tab.is_visible("Mind her head. There, Frances. That's water.")
  expect tab.is_visible("11 wakings left") and tab.count(css(".drops .spent")) == 1
  expect tab.count(css(".track i")) == 2 and tab.count(css(".track .woke")) == 1
  expect tab.attribute(css(".track"), "aria-label") == "Year 2 of 80"
}

test "the timeline marks each splash at its year, and none that's still to come" {
  tab = settle_in()
  plant(tab, progress_in(7, [1969], :watching))
  track = tab.bounding_box(css(".track"))
  years = tab.bounding_boxes(css(".track i"))
    .map(mark => 1946.0 + (79.0 * (mark.x + mark.width / 2.0 - track.x) / track.width).round())
  expect years
    == [1946.0, 1947.0, 1949.0, 1952.0, 1955.0, 1956.0, 1959.0, 1962.0, 1965.0, 1968.0, 1969.0]

  // After the twelfth waking, the family has already lived to the end.
  plant(tab, Progress { house: 7, answers: [true; 12], step: :watching })
  expect tab.count(css(".track i")) == 12
}
