import ../rules/samples { house_seven }

test "everyone is in their generation, with the names that the moss gave them" {
  rows = generations(house_seven([1946, 1952, 1969]))
  expect rows.map(row => row.map(it => it.name).join(" "))
    == ["Edith Harold", "Frances Susan Martin Ernest", "Luke Becky Adam", "Kit Lily Eli"]
  expect rows[0].map(it => it.dates) == ["1922–2006", "1919–2004"]
  expect rows[1].map(it => it.dates) == ["born 1947", "born 1953", "1956–2020", "born 1944"]
  expect rows[1].map(it => it.place)
    == ["Edith's daughter", "Edith's daughter", "Edith's son", "Frances's husband"]
  expect rows[1].map(it => it.known_as) == ["Sprout and Wren", none, none, none]
}
