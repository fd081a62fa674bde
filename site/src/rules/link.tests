test "a link keeps the game's folder, and none of the query or the fragment" {
  rest = each("", "?", "?from=mail&house=7", "#top", "?a=1#b?c=2", "#a?house=7")
  expect link_to(42, "https://example.com:8443", "/games/moss/{rest}")
    == "https://example.com:8443/games/moss/?house=42"
}
