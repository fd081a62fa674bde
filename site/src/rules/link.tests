test "a link keeps the game's folder, and none of the query or the fragment" {
  rest = each("", "?", "?from=mail&house=7", "#top", "?a=1#b?c=2", "#a?house=7")
  expect link_to(42, "https://example.com:8443", "/games/moss/{rest}")
    == "https://example.com:8443/games/moss/?house=42"
}

test "every house's link invites you to that house" {
  for number in 1..=9999 {
    house = House(number)
    expect invitation_in(link_to(house, "https://example.com", "/?house=7#top")) == some(:to(house))
  }
}

test "a link's number is one to four digits, from 1 to 9999" {
  for value in ["7", "07", "007", "0007", "%37"] {
    expect invitation_in("/?house={value}") == some(:to(7))
  }

  for value in [
    "", "0", "0000", "10000", "00042", "-3", "+7", "%2B7", "7%20", "4.5", "1e3", "42abc", "٤٢", "%",
    "%FF", "7=7",
  ] {
    expect invitation_in("/?house={value}") == some(:nowhere)
  }

  expect invitation_in("/?house") == some(:nowhere)
}

test "the first `house` counts, and nothing else in the address does" {
  expect invitation_in("/?from=mail&x=%&&house=007&house=42#top") == some(:to(7))
  expect invitation_in("/?house=x&house=42") == some(:nowhere)
  for address in [
    "/", "/?", "/?from=mail", "/?House=7", "/?boathouse=7", "/?a=house=7", "/#?house=7", "/house=7",
  ] {
    expect invitation_in(address) is none
  }
}

test "every `house` is taken out of an address, and the rest is left" {
  expect without_invitation("/?house=42") == "/"
  expect without_invitation("/moss/?from=a+b&house=007&%68ouse=42&house&boathouse=1#a?house=3")
    == "/moss/?from=a+b&boathouse=1#a?house=3"
}

type Piece = house | escaped | equals | ampersand | question | hash | seven

table spelling(piece: Piece) -> Str {
  :house     => "house"
  :escaped   => "h%6fuse"
  :equals    => "="
  :ampersand => "&"
  :question  => "?"
  :hash      => "#"
  :seven     => "7"
}

test "no invitation is left, however the address is put together" (pieces: List<Piece>) {
  address = "/?{pieces.map(piece => "{spelling(piece)}").join("")}"
  expect invitation_in(without_invitation(address)) is none
}
