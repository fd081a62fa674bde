// A house as a link. An address here is a path with any query and fragment, as `router.url` gives.
import url
import ./progress { House }

pub type Invitation = to(House) | nowhere

// This is given no life, so a link can't tell of one.
pub fn link_to(house: House, origin: Str, address: Str) -> Text {
  // After the origin comes the address up to its query or fragment, and then only the house.
  spec path_size = address.bytes.find_where(c => c == '?' or c == '#') else address.size
  claim result.bytes
    == origin.bytes + address.bytes[..path_size] + "?house=" + signed_decimal(house)

  path = address.cut('#').0.cut('?').0
  "{origin}{path}?house={house}"
}

// This is none if the address has no `house`.
pub fn invitation_in(address: Str) -> Invitation? {
  query = try address.cut('#').0.cut('?').1
  value = try url.find_param(query, "house")
  if house_named(value) is some(house) { :to(house) } else { :nowhere }
}

fn house_named(value: Str) -> House? {
  spec is_number = 1 <= value.size <= 4 and every c in value.bytes { '0' <= c <= '9' }
  claim (result is not none) == (is_number and value_of_digits(value.bytes, 10) >= 1)
  claim if result is some(house) { house == value_of_digits(value.bytes, 10) }

  if value.size > 4 { return none }
  House.of(try value.parse_digits(10))
}

pub fn without_invitation(address: Str) -> Text {
  (rest, fragment) = address.cut('#')
  (path, query) = rest.cut('?')
  kept = (query else "").split('&')
    .list()
    .filter(pair => url.find_param(pair, "house") is none)
    .join("&")
  var result: Text = path
  if not kept.is_empty() { result += "?{kept}" }
  if fragment is some(text) { result += "#{text}" }
  result
}

// A friend is invited to the house that was sent, wherever the game is served.
pub proof fn a_link_invites_to_its_house(house: House, origin: Str, address: Str) {
  require not origin.has('?') and not origin.has('#')
  claim if link_to(house, origin, address) returns link { invitation_in(link) == some(:to(house)) }
}
