// A house as a link. An address here is a path with any query and fragment, as `router.url` gives.
import url
import ./progress { House }

pub type Invitation = to(House) | nowhere

// This is given no life, so a link can't tell of one.
pub fn link_to(house: House, origin: Str, address: Str) -> Text {
  path = address.cut('#').0.cut('?').0
  "{origin}{path}?house={house}"
}

// This is none if the address has no `house`.
pub fn invitation_in(address: Str) -> Invitation? {
  query = try address.cut('#').0.cut('?').1
  value = try url.find_param(query, "house")
  if house_named(value) is some(house) { :to(house) } else { :nowhere }
}

fn house_named(value: Str) -> House? {
  if value.size > 4 { return none }
  House.of(try value.parse_digits(10))
}

pub fn without_invitation(address: Str) -> Text {
  (rest, fragment) = address.cut('#')
  (path, query) = rest.cut('?')
  kept = (query else "").split('&')
    .list()
    .filter(pair => url.find_param(pair, "house") is none)
    .join("&")
  var result: Text = path
  if not kept.is_empty() { result += "?{kept}" }
  if fragment is some(text) { result += "#{text}" }
  result
}
