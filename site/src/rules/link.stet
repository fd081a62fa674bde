// A house as a link. An address here is a path with any query and fragment, as `router.url` gives.
import ./progress { House }

// This is given no life, so a link can't tell of one.
pub fn link_to(house: House, origin: Str, address: Str) -> Text {
  path = address.cut('#').0.cut('?').0
  "{origin}{path}?house={house}"
}
