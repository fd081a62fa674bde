import ./samples { aged, daughter, mother, stranger }

test "a grown daughter looks more like her mother than like herself as a child" {
  expect difference(daughter, mother) == 3
  expect difference(daughter, aged(daughter, :child)) == 4
  expect resembles(daughter, mother) and resembles(daughter, aged(daughter, :child))
}

test "a little girl, a stranger and a man aren't taken for the mother" {
  expect not resembles(aged(daughter, :child), mother)
  expect not resembles(stranger, mother)
  expect not resembles(Look { ..mother, sex: :male }, mother)
}

test "gray hair hides its color" {
  dark = Look { ..mother, features: Features { ..mother.features, hair: :black } }
  expect difference(dark, mother) == 3
  expect difference(aged(dark, :old), mother) == 1
}

test "someone is her own image at any age, and her daughter isn't, unless gray hair hides it" {
  dark = Look { ..mother, features: Features { ..mother.features, hair: :black } }
  expect is_image_of(aged(mother, :child), aged(mother, :old))
  expect not is_image_of(daughter, mother) and not is_image_of(dark, mother)
  expect is_image_of(aged(dark, :old), mother)
}

test "any baby resembles any other, and nobody else" (a: Look, b: Look) {
  expect resembles(aged(a, :baby), b) == (b.age == :baby)
}

test "each age begins on its birthday" {
  expect [1, 2, 14, 15, 57, 58].map(age_at) == [:baby, :child, :child, :grown, :grown, :old]
}
