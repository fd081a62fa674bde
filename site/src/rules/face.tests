import ./samples { aged, daughter, mother, stranger }

test "a grown daughter looks more like her mother than like herself as a child" {
  expect difference(daughter, mother) == 3
  expect difference(daughter, aged(daughter, :child)) == 4
  expect resembles(daughter, mother) and resembles(daughter, aged(daughter, :child))
}

test "a little girl, a stranger and a man aren't taken for the mother" {
  expect not resembles(aged(daughter, :child), mother)
  expect not resembles(stranger, mother)
  expect not resembles(Look { ..mother, sex: :male }, mother)
}

test "gray hair hides its color" {
  dark = Look { ..mother, features: Features { ..mother.features, hair: :black } }
  expect difference(dark, mother) == 3
  expect difference(aged(dark, :old), mother) == 1
}

test "any baby resembles any other, and nobody else" (a: Look, b: Look) {
  expect resembles(aged(a, :baby), b) == (b.age == :baby)
}

test "each age begins on its birthday" {
  expect [1, 2, 14, 15, 57, 58].map(age_at) == [:baby, :child, :child, :grown, :grown, :old]
}
