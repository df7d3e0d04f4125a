import ./shapes { at, in_metres, rectangle }

const roof = Triangle { a: at(4, 4), b: at(2, 6), c: at(0, 4) }
const square = rectangle(0, 0, 4, 4)
const house = in_metres([(4, 0), (4, 4), (2, 6), (0, 4), (0, 0)])

test "a square and a roof make a house" {
  expect is_grown_by(square, [roof], house)
  expect is_grown_by(square, [], square)
}

test "a triangle that's missing, repeated or taken away is noticed" {
  expect not is_grown_by(square, [], house)
  expect not is_grown_by(square, [roof, roof], house)
  expect not is_grown_by(house, [Triangle { a: roof.c, b: roof.b, c: roof.a }], square)
}
