import ./notation { read_yard, write_yard }

fn yard_of(text: Str, sky: Sky = 5) -> Yard { read_yard(text, sky) else panic("not a yard") }

test "a split tower keeps its order, in both of its parts" {
  var yard = yard_of("ecce . ce e c . ce ec", sky: 7)
  yard.carry(0, 2, 3)
  expect write_yard(yard) == "e . cecce e c . ce ec"
}

test "neighbors are found across bare ground" {
  yard = yard_of(". ecc . . cee ce ec ec")
  expect yard.right_of(1) == 4 and yard.left_of(4) == 1
  expect yard.left_of(1) is none and yard.right_of(7) is none
}

test "a tower tumbles onto bare ground first, nearest first" {
  var yard = yard_of(". cee . ecce . cec ec .")
  yard.tumble(3)
  expect write_yard(yard) == "e cee c e c cec ec ."
}

test "with no bare ground left, mortars land on the lowest towers" {
  var yard = yard_of("ce c e ecce c e c e")
  yard.tumble(3)
  expect write_yard(yard) == "ce c ee ec cc e c e"
}

test "between two places as low and as near, a mortar rolls toward the middle" {
  var left = yard_of("ce ce . ec . cec ec c"), right = yard_of("c ec cec . ec . ce ce")
  left.tumble(3)
  right.tumble(4)
  expect write_yard(left) == "ce ce . e c cec ec c"
  expect write_yard(right) == "c ec cec c e . ce ce"
}
