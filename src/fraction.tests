import ./helpers { fraction_of }

test "a number is written as it was read" {
  text = each("4 7/6", "3 2/6", "35/6", "5")
  expect "{fraction_of(text)}" == text
}

test "a whole part counts toward the value" {
  expect fraction_of("4 7/6").equals(fraction_of(each("5 1/6", "31/6", "5 2/12")))
  expect not fraction_of("4 7/6").equals(fraction_of(each("7/6", "4 1/6", "5")))
  expect fraction_of("2 1/8").exceeds(fraction_of("1 2/3"))
}

expect "{fraction_of("3 2/6").in_lowest_terms()}" == "3 1/3"
expect "{fraction_of(each("4 7/6", "31/6")).carried()}" == "5 1/6"
expect "{fraction_of(each("2 9/3", "4 2/2", "30/6")).carried()}" == "5"
expect "{fraction_of("3 3/6").borrowed()}" == "2 9/6"
expect "{fraction_of("3 1/2").converted()}" == "7/2"
