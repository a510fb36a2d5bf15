test spell_out {
  "0"    => (0, "zero")
  "19"   => (19, "nineteen")
  "40"   => (40, "forty")
  "99"   => (99, "ninety-nine")
  "1st"  => (1, "first")
  "11th" => (11, "eleventh")
  "12th" => (12, "twelfth")
  "18th" => (18, "eighteenth")
  "20th" => (20, "twentieth")
  "83rd" => (83, "eighty-third")
  "100"  => none
  "07"   => none
  "2th"  => none
  "5s"   => none
}

test "a number's words read back as that number" {
  number = each(0..100)
  expect value_of(cardinal(number)) == number
}
