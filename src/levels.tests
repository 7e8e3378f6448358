import ./clerk

test "each level has its own sequence" {
  expect Level.all.map(level => level.label(4)).join("") == "(d)(4)(D)(iv)(IV)(dd)(DD)"
}

test "letters are doubled after z" {
  expect [26, 27, 28, 53].map(n => Level.subsection.label(n)).join("") == "(z)(aa)(bb)(aaa)"
  expect Level.item.label(27) == "(aaa)"
}

test "roman numerals subtract" {
  expect [9, 14, 49, 1994].map(n => Level.clause.label(n)).join("") == "(ix)(xiv)(xlix)(mcmxciv)"
}

test "the labels are the ones that the clerk writes" {
  level = each(Level.all)
  for number in 1..400 {
    expect level.label(number) == clerk.label(level.name, number)
  }
}

test "a label reads back as its number" {
  level = each(Level.all)
  for number in 1..=1200 { expect level.number_of(level.label(number)) == number }
}

test "no level reads a malformed label" {
  label = each("()", "(0)", "(07)", "(+7)", "(2A)", "(ab)", "(iix)", "(Iv)", "(é)", "a", "(a")
  expect Level.all.all(level => level.number_of(label) is none)
}

test "a number that leaves no room to count on is refused" {
  expect Level.paragraph.number_of("(4294967295)") == 4_294_967_295
  expect Level.paragraph.number_of("(4294967296)") is none
  expect Level.paragraph.number_of("(9223372036854775807)") is none
}
