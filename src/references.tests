fn words_in(text: Str) -> List<Text> { find_all(text).map(reference => reference.words()) }

fn only(text: Str) -> Reference {
  [reference] = find_all(text) else panic("it doesn't have just one reference")
  reference
}

test "a reference is a level's name and its paths" {
  words = each(
    "Paragraph (3)",
    "subsection (c)(2)",
    "subitems (AA) and (BB)",
    "paragraph (1), (2), or (3)",
    "Clauses (i) through (iv), and (vi),(ix)",
    "PARAGRAPHS (1) THROUGH (3) OF SUBSECTION (b)",
    "paragraph\u{a0}(2A)  or (2-b)",
    "clause (i) of subparagraph (A) of paragraph (2) of this subsection",
  )
  (before, after) = each(("", ""), ("“See—", ", and (as amended) more"), ("(", ")."))
  reference = only(before + words + after)
  expect reference.words() == words and reference.start == before.size
}

test "each path has its level and its labels" {
  reference = only("subparagraphs (A)(i) through (C), or (E) of subsection (b)(2)")
  expect reference.paths.map(path => "{path.level.name} {path.labels.join("|")} {path.ends_range}")
    == ["subparagraph (A)|(i) false", "subparagraph (C) true", "subparagraph (E) false"]
  expect reference.holders
    == [Path { lead: " of subsection ", level: :subsection, labels: ["(b)", "(2)"] }]
}

test "some words and dashes join paths as \"or\" and \"through\" do" {
  (link, ends_range) = each(
    (" nor ", false),
    (", NOR ", false),
    (" and/or ", false),
    (", And/Or ", false),
    (" to ", true),
    ("–", true),
    (" – ", true),
    ("-", true),
    (" - ", true),
    ("\u{2010}", true),
    ("\u{2011}", true),
  )
  expect only("paragraphs (1){link}(3)").paths[1..]
    == [Path { lead: link, level: :paragraph, labels: ["(3)"], ends_range }]
}

test "an em dash joins nothing, and nor does what only starts like a link" {
  between = each("—", " — ", "--", " -- ", "––", " into ", " north ", " and/", " and/order ", "/")
  expect only("paragraph (1){between}(3)").words() == "paragraph (1)"
}

test "words that lack a level's name or a path aren't references" {
  text = each(
    "the preceding paragraph",
    "section 5(b)",
    "each subsection(s)",
    "an item (optional)",
    "this paragraph (as amended)",
    "a nonparagraph (1)",
    "éitem (aa)",
    "paragraph (1",
    "paragraph ()",
  )
  expect find_all(text).is_empty()
}

test "a path that names its level again starts another reference" {
  expect words_in("paragraph (1), then (2), and paragraph (3) or subparagraph (A) offers")
    == ["paragraph (1)", "paragraph (3)", "subparagraph (A)"]
}

test "the last \"of\" settles how a reference ends" {
  start = each("paragraph (1)", "clause (i) of paragraph (1)")
  (rest, ending) = each(
    (" offers", Ending.plain),
    (" of section 5(b)", Ending.of_section),
    (" of Section 5 of this title", Ending.of_section),
    (" of the decision", Ending.of_other),
    (" of this Act", Ending.of_other),
    (" of such section", Ending.of_other),
    (" of sectional plans", Ending.of_other),
    (" of", Ending.of_other),
  )
  expect only(start + rest).ending == ending
}

test "a reference that ends with \"of this\" knows whether a path there would run on" {
  start = each("paragraph (1)", "clause (i) of paragraph (1)")
  (words, rest, sequel) = each(
    (" of this section", ".", Sequel.harmless),
    (" of this subsection", ", and then", Sequel.harmless),
    (" of this subsection", ", and (2)", Sequel.runs_on),
    (" of this subsection", " to (2)", Sequel.runs_on),
    (" of this section", " of the Act", Sequel.runs_on),
    (" of this section", "(a)", Sequel.runs_on),
  )
  reference = only(start + words + rest)
  level: Level? = if words == " of this section" { none } else { :subsection }
  expect reference.ending == :of_this(words, level) and reference.sequel == sequel
}

test "what follows an unclear \"of\" may be a reference of its own" {
  (rest, second) = each(
    ("subsections (a) and (b)", "subsections (a) and (b)"),
    ("this subsection (b)", "subsection (b)"),
  )
  text = "paragraph (1) of {rest}"
  expect words_in(text) == ["paragraph (1)", second] and find_all(text)[0].ending is :of_other
}

fn unclear_in(text: Str) -> List<Text> {
  find_all(text).filter(each => each.is_unclear()).map(each => each.words())
}

test "an aside may have any words and spaces" {
  aside = each("(fees)", " (“é”; or, ((x)))", "\u{a0}, as of Jan. 1 ,", " (A)")
  expect unclear_in("paragraph (1){aside}\u{a0}of section 5") == ["paragraph (1)"]
}

test "a reference in an aside is read by itself" {
  expect unclear_in("paragraph (1) (but not clause (i)) of section 5") == ["paragraph (1)"]
  expect unclear_in("paragraph (1) (but not clause (i) thereof)") == ["clause (i)"]
}

test "wordings that README.md doesn't call unclear leave a reference clear" {
  text = each(
    "section 5(b) (other than paragraph (2))",
    "paragraph (1) (relating to fees) thereof",
    "paragraph (1) (relating to fees), of section 5",
    "paragraph (1) (relating to fees) (as amended) of section 5",
    "paragraph (1) (relating to fees) or paragraph (2) of section 5",
    "paragraph (1), , of section 5",
    "paragraph (1) or such paragraph (2) of section 5",
    "paragraph (1), as applicable",
  )
  expect not find_all(text)[0].is_unclear()
}

test "an \"of\" may be shared by a series of any length" {
  expect unclear_in("paragraph (1), ".repeat(2000) + "or paragraph (2) of section 5").size == 2000
}

const some_words = [
  "paragraph ",
  "Subsections ",
  "section",
  "(1)",
  "(b)",
  "(",
  ")",
  " of ",
  " thereof",
  "this ",
  ", ",
  " and ",
  " through ",
  " and/",
  "or",
  "–",
  "-",
  "é",
  "\u{a0}",
]

test "in any text, each reference is where it's said to be" (picks: List<u8>, other: Text) {
  text = picks.map(pick => some_words[pick % some_words.size]).join("") + other
  var end = 0
  for reference in find_all(text) {
    expect reference.start >= end and text[reference.start..].starts_with(reference.words())
    end = reference.start + reference.words().size
  }
}
