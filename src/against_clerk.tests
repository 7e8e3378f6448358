// Checks the whole program, from an outline's text to the printed instructions. The clerk carries
// those out, and has to end with the section that the drafter intended.
import random
import ./clerk { Law }
import ./draft { Draft }
import ./drafter { Mark }
import ./helpers { draft_of, make }
import ./review { Review }
import ./sections

// Makes a mark on the draft and on the intended law, which have to agree on whether it's allowed.
fn mark_both(edit amended: Draft, edit intended: Law, mark: Mark) {
  if drafter.make(edit intended, mark) {
    make(edit amended, mark)
  } else {
    expect make(edit amended, mark) fails _
  }
}

// The review has the same paths and headings as the law has, before and after, and lists all that
// differ.
fn expect_shown(shown: Review, before: [(Text, Text)], after: [(Text, Text)]) {
  olds = shown.lines.filter_map(line => line.old_path.map(path => (path, line.heading)))
  expect olds.sorted() == before.sorted()
  expect shown.lines.filter_map(line => line.new_path.map(path => (path, line.heading))) == after
  for at, line in shown.lines {
    expect line.old_path == line.new_path or shown.affected.has(at)
  }
}

// Has the clerk carry out the draft's instructions on the law.
fn expect_carried_out(law: Law, amended: Draft, take intended: Law) {
  shown = Review(amended)
  var enacted = copy law
  enacted.carry_out(shown.instructions)
  expect_shown(shown, law.listing(), enacted.listing())
  drafter.expect_no_needless_change(law, intended, enacted)
  drafter.expect_replaced(law, intended, enacted)
  drafter.renumber(edit intended, law)
  expect enacted.listing() == intended.listing()
}

fn expect_amended(law: Law, marks: Int, edit rng: random.Rng) {
  var intended = copy law, amended = draft_of(sections.outline_text(law))
  for _ in 0..marks {
    mark = drafter.random_mark(intended, edit rng)
    mark_both(edit amended, edit intended, mark)
  }

  expect_carried_out(law, amended, intended)
}

// Tries every series of up to `marks` more marks.
fn expect_all_amended(law: Law, amended: Draft, intended: Law, marks: Int) {
  expect_carried_out(law, amended, intended)
  if marks == 0 { return }
  for mark in drafter.all_marks(intended) {
    var next_draft = copy amended, next_law = copy intended
    mark_both(edit next_draft, edit next_law, mark)
    expect_all_amended(law, next_draft, next_law, marks - 1)
  }
}

type MarkCount = Int where 1 <= it <= 16

test "the clerk ends with the intended section after random marks" (
  seed: u64,
  marks: MarkCount,
  has_gaps: Bool,
) {
  var rng = random.new(seed)
  expect_amended(sections.sample_law(if has_gaps { 2 } else { 1 }), marks, edit rng)
}

test "the clerk ends with the intended section, whatever its levels and its shape" (
  seed: u64,
  marks: MarkCount,
  has_gaps: Bool,
) {
  var rng = random.new(seed)
  expect_amended(sections.random_law(has_gaps, edit rng), marks, edit rng)
}

test "the clerk ends with the intended section when it has every level from some level down" {
  top = each(0..7)
  var rng = random.new(u64(top))
  for _ in 0..5 { expect_amended(sections.ladder(top), 12, edit rng) }
}

test "the clerk ends with the intended section when a list runs past (z), or past (zz)" {
  level = each(clerk.level_names)
  size = each(26, 27, 53)
  var rng = random.new(u64(size))
  expect_amended(sections.flat_law(level, List.filled_by(size, at => at + 1)), 8, edit rng)
}

test "the clerk ends with the intended section after any two marks on a small one" {
  law = each(
    sections.ladder(5),
    sections.flat_law("subsection", [3, 4, 5]),
    sections.flat_law("paragraph", [1, 2, 7, 8, 10]),
  )
  expect_all_amended(law, draft_of(sections.outline_text(law)), law, 2)
}

test "the clerk ends with the intended section when other marks get in replacements' way" (
  seed: u64,
  marks: MarkCount,
) {
  var rng = random.new(seed)
  for law in [
    sections.sample_law(1),
    sections.flat_law("paragraph", [1, 2, 3, 4, 5, 6]),
    sections.flat_law("paragraph", [2, 3, 5, 6, 7, 11]),
    sections.random_law(true, edit rng),
  ] {
    var intended = copy law, amended = draft_of(sections.outline_text(law))
    for _ in 0..marks {
      mark_both(edit amended, edit intended, drafter.replacing_mark(intended, edit rng))
      expect_carried_out(law, amended, intended)
    }
  }
}

test "the clerk ends with the intended section after a replacement and any two more marks" {
  law = sections.flat_law("paragraph", each([1, 2, 3], [1, 3, 4]))
  heading = each("H1", "H2", "H3")
  var intended = copy law, amended = draft_of(sections.outline_text(law))
  for mark in [Mark.strike(heading), :insert("New", true, heading)] {
    mark_both(edit amended, edit intended, mark)
  }

  expect_all_amended(law, amended, intended, 2)
}
