import ./helpers { draft_of, row }

// Returns the new label and the heading of each provision that's left.
fn Draft.amended(self) -> Text {
  numbering = @numbering()
  @rows.filter_map(each => numbering.get(each.id).map(to => to.label() + each.heading)).join(" ")
}

const nested = "(a) A\n  (1) One\n  (2) Two\n    (i) Deep\n(b) B\n  (1) Three\n(c) C"

test "with no marks nothing changes, even where there are gaps" {
  expect draft_of(each(nested, "(2) A\n(5) B")).changes().all(change => change.from == change.to)
}

test "an insertion goes after all that's in its neighbor" {
  var draft = draft_of(nested)
  expect draft.insert("New", :after, row(draft, "A")) == 4
  expect draft.insert("First", :before, row(draft, "One")) == 1
  expect draft.amended() == "(a)A (1)First (2)One (3)Two (i)Deep (b)New (c)B (1)Three (d)C"
}

test "a strike takes what's inside, and can be taken back" {
  var draft = draft_of(nested)
  draft.toggle_struck(row(draft, "A"))
  expect draft.amended() == "(a)B (1)Three (b)C"
  expect draft.changes().count(change => change.to is none) == 1
  draft.toggle_struck(row(draft, "A"))
  expect draft.amended() == draft_of(nested).amended()
}

test "striking an inserted provision removes it" {
  var draft = draft_of(nested)
  draft.toggle_struck(draft.insert("New", :before, 0))
  expect draft.rows == draft_of(nested).rows
}

test "a move takes what's inside, even to another parent" {
  var draft = draft_of(nested)
  expect draft.move(row(draft, "Two"), :before, row(draft, "Three")) == 3
  expect draft.amended() == "(a)A (1)One (b)B (1)Two (i)Deep (2)Three (c)C"
  _ = draft.move(row(draft, "B"), :before, row(draft, "A"))
  expect draft.amended() == "(a)B (1)Two (i)Deep (2)Three (b)A (1)One (c)C"
}

test "a provision can be moved out of one that's struck" {
  var draft = draft_of(nested)
  draft.toggle_struck(row(draft, "A"))
  _ = draft.move(row(draft, "One"), :after, row(draft, "Three"))
  expect draft.amended() == "(a)B (1)Three (2)One (b)C"
}

test "a provision whose new parent is struck is itself struck, where it was" {
  var draft = draft_of(nested)
  _ = draft.move(row(draft, "One"), :after, row(draft, "Three"))
  draft.toggle_struck(row(draft, "B"))
  struck = draft.changes().filter(change => change.to is none)
  expect struck.map(change => draft.outline.path(change.place())).join(" ") == "(a)(1) (b)"
}

test "a mark that makes no sense is refused, and changes nothing" {
  var draft = draft_of(nested)
  draft.toggle_struck(row(draft, "A"))
  before = draft.rows
  expect draft.insert("New", :after, row(draft, "Deep")) fails :in_struck
  expect draft.toggle_struck(row(draft, "One")) fails :in_struck
  expect draft.move(row(draft, "Three"), :after, row(draft, "One")) fails :in_struck
  expect draft.move(row(draft, "Three"), :after, row(draft, "C")) fails :other_level
  expect draft.move(row(draft, "C"), :after, row(draft, "C")) fails :same_provision
  expect draft.rows == before
}

test "a mark renumbers only its own block" {
  var draft = draft_of("(1) A\n(2) B\n(4) C\n(5) D")
  _ = draft.insert("Last", :after, row(draft, "D"))
  expect draft.amended() == "(1)A (2)B (4)C (5)D (6)Last"
  draft.toggle_struck(row(draft, "A"))
  expect draft.amended() == "(1)B (4)C (5)D (6)Last"
}

test "a gap stays when the provision after it is struck or replaced" {
  var draft = draft_of("(1) A\n(2) B\n(7) C\n(8) D")
  draft.toggle_struck(row(draft, "C"))
  expect draft.amended() == "(1)A (2)B (7)D"
  _ = draft.insert("New", :after, row(draft, "C"))
  expect draft.amended() == "(1)A (2)B (7)New (8)D"
}

test "a gap stays when the provision after it is moved" {
  var draft = draft_of("(a) A\n  (3) One\n  (4) Two\n  (5) Three\n(b) B\n  (1) Four")
  _ = draft.move(row(draft, "One"), :after, row(draft, "Two"))
  expect draft.amended() == "(a)A (3)Two (4)One (5)Three (b)B (1)Four"
  _ = draft.move(row(draft, "One"), :after, row(draft, "Four"))
  expect draft.amended() == "(a)A (3)Two (4)Three (b)B (1)Four (2)One"
}

test "a provision joins the block that its neighbor is then in, even one that's struck or new" {
  var draft = draft_of("(1) A\n(2) B\n(7) C\n(8) D")
  _ = draft.move(row(draft, "D"), :before, row(draft, "C"))
  expect draft.amended() == "(1)A (2)B (7)D (8)C"
  _ = draft.move(row(draft, "D"), :after, row(draft, "B"))
  draft.toggle_struck(row(draft, "D"))
  _ = draft.insert("New", :after, row(draft, "D"))
  expect draft.amended() == "(1)A (2)B (3)New (7)C"
  _ = draft.move(row(draft, "C"), :after, row(draft, "New"))
  expect draft.amended() == "(1)A (2)B (3)New (4)C"
}

test "a block that's pushed along pushes the next, unless nothing is left in it" {
  var draft = draft_of("(1) A\n(3) B\n(5) C")
  for heading in ["Z", "Y", "X"] { _ = draft.insert(heading, :after, 0) }
  expect draft.amended() == "(1)A (2)X (3)Y (4)Z (5)B (6)C"
  draft.toggle_struck(row(draft, "B"))
  expect draft.amended() == "(1)A (2)X (3)Y (4)Z (5)C"
}

test "a list whose first block is emptied starts at its second" {
  var draft = draft_of("(1) A\n(7) B")
  draft.toggle_struck(row(draft, "A"))
  expect draft.amended() == "(7)B"
}
