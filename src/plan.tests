import ./helpers { draft_of }

// No strike meets an insertion on it.
fn plain_page() -> Page { Page(draft_of("(1) A")) }

// Returns the changes that put a list of paragraphs in the order of these keys.
fn reordering(keys: [u8]) -> List<Change> {
  order_by_key = List.filled_by(keys.size, at => at).sorted_by(at => keys[at])
  var changes = List<Change>()
  for to, from in order_by_key {
    changes.push(Change { from: paragraph(from), to: paragraph(to) })
  }

  changes
}

fn paragraph(at: Size) -> Designation {
  Designation { level: :paragraph, parent: none, number: at + 1 }
}

fn number(designation: Designation?) -> Int { designation?.number else panic("nothing is struck") }

// Follows the instructions on a plain list of numbers.
fn expect_reordered(keys: [u8]) {
  changes = reordering(keys)
  var numbers = changes.map(change => number(change.from))
  for instruction in compose(changes, plain_page()) {
    for edit held in numbers {
      named =
        instruction.ranges.first_where(range => 0 <= held - number(range.first.from) < range.count)
      if named is some(range) { held += number(range.first.to) - number(range.first.from) }
    }

    expect Set.of(numbers).size == numbers.size
  }

  expect numbers == changes.map(change => number(change.to))
}

type Keys = List<u8> where it.size <= 40

test "any reordering is carried out without a clash" (keys: Keys) { expect_reordered(keys) }

test "a shuffle of 250 paragraphs is carried out without a clash" {
  expect_reordered(List.filled_by(250, at => u8(at * 37 % 251)))
}

test "moving the first of many paragraphs to the end takes two ranges" {
  instructions = compose(reordering([9, 1, 2, 3, 4, 5]), plain_page())
  expect instructions.size == 1
  expect instructions[0].ranges.map(range => range.count).sorted() == [1, 5]
}
