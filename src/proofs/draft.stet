// Why each mark leaves the rows nested.
part of draft

spec fn is_beside(rows: [Row], side: Side, at: Int, position: Int) -> Bool {
  0 <= at < rows.size and match side {
    :before => position == at
    :after => at < position <= rows.size
      and (every i in at + 1..position { rows[i].level.is_below(rows[at].level) })
      and (position == rows.size or not rows[position].level.is_below(rows[at].level))
  }
}

// Where the row that's now at `at` was, before `from..end` was moved to `position`.
spec fn source(at: Int, from: Int, end: Int, position: Int) -> Int {
  size = end - from
  if position <= at < position + size { return from + at - position }
  among_rest = if at < position { at } else { at - size }
  if among_rest < from { among_rest } else { among_rest + size }
}

spec fn is_moved_to(
  before: [Row],
  after: [Row],
  from: Int,
  end: Int,
  position: Int,
  parent: Id?,
) -> Bool {
  after.size == before.size
    and 0 <= from < end <= before.size
    and 0 <= position <= before.size - (end - from)
    and every at, row in after {
      row
        == if at == position {
          Row { ..before[from], parent, is_struck: false, is_moved: true }
        } else {
          before[source(at, from, end, position)]
        }
    }
}

proof fn stays_nested_with(
  rows: [Row],
  provisions: [Provision],
  side: Side,
  at: Int,
  position: Int,
  row: Row,
) {
  require is_nested(rows) and is_beside(rows, side, at, position)
  require every each in rows { is_true_to(each, provisions) }
  require row.id >= provisions.size
    and row.level == rows[at].level
    and row.parent == rows[at].parent
  claim is_nested(rows[..position] + [row] + rows[position..])
}

proof fn keeps_each_moved(
  before: [Row],
  after: [Row],
  existing: Int,
  next_id: Int,
  from: Int,
  end: Int,
  position: Int,
  parent: Id?,
) {
  require has_each_once(before, existing, next_id)
    and is_moved_to(before, after, from, end, position, parent)
  claim has_each_once(after, existing, next_id)

  prove every i, row in before {
    any other in after { other.id == row.id }
  } by {
    prove after[source(i, position, position + end - from, from)].id == row.id
  }
}

proof fn stays_nested_moved(
  before: [Row],
  after: [Row],
  provisions: [Provision],
  from: Int,
  end: Int,
  side: Side,
  at: Int,
  target: Int,
  position: Int,
) {
  require is_nested(before)
    and is_beside(before, :after, from, end)
    and is_beside(before, side, at, target)
  require every each in before { is_true_to(each, provisions) }
  require from != at and before[from].level == before[at].level
  require position == if target <= from { target } else { target - (end - from) }
  require is_moved_to(before, after, from, end, position, before[at].parent)
  claim is_nested(after)
}
