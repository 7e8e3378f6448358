// Why a move leaves the rows nested, and their blocks in order.
part of draft

spec fn is_beside(rows: [Row], side: Side, at: Int, position: Int) -> Bool {
  0 <= at < rows.size and match side {
    :before => position == at
    :after => at < position <= rows.size
      and (every i in at + 1..position { rows[i].level.is_below(rows[at].level) })
      and (position == rows.size or not rows[position].level.is_below(rows[at].level))
  }
}

// Where the row that's now at `at` was, before `from..end` was moved to `position`.
spec fn source(at: Int, from: Int, end: Int, position: Int) -> Int {
  size = end - from
  if position <= at < position + size { return from + at - position }
  among_rest = if at < position { at } else { at - size }
  if among_rest < from { among_rest } else { among_rest + size }
}

spec fn is_moved_to(
  before: [Row],
  after: [Row],
  from: Int,
  end: Int,
  position: Int,
  neighbor: Row,
) -> Bool {
  after.size == before.size
    and 0 <= from < end <= before.size
    and 0 <= position <= before.size - (end - from)
    and every at, row in after {
      row
        == if at == position {
          Row {
            ..before[from],
            parent: neighbor.parent,
            block: neighbor.block,
            is_struck: false,
            is_moved: true,
          }
        } else {
          before[source(at, from, end, position)]
        }
    }
}

// Where the row that was at `at` ends up.
spec fn destination(at: Int, from: Int, end: Int, position: Int) -> Int {
  source(at, position, position + end - from, from)
}

proof fn move_is_sound(
  draft: Draft,
  after: [Row],
  from: Int,
  end: Int,
  side: Side,
  at: Int,
  target: Int,
  position: Int,
) {
  spec before = draft.rows

  require is_beside(before, :after, from, end) and is_beside(before, side, at, target)
  require from != at and before[from].level == before[at].level
  require position == if target <= from { target } else { target - (end - from) }
  require is_moved_to(before, after, from, end, position, before[at])

  claim has_each_once(after, draft.outline.provisions.size, draft.next_id)
  claim is_nested(after)
  claim has_blocks_in_order(after)
  claim is_next_to(after, position, side, before[at].id)
  claim keeps_others(before, after, before[from].id)

  prove target <= from or target >= end
  prove every i, row in before {
    there = destination(i, from, end, position)
    0 <= there < after.size and after[there].id == row.id and (i == from or after[there] == row)
  }

  neighbor = destination(at, from, end, position)
  prove after[neighbor] == before[at]
  prove if side is :before {
    neighbor == position + end - from
  } else {
    position - neighbor == target - at
  }

  prove every i in min(position, neighbor) + 1..max(position, neighbor) {
    after[i].level.is_below(before[at].level)
  }

  // Of the rows that move, all but the first take their whole list along.
  prove every i in from + 1..end {
    any j in from..i { before[i].parent == before[j].id }
  }
}
