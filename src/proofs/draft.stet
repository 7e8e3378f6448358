// Why a move leaves the rows nested and in order, and why an unmarked block keeps its numbers.
part of draft

spec fn is_beside(rows: [Row], side: Side, at: Int, position: Int) -> Bool {
  0 <= at < rows.size and match side {
    :before => position == at
    :after => at < position <= rows.size
      and (every i in at + 1..position { rows[i].level.is_below(rows[at].level) })
      and (position == rows.size or not rows[position].level.is_below(rows[at].level))
  }
}

// Where the row that's now at `at` was, before `from..end` was moved to `position`.
spec fn source(at: Int, from: Int, end: Int, position: Int) -> Int {
  size = end - from
  if position <= at < position + size { return from + at - position }
  among_rest = if at < position { at } else { at - size }
  if among_rest < from { among_rest } else { among_rest + size }
}

spec fn is_moved_to(
  before: [Row],
  after: [Row],
  from: Int,
  end: Int,
  position: Int,
  neighbor: Row,
) -> Bool {
  after.size == before.size
    and 0 <= from < end <= before.size
    and 0 <= position <= before.size - (end - from)
    and every at, row in after {
      row
        == if at == position {
          Row {
            ..before[from],
            parent: neighbor.parent,
            block: neighbor.block,
            is_struck: false,
            is_moved: true,
          }
        } else {
          before[source(at, from, end, position)]
        }
    }
}

// Where the row that was at `at` ends up.
spec fn destination(at: Int, from: Int, end: Int, position: Int) -> Int {
  source(at, position, position + end - from, from)
}

proof fn move_is_sound(
  draft: Draft,
  after: [Row],
  from: Int,
  end: Int,
  side: Side,
  at: Int,
  target: Int,
  position: Int,
) {
  spec before = draft.rows

  require is_beside(before, :after, from, end) and is_beside(before, side, at, target)
  require from != at and before[from].level == before[at].level
  require position == if target <= from { target } else { target - (end - from) }
  require is_moved_to(before, after, from, end, position, before[at])

  claim has_each_once(after, draft.outline.provisions.size, draft.next_id)
  claim is_nested(after)
  claim has_blocks_in_order(after)
  claim keeps_unmoved_in_order(after, draft.outline.provisions.size)
  claim is_next_to(after, position, side, before[at].id)
  claim keeps_others(before, after, before[from].id)

  prove target <= from or target >= end
  prove every i, row in before {
    there = destination(i, from, end, position)
    0 <= there < after.size and after[there].id == row.id and (i == from or after[there] == row)
  }

  neighbor = destination(at, from, end, position)
  prove after[neighbor] == before[at]
  prove if side is :before {
    neighbor == position + end - from
  } else {
    position - neighbor == target - at
  }

  prove every i in min(position, neighbor) + 1..max(position, neighbor) {
    after[i].level.is_below(before[at].level)
  }

  // Of the rows that move, all but the first take their whole list along.
  prove every i in from + 1..end {
    any j in from..i { before[i].parent == before[j].id }
  }
}

// Going back through an unmarked block leads to its first provision, which has nothing to push it.
proof fn keeps_designation(draft: Draft, numbering: Map<Id, Designation>, id: Id) {
  spec rows = draft.rows
  spec existing = draft.outline.provisions

  require id < existing.size
  require is_in_order(rows, numbering)
  require every at in 0..rows.size {
    is_numbered(rows, at, numbering) and follows_on(rows, at, numbering)
  }

  claim numbering.get(id) is none
    or numbering.get(id) == existing[id].designation
    or is_marked(draft, existing[id].designation.parent, existing[id].block)
    or is_reached(rows, numbering, existing[id].designation.parent, existing[id].block)

  decreases id

  Designation { parent, number, .. } = existing[id].designation
  block = existing[id].block
  if not numbering.has(id)
      or is_marked(draft, parent, block)
      or is_reached(rows, numbering, parent, block) {
    return
  }

  at = rows.find_where(row => row.id == id) else return
  prove stays(rows[at], existing.size) and rows[at].parent == parent and rows[at].block == block
  prove every i in 0..at {
    if rows[i].parent == parent and rows[i].block >= block {
      stays(rows[i], existing.size) and rows[i].id < id and existing[rows[i].id].block == block
    }
  }

  if number == block { return }
  previous = existing.find_where(
    each => each.designation.parent == parent and each.designation.number == number - 1
  ) else return
  prove previous < id and existing[previous].block == block
  keeps_designation(draft, numbering, previous)
  before = rows.find_where(row => row.id == previous) else return
  prove before < at
    and rows[before].parent == parent
    and rows[before].block == block
    and not rows[before].is_struck
  prove has_struck_ancestor(rows, before) == has_struck_ancestor(rows, at)
  prove numbering.get(previous) == existing[previous].designation
  prove every i in before + 1..at { rows[i].parent != parent }
}
