// The section as the drafter wants it to be: the outline with provisions inserted, struck and
// moved.
part numbering, proofs/draft

import ./levels { Designation, Id, Level, Number }
import ./outline { Outline, Provision }
import ./plan
import ./ranges { Change }

pub data Row {
  id: Id,
  heading: Text,
  level: Level,
  parent: Id?,
  // The block of its list that it's in, by the first number that the block had in the outline.
  block: Number,
  is_struck: Bool = false,
  is_moved: Bool = false,
}

// The rows are in the amended section's reading order, and include those that are struck.
pub type Draft { pub readonly outline: Frozen<Outline>, pub readonly rows: List<Row>, next_id: Id }
  // Each provision has one row, so none is ever lost or doubled.
  claim has_each_once(@rows, @outline.provisions.size, @next_id)
  // It keeps its heading and its level, and its parent and its block too unless it's moved.
  claim every row in @rows { is_true_to(row, @outline.provisions) }
  claim is_nested(@rows)
  claim has_blocks_in_order(@rows)
  claim keeps_unmoved_in_order(@rows, @outline.provisions.size)

pub spec fn has_each_once(rows: [Row], existing: Int, next_id: Int) -> Bool {
  existing <= next_id
    and every id in 0..existing {
      any row in rows { row.id == id }
    }
    and every j, row in rows {
      row.id < next_id and every i in 0..j { rows[i].id != row.id }
    }
}

pub spec fn is_true_to(row: Row, provisions: [Provision]) -> Bool {
  (if row.parent is some(id) {
    id < provisions.size and row.level.is_below(provisions[id].designation.level)
  })
    and outline.has_number(provisions, row.parent, row.block)
    and if provisions.get(row.id) is some(was) {
      row.heading == was.heading
        and row.level == was.designation.level
        and (row.is_moved or (row.parent == was.designation.parent and row.block == was.block))
    }
}

// Whether each row comes after its parent, with nothing of a higher level than its own in between,
// and the rows of one list have one level.
pub spec fn is_nested(rows: [Row]) -> Bool {
  every at, row in rows {
    every i, other in rows {
      (if row.parent == other.parent { row.level == other.level })
        and (if row.parent is none and i < at { not row.level.is_below(other.level) })
        and if row.parent == other.id {
          i < at and every between in i + 1..at { not row.level.is_below(rows[between].level) }
        }
    }
  }
}

pub spec fn has_blocks_in_order(rows: [Row]) -> Bool {
  every j, later in rows {
    every i in 0..j {
      rows[i].parent != later.parent or rows[i].block <= later.block
    }
  }
}

// Whether this is a provision of the outline that hasn't been moved.
pub spec fn stays(row: Row, existing: Int) -> Bool { row.id < existing and not row.is_moved }

pub spec fn keeps_unmoved_in_order(rows: [Row], existing: Int) -> Bool {
  every j, later in rows {
    every i in 0..j {
      if rows[i].parent == later.parent and stays(rows[i], existing) and stays(later, existing) {
        rows[i].id < later.id
      }
    }
  }
}

pub type Side = before | after

// `in_struck` is for a place that's inside a struck provision.
pub type Refusal = in_struck | same_provision | other_level

pub fn Draft.new(take existing: Outline) -> Draft {
  claim result.outline.provisions == (old existing).provisions
  claim result.rows.size == result.outline.provisions.size
  claim every at, row in result.rows { row.id == at and not row.is_struck and not row.is_moved }

  var rows = List<Row>()
  for id, provision in existing.provisions {
    invariant rows.size == id

    Designation { level, parent, .. } = provision.designation
    rows.push(Row { id, heading: provision.heading, level, parent, block: provision.block })
  }

  Draft { outline: Frozen.of(existing), next_id: rows.size, rows }
}

// Returns the provision as the law stands, or none if it's inserted.
pub fn Draft.existing(self, id: Id) -> read Provision? { @outline.provisions.get(id) }

// Adds a provision to the block of row `at`, and returns its row.
pub fn Draft.insert(edit self, take heading: Text, side: Side, at: Size) -> Size {
  claim fails == has_struck_ancestor(old @rows, at)
  claim identical(@outline, old @outline) and if fails { identical(self, old self) }
  claim if succeeds {
    @rows[result].heading == old heading
      and @rows[result].id >= @outline.provisions.size
      and not @rows[result].is_struck
      and @rows[result].block == (old @rows)[at].block
      and is_next_to(@rows, result, side, (old @rows)[at].id)
      and @rows.without(result) == old @rows
  }

  if @is_in_struck(at) { fail Refusal.in_struck }
  Row { level, parent, block, .. } = @rows[at]
  row = Row { id: @next_id, heading, level, parent, block }
  position = @beside(side, at)
  @rows.insert(position, row)
  @next_id += 1
  position
}

// Strikes a provision along with all that's in it, or restores one that was struck. One that was
// inserted is simply removed.
pub fn Draft.toggle_struck(edit self, at: Size) {
  spec row = (old @rows)[at]
  spec is_inserted = row.id >= (old @outline).provisions.size
  claim fails == (not is_inserted and has_struck_ancestor(old @rows, at))
  claim identical(@outline, old @outline) and if fails { identical(self, old self) }
  claim if succeeds {
    @rows
      == if is_inserted {
        (old @rows).without(at)
      } else {
        (old @rows).with_item_at(at, Row { ..row, is_struck: not row.is_struck })
      }
  }

  if @existing(@rows[at].id) is none {
    _ = @rows.remove(at)
  } else if @is_in_struck(at) {
    fail Refusal.in_struck
  } else {
    @rows[at].is_struck = not @rows[at].is_struck
  }
}

// Moves row `from`, along with all that's in it, next to row `at` and into its block. Returns its
// new row.
pub fn Draft.move(edit self, from: Size, side: Side, at: Size) -> Size {
  spec moved = (old @rows)[from]
  spec neighbor = (old @rows)[at]
  claim fails == (from == at or moved.level != neighbor.level or has_struck_ancestor(old @rows, at))
  claim identical(@outline, old @outline) and if fails { identical(self, old self) }
  claim if succeeds {
    @rows[result] == Row {
      ..moved,
      parent: neighbor.parent,
      block: neighbor.block,
      is_struck: false,
      is_moved: true,
    } and is_next_to(@rows, result, side, neighbor.id)
  }

  // Every other row is as it was, and has the same order in its list.
  claim if succeeds {
    @rows.size == (old @rows).size and keeps_others(old @rows, @rows, moved.id)
  }

  if @refusal_to_move(from, at) is some(refusal) { fail refusal }
  Row { parent, block, .. } = @rows[at]
  end = @beside(:after, from)
  target = @beside(side, at)
  var moving = copy @rows[from..end]
  moving[0] = Row { ..moving[0], parent, block, is_struck: false, is_moved: true }
  @rows.remove_range(from, end)

  position = if target <= from { target } else { target - moving.size }
  rest = @rows.split_off(position)
  @rows.append(moving + rest)
  proof move_is_sound(old self, @rows, from, end, side, at, target, position)
  position
}

// Whether the row at `at` is in the same list as `neighbor`, and is the first on that side of it.
pub spec fn is_next_to(rows: [Row], at: Int, side: Side, neighbor: Id) -> Bool {
  0 <= at < rows.size and any other, row in rows {
    row.id == neighbor
      and row.parent == rows[at].parent
      and (if side is :before { at < other } else { other < at })
      and every between in min(at, other) + 1..max(at, other) { rows[between].parent != row.parent }
  }
}

pub spec fn keeps_others(before: [Row], after: [Row], moved: Id) -> Bool {
  (every row in before { row.id == moved or after.has(row) }) and every j, second in before {
    every i, first in before {
      if i < j and first.parent == second.parent and first.id != moved and second.id != moved {
        comes_before(after, first, second)
      }
    }
  }
}

pub spec fn comes_before(rows: [Row], first: Row, second: Row) -> Bool {
  any j in 0..rows.size {
    rows[j] == second and any i in 0..j { rows[i] == first }
  }
}

pub fn Draft.refusal_to_move(self, from: Size, at: Size) -> Refusal? {
  if from == at { return :same_provision }
  if @rows[from].level != @rows[at].level { return :other_level }
  if @is_in_struck(at) { :in_struck } else { none }
}

pub fn Draft.is_in_struck(self, at: Size) -> Bool {
  claim result == has_struck_ancestor(@rows, at)

  id = @rows[at].parent else return false
  parent = @rows[..at].find_last_where(row => row.id == id) else panic("a parent comes first")
  @rows[parent].is_struck or @is_in_struck(parent)
}

pub spec fn has_struck_ancestor(rows: [Row], at: Int) -> Bool {
  decreases at

  at < rows.size and any i in 0..at {
    rows[at].parent == rows[i].id and (rows[i].is_struck or has_struck_ancestor(rows, i))
  }
}

// Returns the position just before row `at`, or just after all that's in it.
fn Draft.beside(self, side: Side, at: Size) -> Size {
  require at < @rows.size
  claim is_beside(@rows, side, at, result)

  if side is :before { return at }
  var end = at + 1
  while end < @rows.size and @rows[end].level.is_below(@rows[at].level) { end += 1 }
  end
}
