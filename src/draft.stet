// The section as the drafter wants it to be: the outline with provisions inserted, struck and
// moved.
part proofs/draft

import ./levels { Designation, Id, Level, Number }
import ./outline { Outline, Provision }
import ./plan
import ./ranges { Change }

pub data Row {
  id: Id,
  heading: Text,
  level: Level,
  parent: Id?,
  is_struck: Bool = false,
  is_moved: Bool = false,
}

// The rows are in the amended section's reading order, and include those that are struck.
pub type Draft { pub readonly outline: Frozen<Outline>, pub readonly rows: List<Row>, next_id: Id }
  // Each provision has one row, so none is ever lost or doubled.
  claim has_each_once(@rows, @outline.provisions.size, @next_id)
  // It keeps its heading and its level, and its parent too unless it's moved.
  claim every row in @rows { is_true_to(row, @outline.provisions) }
  claim is_nested(@rows)

pub spec fn has_each_once(rows: [Row], existing: Int, next_id: Int) -> Bool {
  existing <= next_id
    and every id in 0..existing {
      any row in rows { row.id == id }
    }
    and every j, row in rows {
      row.id < next_id and every i in 0..j { rows[i].id != row.id }
    }
}

pub spec fn is_true_to(row: Row, provisions: [Provision]) -> Bool {
  (if row.parent is some(id) {
    id < provisions.size and row.level.is_below(provisions[id].designation.level)
  })
    and if provisions.get(row.id) is some(was) {
      row.heading == was.heading
        and row.level == was.designation.level
        and (row.is_moved or row.parent == was.designation.parent)
    }
}

// Whether each row comes after its parent, with nothing of a higher level than its own in between,
// and the rows of one list have one level.
pub spec fn is_nested(rows: [Row]) -> Bool {
  every at, row in rows {
    every i, other in rows {
      (if row.parent == other.parent { row.level == other.level })
        and (if row.parent is none and i < at { not row.level.is_below(other.level) })
        and if row.parent == other.id {
          i < at and every between in i + 1..at { not row.level.is_below(rows[between].level) }
        }
    }
  }
}

pub type Side = before | after

// `in_struck` is for a place that's inside a struck provision.
pub type Refusal = in_struck | same_provision | other_level

pub fn Draft.new(take existing: Outline) -> Draft {
  claim result.outline.provisions == (old existing).provisions
  claim result.rows.size == result.outline.provisions.size
  claim every at, row in result.rows { row.id == at and not row.is_struck and not row.is_moved }

  var rows = List<Row>()
  for id, provision in existing.provisions {
    invariant rows.size == id
    invariant every at, row in rows {
      row.id == at
        and not row.is_struck
        and not row.is_moved
        and is_true_to(row, existing.provisions)
    }

    Designation { level, parent, .. } = provision.designation
    rows.push(Row { id, heading: provision.heading, level, parent })
  }

  Draft { outline: Frozen.of(existing), next_id: rows.size, rows }
}

// Returns the provision as the law stands, or none if it's inserted.
pub fn Draft.existing(self, id: Id) -> read Provision? { @outline.provisions.get(id) }

// Adds a provision at the level of row `at`, and returns its row.
pub fn Draft.insert(edit self, take heading: Text, side: Side, at: Size) -> Size {
  claim fails == has_struck_ancestor(old @rows, at)
  claim identical(@outline, old @outline) and if fails { identical(self, old self) }
  claim if succeeds {
    @rows[result].heading == old heading
      and @rows[result].id >= @outline.provisions.size
      and not @rows[result].is_struck
      and is_next_to(@rows, result, side, (old @rows)[at].id)
      and @rows.without(result) == old @rows
  }

  if @is_in_struck(at) { fail Refusal.in_struck }
  row = Row { id: @next_id, heading, level: @rows[at].level, parent: @rows[at].parent }
  position = @beside(side, at)
  proof stays_nested_with(@rows, @outline.provisions, side, at, position, row)
  @rows.insert(position, row)
  @next_id += 1
  position
}

// Strikes a provision along with all that's in it, or restores one that was struck. One that was
// inserted is simply removed.
pub fn Draft.toggle_struck(edit self, at: Size) {
  spec row = (old @rows)[at]
  spec is_inserted = row.id >= (old @outline).provisions.size
  claim fails == (not is_inserted and has_struck_ancestor(old @rows, at))
  claim identical(@outline, old @outline) and if fails { identical(self, old self) }
  claim if succeeds {
    @rows
      == if is_inserted {
        (old @rows).without(at)
      } else {
        (old @rows).with_item_at(at, Row { ..row, is_struck: not row.is_struck })
      }
  }

  if @existing(@rows[at].id) is none {
    _ = @rows.remove(at)
  } else if @is_in_struck(at) {
    fail Refusal.in_struck
  } else {
    @rows[at].is_struck = not @rows[at].is_struck
  }
}

// Moves row `from`, along with all that's in it, next to row `at`. Returns its new row.
pub fn Draft.move(edit self, from: Size, side: Side, at: Size) -> Size {
  spec moved = (old @rows)[from]
  spec neighbor = (old @rows)[at]
  claim fails == (from == at or moved.level != neighbor.level or has_struck_ancestor(old @rows, at))
  claim identical(@outline, old @outline) and if fails { identical(self, old self) }
  claim if succeeds {
    @rows[result] == Row { ..moved, parent: neighbor.parent, is_struck: false, is_moved: true }
      and is_next_to(@rows, result, side, neighbor.id)
  }

  // Every other row is as it was, and has the same order in its list.
  claim if succeeds {
    @rows.size == (old @rows).size and keeps_others(old @rows, @rows, moved.id)
  }

  if @refusal_to_move(from, at) is some(refusal) { fail refusal }
  parent = @rows[at].parent
  end = @beside(:after, from)
  target = @beside(side, at)
  var block = copy @rows[from..end]
  block[0] = Row { ..block[0], parent, is_struck: false, is_moved: true }
  @rows.remove_range(from, end)

  position = if target <= from { target } else { target - block.size }
  rest = @rows.split_off(position)
  @rows.append(block + rest)
  proof move_is_sound(old self, @rows, from, end, side, at, target, position)
  position
}

// Whether the row at `at` is in the same list as `neighbor`, and is the first on that side of it.
pub spec fn is_next_to(rows: [Row], at: Int, side: Side, neighbor: Id) -> Bool {
  0 <= at < rows.size and any other, row in rows {
    row.id == neighbor
      and row.parent == rows[at].parent
      and (if side is :before { at < other } else { other < at })
      and every between in min(at, other) + 1..max(at, other) { rows[between].parent != row.parent }
  }
}

pub spec fn keeps_others(before: [Row], after: [Row], moved: Id) -> Bool {
  (every row in before { row.id == moved or after.has(row) }) and every j, second in before {
    every i, first in before {
      if i < j and first.parent == second.parent and first.id != moved and second.id != moved {
        comes_before(after, first, second)
      }
    }
  }
}

pub spec fn comes_before(rows: [Row], first: Row, second: Row) -> Bool {
  any j in 0..rows.size {
    rows[j] == second and any i in 0..j { rows[i] == first }
  }
}

pub fn Draft.refusal_to_move(self, from: Size, at: Size) -> Refusal? {
  if from == at { return :same_provision }
  if @rows[from].level != @rows[at].level { return :other_level }
  if @is_in_struck(at) { :in_struck } else { none }
}

pub fn Draft.is_in_struck(self, at: Size) -> Bool {
  claim result == has_struck_ancestor(@rows, at)

  id = @rows[at].parent else return false
  parent = @rows[..at].find_last_where(row => row.id == id) else panic("a parent comes first")
  @rows[parent].is_struck or @is_in_struck(parent)
}

pub spec fn has_struck_ancestor(rows: [Row], at: Int) -> Bool {
  decreases at

  at < rows.size and any i in 0..at {
    rows[at].parent == rows[i].id and (rows[i].is_struck or has_struck_ancestor(rows, i))
  }
}

// Returns the position just before row `at`, or just after all that's in it.
fn Draft.beside(self, side: Side, at: Size) -> Size {
  require at < @rows.size
  claim is_beside(@rows, side, at, result)

  if side is :before { return at }
  var end = at + 1
  while end < @rows.size and @rows[end].level.is_below(@rows[at].level) {
    invariant at < end <= @rows.size
    invariant every i in at + 1..end { @rows[i].level.is_below(@rows[at].level) }

    end += 1
  }

  end
}

// How far the numbering of one list has come.
type Tally {
  last: Size = 0,
  next: Number = 1,
  // The old number of the latest row that was already in this list, even if it's struck.
  passed: Size = 0,
}

// Returns the new designation of each provision that's left. Each list is numbered in order, but a
// gap that it had is kept as long as the number before that gap stays the same.
pub fn Draft.numbering(self) -> Map<Id, Designation> {
  claim has_no_clash(result)

  // Every provision that survives is numbered, in the list that it was put in, and no other is.
  claim every at in 0..@rows.size { is_numbered(@rows, at, result) }
  claim every id, _ in result {
    any row in @rows { row.id == id }
  }

  claim is_in_order(@rows, result)
  claim every id, given in result {
    every last: Size {
      if comes_next(result, given.parent, last, given.number) {
        follows_on(@outline.provisions, result, id, given, last)
      }
    }
  }

  var numbering = Map<Id, Designation>(), tallies = Map<Id?, Tally>()
  for at, row in @rows {
    invariant has_no_clash(numbering)
    invariant every done in 0..at { is_numbered(@rows, done, numbering) }
    invariant every id, _ in numbering {
      any done in 0..at { @rows[done].id == id }
    }

    invariant is_in_order(@rows, numbering)
    invariant every id, given in numbering {
      every last: Size {
        if comes_next(numbering, given.parent, last, given.number) {
          follows_on(@outline.provisions, numbering, id, given, last)
        }
      }
    }

    invariant every parent, tally in tallies {
      is_true_tally(@outline.provisions, numbering, parent, tally)
    }

    invariant every _, tally in tallies { tally.last < tally.next }
    invariant every _, given in numbering {
      tallies.get(given.parent) is some(tally) and given.number <= tally.last
    }

    prove not numbering.has(row.id)
    prove survives(row.parent, numbering) == not has_struck_ancestor(@rows, at)
    if not survives(row.parent, numbering) { continue }
    var tally = tallies.get(row.parent) else Tally {}
    if @existing(row.id) is some(was) and was.designation.parent == row.parent {
      // A gap lies before the provision that followed it, and wherever the list now steps over it.
      if was.follows == tally.last or tally.passed <= tally.last < was.designation.number {
        tally.next = @outline.number_after(row.parent, tally.last)
      }

      tally.passed = was.designation.number
    }

    prove is_true_tally(@outline.provisions, numbering, row.parent, tally)
    if not row.is_struck {
      spec given = Designation { level: row.level, parent: row.parent, number: tally.next }
      prove follows_on(@outline.provisions, numbering, row.id, given, tally.last)
      numbering[row.id] = Designation { level: row.level, parent: row.parent, number: tally.next }
      tally.last = tally.next
      tally.next += 1
    }

    tallies[row.parent] = tally
  }

  numbering
}

pub spec fn has_no_clash(numbering: Map<Id, Designation>) -> Bool {
  every a, first in numbering {
    every b, second in numbering { a == b or first != second }
  }
}

pub spec fn is_numbered(rows: [Row], at: Int, numbering: Map<Id, Designation>) -> Bool {
  row = rows.get(at) else return false
  is_gone = row.is_struck or has_struck_ancestor(rows, at)
  given = numbering.get(row.id) else return is_gone
  not is_gone and given.level == row.level and given.parent == row.parent
}

// Whether the numbers in each list go up in the order of its rows.
pub spec fn is_in_order(rows: [Row], numbering: Map<Id, Designation>) -> Bool {
  every j in 0..rows.size {
    every i in 0..j {
      if numbering.get(rows[i].id) is some(first) and numbering.get(rows[j].id) is some(second) {
        first.parent != second.parent or first.number < second.number
      }
    }
  }
}

pub spec fn gives_out(numbering: Map<Id, Designation>, parent: Id?, number: Int) -> Bool {
  any _, given in numbering { given.parent == parent and given.number == number }
}

// Whether `last` is the number before `number` in its new list, or is 0 if there's none.
pub spec fn comes_next(
  numbering: Map<Id, Designation>,
  parent: Id?,
  last: Int,
  number: Int,
) -> Bool {
  last < number
    and (last == 0 or gives_out(numbering, parent, last))
    and every _, given in numbering { given.parent != parent or not (last < given.number < number) }
}

// The number that a provision has in this list as the law stands, or 0 if it isn't there.
pub spec fn old_number(provisions: [Provision], id: Id, parent: Id?) -> Int {
  was = provisions.get(id) else return 0
  if was.designation.parent == parent { was.designation.number } else { 0 }
}

// Whether `last` still belongs to the provision that had it, or is the start of the list.
pub spec fn is_kept(
  provisions: [Provision],
  numbering: Map<Id, Designation>,
  parent: Id?,
  last: Int,
) -> Bool {
  last == 0 or any id, given in numbering {
    given.parent == parent and given.number == last and old_number(provisions, id, parent) == last
  }
}

// Whether a provision can have this designation, when the number before it is `last`.
pub spec fn follows_on(
  provisions: [Provision],
  numbering: Map<Id, Designation>,
  id: Id,
  given: Designation,
  last: Int,
) -> Bool {
  was = old_number(provisions, id, given.parent)
  fits_old_list = outline.are_adjacent(provisions, given.parent, last, given.number)

  // It skips no numbers, unless the old list skipped just those.
  (given.number == last + 1 or fits_old_list)
    // It isn't redesignated if the number before it is the same as it was.
    and (if outline.are_adjacent(provisions, given.parent, last, was) { given.number == was })
    // If it moves up behind a provision that keeps its number, it doesn't go into a gap.
    and (if was > last and is_kept(provisions, numbering, given.parent, last) { fits_old_list })
}

fn survives(parent: Id?, numbering: Map<Id, Designation>) -> Bool {
  numbering.has(parent else return true)
}

// Returns what happens to each provision: those of the outline by Id, and then the inserted ones.
// One that goes with a struck parent keeps its designation until then.
pub fn Draft.changes(self) -> List<Change> {
  spec numbers = @numbering()
  spec existing = @outline.provisions
  claim @numbering() returns _
  claim plan.is_numbering(result)
  claim result.size >= existing.size
    and every id, was in existing { is_change_of(result[id], id, was.designation, numbers) }

  claim every id, given in numbers {
    id < existing.size or any change in result { change.from is none and change.to == given }
  }

  claim every at in existing.size..result.size { is_insertion(result[at], existing.size, numbers) }

  numbering = @numbering()
  prove every _, given in numbering { survives(given.parent, numbering) }
  var changes = List<Change>()
  for id, provision in @outline.provisions {
    invariant changes.size == id
    invariant every done in 0..id {
      is_change_of(changes[done], done, existing[done].designation, numbering)
    }

    from = provision.designation
    goes_with_parent = not numbering.has(id) and not survives(from.parent, numbering)
    changes.push(Change { from, to: if goes_with_parent { from } else { numbering.get(id) } })
  }

  for id in @outline.provisions.size..@next_id {
    invariant plan.is_numbering(changes) and changes.size >= existing.size
    invariant every done, was in existing {
      is_change_of(changes[done], done, was.designation, numbering)
    }

    invariant every at in existing.size..changes.size {
      changes[at].from is none and any done in existing.size..id {
        numbering.has(done) and changes[at].to == numbering.get(done)
      }
    }

    invariant every done, given in numbering {
      if existing.size <= done < id {
        any change in changes { change.from is none and change.to == given }
      }
    }

    if numbering.get(id) is some(to) { changes.push(Change { from: none, to }) }
  }

  changes
}

pub spec fn is_change_of(
  change: Change,
  id: Id,
  from: Designation,
  numbering: Map<Id, Designation>,
) -> Bool {
  change.from == from
    and if numbering.has(id) {
      change.to == numbering.get(id)
    } else if from.parent is some(parent) and not numbering.has(parent) {
      change.to == from
    } else {
      change.to is none
    }
}

pub spec fn is_insertion(change: Change, existing: Int, numbering: Map<Id, Designation>) -> Bool {
  change.from is none and any id, given in numbering { id >= existing and change.to == given }
}
