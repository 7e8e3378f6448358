// The section as the drafter wants it to be: the outline with provisions inserted, struck and
// moved.
import ./levels { Designation, Id, Level }
import ./outline { Outline, Provision }
import ./plan
import ./ranges { Change }

pub data Row {
  id: Id,
  heading: Text,
  level: Level,
  parent: Id?,
  is_struck: Bool = false,
  is_moved: Bool = false,
}

// The rows are in the amended section's reading order, and include those that are struck.
pub type Draft { pub readonly outline: Frozen<Outline>, pub readonly rows: List<Row>, next_id: Id }

pub type Side = before | after

// `in_struck` is for a place that's inside a struck provision.
pub type Refusal = in_struck | same_provision | other_level

pub fn Draft.new(take existing: Outline) -> Draft {
  var rows = List<Row>()
  for id, provision in existing.provisions {
    Designation { level, parent, .. } = provision.designation
    rows.push(Row { id, heading: provision.heading, level, parent })
  }

  Draft { outline: Frozen.of(existing), next_id: rows.size, rows }
}

// Returns the provision as the law stands, or none if it's inserted.
pub fn Draft.existing(self, id: Id) -> read Provision? { @outline.provisions.get(id) }

fn Draft.position(self, id: Id) -> Size {
  @rows.find_where(row => row.id == id) else panic("the provision is in the draft")
}

// Adds a provision at the level of row `at`, and returns its row.
pub fn Draft.insert(edit self, take heading: Text, side: Side, at: Size) -> Size {
  if @is_in_struck(at) { fail Refusal.in_struck }
  row = Row { id: @next_id, heading, level: @rows[at].level, parent: @rows[at].parent }
  position = @beside(side, at)
  @rows.insert(position, row)
  @next_id += 1
  position
}

// Strikes a provision along with all that's in it, or restores one that was struck. One that was
// inserted is simply removed.
pub fn Draft.toggle_struck(edit self, at: Size) {
  if @existing(@rows[at].id) is none {
    _ = @rows.remove(at)
  } else if @is_in_struck(at) {
    fail Refusal.in_struck
  } else {
    @rows[at].is_struck = not @rows[at].is_struck
  }
}

// Moves row `from`, along with all that's in it, next to row `at`. Returns its new row.
pub fn Draft.move(edit self, from: Size, side: Side, at: Size) -> Size {
  if @refusal_to_move(from, at) is some(refusal) { fail refusal }
  Row { id, parent, .. } = @rows[at]
  end = @beside(:after, from)
  var block = copy @rows[from..end]
  block[0] = Row { ..block[0], parent, is_struck: false, is_moved: true }
  @rows.remove_range(from, end)

  position = @beside(side, @position(id))
  rest = @rows.split_off(position)
  @rows.append(block + rest)
  position
}

pub fn Draft.refusal_to_move(self, from: Size, at: Size) -> Refusal? {
  if from == at { return :same_provision }
  if @rows[from].level != @rows[at].level { return :other_level }
  if @is_in_struck(at) { :in_struck } else { none }
}

pub fn Draft.is_in_struck(self, at: Size) -> Bool {
  id = @rows[at].parent else return false
  parent = @rows[..at].find_last_where(row => row.id == id) else panic("a parent comes first")
  @rows[parent].is_struck or @is_in_struck(parent)
}

// Returns the position just before row `at`, or just after all that's in it.
fn Draft.beside(self, side: Side, at: Size) -> Size {
  if side is :before { return at }
  var end = at + 1
  while end < @rows.size and @rows[end].level.is_below(@rows[at].level) { end += 1 }
  end
}

// Returns the new designation of each provision that's left. Each list is numbered in order, but a
// gap that it had is kept as long as the number before that gap stays the same.
pub fn Draft.numbering(self) -> Map<Id, Designation> {
  claim has_no_clash(result)

  var numbering = Map<Id, Designation>(), last_numbers = Map<Id?, Size>()
  for row in @rows {
    invariant has_no_clash(numbering)
    invariant every _, given in numbering {
      given.number <= (last_numbers.get(given.parent) else 0)
    }

    if row.is_struck or not survives(row.parent, numbering) { continue }
    last = last_numbers.get(row.parent) else 0
    number = match @existing(row.id) {
      some(was) if was.designation.parent == row.parent and was.follows == last =>
        was.designation.number
      else => last + 1
    }

    numbering[row.id] = Designation { level: row.level, parent: row.parent, number }
    last_numbers[row.parent] = number
  }

  numbering
}

pub spec fn has_no_clash(numbering: Map<Id, Designation>) -> Bool {
  every a, first in numbering {
    every b, second in numbering { a == b or first != second }
  }
}

fn survives(parent: Id?, numbering: Map<Id, Designation>) -> Bool {
  numbering.has(parent else return true)
}

// Returns what happens to each provision, apart from those that go when their parent is struck.
pub fn Draft.changes(self) -> List<Change> {
  claim plan.is_numbering(result)

  numbering = @numbering()
  var changes = List<Change>()
  for id, provision in @outline.provisions {
    invariant plan.is_numbering(changes)
    invariant every change in changes {
      any earlier in 0..id {
        change.from == @outline.provisions[earlier].designation
          and change.to == numbering.get(earlier)
      }
    }

    if numbering.has(id) or survives(provision.designation.parent, numbering) {
      changes.push(Change { from: provision.designation, to: numbering.get(id) })
    }
  }

  for id in @outline.provisions.size..@next_id {
    invariant plan.is_numbering(changes)
    invariant every change in changes {
      any earlier in 0..id { change.to == numbering.get(earlier) }
    }

    if numbering.get(id) is some(to) { changes.push(Change { from: none, to }) }
  }

  changes
}
