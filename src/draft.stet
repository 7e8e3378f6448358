// The section as the drafter wants it to be: the outline with provisions inserted, struck and
// moved.
import ./levels { Designation, Id, Level, Number }
import ./outline { Outline, Provision }
import ./plan
import ./ranges { Change }

pub data Row {
  id: Id,
  heading: Text,
  level: Level,
  parent: Id?,
  is_struck: Bool = false,
  is_moved: Bool = false,
}

// The rows are in the amended section's reading order, and include those that are struck.
pub type Draft { pub readonly outline: Frozen<Outline>, pub readonly rows: List<Row>, next_id: Id }

pub type Side = before | after

// `in_struck` is for a place that's inside a struck provision.
pub type Refusal = in_struck | same_provision | other_level

pub fn Draft.new(take existing: Outline) -> Draft {
  var rows = List<Row>()
  for id, provision in existing.provisions {
    Designation { level, parent, .. } = provision.designation
    rows.push(Row { id, heading: provision.heading, level, parent })
  }

  Draft { outline: Frozen.of(existing), next_id: rows.size, rows }
}

// Returns the provision as the law stands, or none if it's inserted.
pub fn Draft.existing(self, id: Id) -> read Provision? { @outline.provisions.get(id) }

fn Draft.position(self, id: Id) -> Size {
  @rows.find_where(row => row.id == id) else panic("the provision is in the draft")
}

// Adds a provision at the level of row `at`, and returns its row.
pub fn Draft.insert(edit self, take heading: Text, side: Side, at: Size) -> Size {
  if @is_in_struck(at) { fail Refusal.in_struck }
  row = Row { id: @next_id, heading, level: @rows[at].level, parent: @rows[at].parent }
  position = @beside(side, at)
  @rows.insert(position, row)
  @next_id += 1
  position
}

// Strikes a provision along with all that's in it, or restores one that was struck. One that was
// inserted is simply removed.
pub fn Draft.toggle_struck(edit self, at: Size) {
  if @existing(@rows[at].id) is none {
    _ = @rows.remove(at)
  } else if @is_in_struck(at) {
    fail Refusal.in_struck
  } else {
    @rows[at].is_struck = not @rows[at].is_struck
  }
}

// Moves row `from`, along with all that's in it, next to row `at`. Returns its new row.
pub fn Draft.move(edit self, from: Size, side: Side, at: Size) -> Size {
  if @refusal_to_move(from, at) is some(refusal) { fail refusal }
  Row { id, parent, .. } = @rows[at]
  end = @beside(:after, from)
  var block = copy @rows[from..end]
  block[0] = Row { ..block[0], parent, is_struck: false, is_moved: true }
  @rows.remove_range(from, end)

  position = @beside(side, @position(id))
  rest = @rows.split_off(position)
  @rows.append(block + rest)
  position
}

pub fn Draft.refusal_to_move(self, from: Size, at: Size) -> Refusal? {
  if from == at { return :same_provision }
  if @rows[from].level != @rows[at].level { return :other_level }
  if @is_in_struck(at) { :in_struck } else { none }
}

pub fn Draft.is_in_struck(self, at: Size) -> Bool {
  id = @rows[at].parent else return false
  parent = @rows[..at].find_last_where(row => row.id == id) else panic("a parent comes first")
  @rows[parent].is_struck or @is_in_struck(parent)
}

// Returns the position just before row `at`, or just after all that's in it.
fn Draft.beside(self, side: Side, at: Size) -> Size {
  if side is :before { return at }
  var end = at + 1
  while end < @rows.size and @rows[end].level.is_below(@rows[at].level) { end += 1 }
  end
}

// How far the numbering of one list has come.
type Tally {
  last: Size = 0,
  next: Number = 1,
  // The old number of the latest row that was already in this list, even if it's struck.
  passed: Size = 0,
}

// Returns the new designation of each provision that's left. Each list is numbered in order, but a
// gap that it had is kept as long as the number before that gap stays the same.
pub fn Draft.numbering(self) -> Map<Id, Designation> {
  claim has_no_clash(result)

  var numbering = Map<Id, Designation>(), tallies = Map<Id?, Tally>()
  for row in @rows {
    invariant has_no_clash(numbering)
    invariant every _, tally in tallies { tally.last < tally.next }
    invariant every _, given in numbering {
      tallies.get(given.parent) is some(tally) and given.number <= tally.last
    }

    if not survives(row.parent, numbering) { continue }
    var tally = tallies.get(row.parent) else Tally {}
    if @existing(row.id) is some(was) and was.designation.parent == row.parent {
      // A gap lies before the provision that followed it, and wherever the list now steps over it.
      if was.follows == tally.last or tally.passed <= tally.last < was.designation.number {
        tally.next = @outline.number_after(row.parent, tally.last)
      }

      tally.passed = was.designation.number
    }

    if not row.is_struck {
      numbering[row.id] = Designation { level: row.level, parent: row.parent, number: tally.next }
      tally.last = tally.next
      tally.next += 1
    }

    tallies[row.parent] = tally
  }

  numbering
}

pub spec fn has_no_clash(numbering: Map<Id, Designation>) -> Bool {
  every a, first in numbering {
    every b, second in numbering { a == b or first != second }
  }
}

fn survives(parent: Id?, numbering: Map<Id, Designation>) -> Bool {
  numbering.has(parent else return true)
}

// Returns what happens to each provision, apart from those that go when their parent is struck.
pub fn Draft.changes(self) -> List<Change> {
  claim plan.is_numbering(result)

  numbering = @numbering()
  var changes = List<Change>()
  for id, provision in @outline.provisions {
    invariant plan.is_numbering(changes)
    invariant every change in changes {
      any earlier in 0..id {
        change.from == @outline.provisions[earlier].designation
          and change.to == numbering.get(earlier)
      }
    }

    if numbering.has(id) or survives(provision.designation.parent, numbering) {
      changes.push(Change { from: provision.designation, to: numbering.get(id) })
    }
  }

  for id in @outline.provisions.size..@next_id {
    invariant plan.is_numbering(changes)
    invariant every change in changes {
      any earlier in 0..id { change.to == numbering.get(earlier) }
    }

    if numbering.get(id) is some(to) { changes.push(Change { from: none, to }) }
  }

  changes
}
