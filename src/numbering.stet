// The new designations that a draft's marks call for, and the changes that lead to them.
part of draft

// How far the numbering of one list has come.
type Tally {
  last: Size = 0,
  next: Number = 1,
  // The old number of the latest row that was already in this list, even if it's struck.
  passed: Size = 0,
}

// Returns the new designation of each provision that's left. Each list is numbered in order, but a
// gap that it had is kept as long as the number before that gap stays the same.
pub fn Draft.numbering(self) -> Map<Id, Designation> {
  claim has_no_clash(result)

  // Every provision that survives is numbered, in the list that it was put in, and no other is.
  claim every at in 0..@rows.size { is_numbered(@rows, at, result) }
  claim every id, _ in result {
    any row in @rows { row.id == id }
  }

  claim is_in_order(@rows, result)

  // No list starts lower than it did.
  claim every _, given in result {
    any was in @outline.provisions {
      was.designation.parent == given.parent and was.designation.number <= given.number
    }
  }

  // Each number follows on from the one before it, as `follows_on` spells out.
  claim every id, given in result {
    every last: Size {
      if comes_next(result, given.parent, last, given.number) {
        follows_on(@outline.provisions, result, id, given, last)
      }
    }
  }

  var numbering = Map<Id, Designation>(), tallies = Map<Id?, Tally>()
  for at, row in @rows {
    invariant has_no_clash(numbering)
    invariant every done in 0..at { is_numbered(@rows, done, numbering) }
    invariant every id, _ in numbering {
      any done in 0..at { @rows[done].id == id }
    }

    invariant is_in_order(@rows, numbering)
    invariant every id, given in numbering {
      every last: Size {
        if comes_next(numbering, given.parent, last, given.number) {
          follows_on(@outline.provisions, numbering, id, given, last)
        }
      }
    }

    invariant every parent, tally in tallies {
      is_true_tally(@outline.provisions, numbering, parent, tally)
    }

    invariant every _, tally in tallies { tally.last < tally.next }
    invariant every _, given in numbering {
      tallies.get(given.parent) is some(tally) and given.number <= tally.last
    }

    prove not numbering.has(row.id)
    prove survives(row.parent, numbering) == not has_struck_ancestor(@rows, at)
    if not survives(row.parent, numbering) { continue }
    var tally = tallies.get(row.parent) else Tally {}
    if @existing(row.id) is some(was) and was.designation.parent == row.parent {
      // A gap lies before the provision that followed it, and wherever the list now steps over it.
      if was.follows == tally.last or tally.passed <= tally.last < was.designation.number {
        tally.next = @outline.number_after(row.parent, tally.last)
      }

      tally.passed = was.designation.number
    }

    prove is_true_tally(@outline.provisions, numbering, row.parent, tally)
    if not row.is_struck {
      spec given = Designation { level: row.level, parent: row.parent, number: tally.next }
      prove follows_on(@outline.provisions, numbering, row.id, given, tally.last)
      numbering[row.id] = Designation { level: row.level, parent: row.parent, number: tally.next }
      tally.last = tally.next
      tally.next += 1
    }

    tallies[row.parent] = tally
  }

  numbering
}

pub spec fn has_no_clash(numbering: Map<Id, Designation>) -> Bool {
  every a, first in numbering {
    every b, second in numbering { a == b or first != second }
  }
}

pub spec fn is_numbered(rows: [Row], at: Int, numbering: Map<Id, Designation>) -> Bool {
  row = rows.get(at) else return false
  is_gone = row.is_struck or has_struck_ancestor(rows, at)
  given = numbering.get(row.id) else return is_gone
  not is_gone and given.level == row.level and given.parent == row.parent
}

// Whether the numbers in each list go up in the order of its rows.
pub spec fn is_in_order(rows: [Row], numbering: Map<Id, Designation>) -> Bool {
  every j in 0..rows.size {
    every i in 0..j {
      if numbering.get(rows[i].id) is some(first) and numbering.get(rows[j].id) is some(second) {
        first.parent != second.parent or first.number < second.number
      }
    }
  }
}

pub spec fn gives_out(numbering: Map<Id, Designation>, parent: Id?, number: Int) -> Bool {
  any _, given in numbering { given.parent == parent and given.number == number }
}

// Whether `last` is the number before `number` in its new list, or is 0 if there's none.
pub spec fn comes_next(
  numbering: Map<Id, Designation>,
  parent: Id?,
  last: Int,
  number: Int,
) -> Bool {
  last < number
    and (last == 0 or gives_out(numbering, parent, last))
    and every _, given in numbering { given.parent != parent or not (last < given.number < number) }
}

// The number that a provision has in this list as the law stands, or 0 if it isn't there.
pub spec fn old_number(provisions: [Provision], id: Id, parent: Id?) -> Int {
  was = provisions.get(id) else return 0
  if was.designation.parent == parent { was.designation.number } else { 0 }
}

// Whether `last` still belongs to the provision that had it, or is the start of the list.
pub spec fn is_kept(
  provisions: [Provision],
  numbering: Map<Id, Designation>,
  parent: Id?,
  last: Int,
) -> Bool {
  last == 0 or any id, given in numbering {
    given.parent == parent and given.number == last and old_number(provisions, id, parent) == last
  }
}

// Whether a provision can have this designation, when the number before it is `last`.
pub spec fn follows_on(
  provisions: [Provision],
  numbering: Map<Id, Designation>,
  id: Id,
  given: Designation,
  last: Int,
) -> Bool {
  was = old_number(provisions, id, given.parent)
  fits_old_list = outline.are_adjacent(provisions, given.parent, last, given.number)

  // It skips no numbers, unless the old list skipped just those.
  (given.number == last + 1 or fits_old_list)
    // It isn't redesignated if the number before it is the same as it was.
    and (if outline.are_adjacent(provisions, given.parent, last, was) { given.number == was })
    // If it moves up behind a provision that keeps its number, it doesn't go into a gap.
    and (if was > last and is_kept(provisions, numbering, given.parent, last) { fits_old_list })
}

fn survives(parent: Id?, numbering: Map<Id, Designation>) -> Bool {
  numbering.has(parent else return true)
}

// Returns what happens to each provision: those of the outline by Id, and then the inserted ones.
// One that goes with a struck parent keeps its designation until then.
pub fn Draft.changes(self) -> List<Change> {
  spec numbers = @numbering()
  spec existing = @outline.provisions
  claim @numbering() returns _
  claim plan.is_numbering(result)
  claim result.size >= existing.size
    and every id, was in existing { is_change_of(result[id], id, was.designation, numbers) }

  claim every id, given in numbers {
    id < existing.size or any change in result { change.from is none and change.to == given }
  }

  claim every at in existing.size..result.size { is_insertion(result[at], existing.size, numbers) }

  numbering = @numbering()
  prove every _, given in numbering { survives(given.parent, numbering) }
  var changes = List<Change>()
  for id, provision in @outline.provisions {
    invariant changes.size == id
    invariant every done in 0..id {
      is_change_of(changes[done], done, existing[done].designation, numbering)
    }

    from = provision.designation
    goes_with_parent = not numbering.has(id) and not survives(from.parent, numbering)
    changes.push(Change { from, to: if goes_with_parent { from } else { numbering.get(id) } })
  }

  for id in @outline.provisions.size..@next_id {
    invariant plan.is_numbering(changes) and changes.size >= existing.size
    invariant every done, was in existing {
      is_change_of(changes[done], done, was.designation, numbering)
    }

    invariant every at in existing.size..changes.size {
      changes[at].from is none and any done in existing.size..id {
        numbering.has(done) and changes[at].to == numbering.get(done)
      }
    }

    invariant every done, given in numbering {
      if existing.size <= done < id {
        any change in changes { change.from is none and change.to == given }
      }
    }

    if numbering.get(id) is some(to) { changes.push(Change { from: none, to }) }
  }

  changes
}

pub spec fn is_change_of(
  change: Change,
  id: Id,
  from: Designation,
  numbering: Map<Id, Designation>,
) -> Bool {
  change.from == from
    and if numbering.has(id) {
      change.to == numbering.get(id)
    } else if from.parent is some(parent) and not numbering.has(parent) {
      change.to == from
    } else {
      change.to is none
    }
}

pub spec fn is_insertion(change: Change, existing: Int, numbering: Map<Id, Designation>) -> Bool {
  change.from is none and any id, given in numbering { id >= existing and change.to == given }
}
