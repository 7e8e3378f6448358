// The new designations that a draft's marks call for, and the changes that lead to them.
part of draft

// Returns the new designation of each provision that's left. Each block is numbered from where it
// started in the outline, or from just after the provisions before it if they've reached that.
pub fn Draft.numbering(self) -> Map<Id, Designation> {
  claim has_no_clash(result)

  // Every provision that survives is numbered, in the list that it was put in, and no other is.
  claim every at in 0..@rows.size { is_numbered(@rows, at, result) }
  claim every id, _ in result {
    any row in @rows { row.id == id }
  }

  claim is_in_order(@rows, result)

  // No list starts lower than it did.
  claim every _, given in result {
    any was in @outline.provisions {
      was.designation.parent == given.parent and was.designation.number <= given.number
    }
  }

  // A provision is redesignated only if a mark changed its own block, or the provisions before that
  // block have grown into it.
  claim every id, was in @outline.provisions {
    if result.get(id) is some(given) and given != was.designation {
      is_marked(self, was.designation.parent, was.block)
        or is_reached(@rows, result, was.designation.parent, was.block)
    }
  } by {
    keeps_designation(self, result, id)
  }

  // Each number follows on from the one before it, as `follows_on` spells out.
  claim every at in 0..@rows.size { follows_on(@rows, at, result) }

  var numbering = Map<Id, Designation>(), last_numbers = Map<Id?, Number>()
  for at, row in @rows {
    invariant has_no_clash(numbering)
    invariant every done in 0..at { is_numbered(@rows, done, numbering) }
    invariant every id, _ in numbering {
      any done in 0..at { @rows[done].id == id }
    }

    invariant is_in_order(@rows, numbering)
    invariant every done in 0..at { follows_on(@rows, done, numbering) }
    invariant every parent, last in last_numbers {
      any done in 0..at {
        numbering.get(@rows[done].id) is some(given)
          and given.parent == parent
          and given.number == last
      }
    }

    invariant every _, given in numbering {
      last_numbers.get(given.parent) is some(last) and given.number <= last
    }

    prove not numbering.has(row.id)
    prove survives(row.parent, numbering) == not has_struck_ancestor(@rows, at)
    if row.is_struck or not survives(row.parent, numbering) { continue }
    number = if last_numbers.get(row.parent) is some(last) {
      max(row.block, last + 1)
    } else {
      row.block
    }

    numbering[row.id] = Designation { level: row.level, parent: row.parent, number }
    last_numbers[row.parent] = number
  }

  numbering
}

pub spec fn has_no_clash(numbering: Map<Id, Designation>) -> Bool {
  every a, first in numbering {
    every b, second in numbering { a == b or first != second }
  }
}

pub spec fn is_numbered(rows: [Row], at: Int, numbering: Map<Id, Designation>) -> Bool {
  row = rows.get(at) else return false
  is_gone = row.is_struck or has_struck_ancestor(rows, at)
  given = numbering.get(row.id) else return is_gone
  not is_gone and given.level == row.level and given.parent == row.parent
}

// Whether the numbers in each list go up in the order of its rows.
pub spec fn is_in_order(rows: [Row], numbering: Map<Id, Designation>) -> Bool {
  every j in 0..rows.size {
    every i in 0..j {
      if numbering.get(rows[i].id) is some(first) and numbering.get(rows[j].id) is some(second) {
        first.parent != second.parent or first.number < second.number
      }
    }
  }
}

// Whether the row at `at`, if it's numbered, has the number that its block started at, or else
// comes just after an earlier provision of its list that has reached that number.
pub spec fn follows_on(rows: [Row], at: Int, numbering: Map<Id, Designation>) -> Bool {
  row = rows.get(at) else return false
  given = numbering.get(row.id) else return true
  given.number == row.block or any i in 0..at {
    numbering.get(rows[i].id) is some(before)
      and before.parent == given.parent
      and before.number >= row.block
      and given.number == before.number + 1
  }
}

// Whether a provision has been struck from this block, or moved into, out of or within it, or
// inserted into it.
pub spec fn is_marked(draft: Draft, parent: Id?, block: Number) -> Bool {
  existing = draft.outline.provisions
  any row in draft.rows {
    if existing.get(row.id) is some(was)
        and was.designation.parent == parent
        and was.block == block {
      row.is_struck or row.is_moved
    } else {
      row.parent == parent and row.block == block
    }
  }
}

// Whether a provision of an earlier block now has this block's first number, or a higher one.
pub spec fn is_reached(
  rows: [Row],
  numbering: Map<Id, Designation>,
  parent: Id?,
  block: Number,
) -> Bool {
  any row in rows {
    row.parent == parent
      and row.block < block
      and numbering.get(row.id) is some(given)
      and given.number >= block
  }
}

fn survives(parent: Id?, numbering: Map<Id, Designation>) -> Bool {
  numbering.has(parent else return true)
}

// Returns what happens to each provision: those of the outline by Id, and then the inserted ones.
// One that goes with a struck parent keeps its designation until then.
pub fn Draft.changes(self) -> List<Change> {
  spec numbers = @numbering()
  spec existing = @outline.provisions
  claim @numbering() returns _
  claim plan.is_numbering(result)
  claim result.size >= existing.size
    and every id, was in existing { is_change_of(result[id], id, was.designation, numbers) }

  claim every id, given in numbers {
    id < existing.size or any change in result { change.from is none and change.to == given }
  }

  claim every at in existing.size..result.size { is_insertion(result[at], existing.size, numbers) }

  numbering = @numbering()
  prove every _, given in numbering { survives(given.parent, numbering) }
  var changes = List<Change>()
  for id, provision in @outline.provisions {
    invariant changes.size == id
    invariant every done in 0..id {
      is_change_of(changes[done], done, existing[done].designation, numbering)
    }

    from = provision.designation
    goes_with_parent = not numbering.has(id) and not survives(from.parent, numbering)
    changes.push(Change { from, to: if goes_with_parent { from } else { numbering.get(id) } })
  }

  for id in @outline.provisions.size..@next_id {
    invariant plan.is_numbering(changes) and changes.size >= existing.size
    invariant every done, was in existing {
      is_change_of(changes[done], done, was.designation, numbering)
    }

    invariant every at in existing.size..changes.size {
      changes[at].from is none and any done in existing.size..id {
        numbering.has(done) and changes[at].to == numbering.get(done)
      }
    }

    invariant every done, given in numbering {
      if existing.size <= done < id {
        any change in changes { change.from is none and change.to == given }
      }
    }

    if numbering.get(id) is some(to) { changes.push(Change { from: none, to }) }
  }

  changes
}

pub spec fn is_change_of(
  change: Change,
  id: Id,
  from: Designation,
  numbering: Map<Id, Designation>,
) -> Bool {
  change.from == from
    and if numbering.has(id) {
      change.to == numbering.get(id)
    } else if from.parent is some(parent) and not numbering.has(parent) {
      change.to == from
    } else {
      change.to is none
    }
}

pub spec fn is_insertion(change: Change, existing: Int, numbering: Map<Id, Designation>) -> Bool {
  change.from is none and any id, given in numbering { id >= existing and change.to == given }
}
