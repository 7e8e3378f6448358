// Changes of designation, and how consecutive ones are merged into ranges.
import ./levels { Designation, Level }

// What happens to one provision. An inserted one has no `from`, and a struck one has no `to`.
pub data Change { from: Designation?, to: Designation? } where keeps_level(from, to)

// `first` and the changes that follow it, whose old and new numbers are each one higher.
pub data Range { first: Change, count: Int } where count >= 1

// In the order in which a list's changes are made, unless one has to wait for another. Insertions
// are last, so that each can cite its neighbor by its new designation.
pub type Kind = strike | redesignation | insertion

fn keeps_level(from: Designation?, to: Designation?) -> Bool {
  match (from, to) {
    (some(before), some(after)) => before.level == after.level
    (none, none) => false
    else => true
  }
}

// Where the provision ends up, or where it was if it's struck.
pub fn Change.place(self) -> Designation { @to else @from else panic("a change has a designation") }

pub fn Range.kind(self) -> Kind {
  match (@first.from, @first.to) {
    (_, none) => :strike
    (none, _) => :insertion
    else => :redesignation
  }
}

pub fn Range.level(self) -> Level { @first.place().level }

// Whether `later` is `steps` places after `start` in the same list, or there's neither.
pub spec fn is_after(start: Designation?, later: Designation?, steps: Int) -> Bool {
  match (start, later) {
    (some(a), some(b)) =>
      a.level == b.level and a.parent == b.parent and b.number == a.number + steps
    (none, none) => true
    else => false
  }
}

// Whether both the old and the new designation of `later` are `steps` places after `start`'s.
pub spec fn is_shift(start: Change, later: Change, steps: Int) -> Bool {
  is_after(start.from, later.from, steps) and is_after(start.to, later.to, steps)
}

// The number that a change is known by, which is its old one if it has one.
pub spec fn number_of(change: Change) -> Int {
  if change.from is some(from) {
    from.number
  } else if change.to is some(to) {
    to.number
  } else {
    0
  }
}

// Whether this is one of the changes that the range stands for.
pub spec fn covers(range: Range, change: Change) -> Bool {
  steps = number_of(change) - number_of(range.first)
  0 <= steps < range.count and is_shift(range.first, change, steps)
}

// Whether `next` carries on where `range` ends, so that the two could be merged.
pub spec fn could_merge(range: Range, next: Range) -> Bool {
  is_shift(range.first, next.first, range.count)
}

// Whether all that the range stands for are real changes, which are among these.
pub spec fn is_within(range: Range, changes: [Change]) -> Bool {
  range.first.from != range.first.to and every steps in 0..range.count {
    any change in changes { is_shift(range.first, change, steps) }
  }
}

// Whether the range can't be made longer at either end.
pub spec fn is_longest(range: Range, changes: [Change]) -> Bool {
  every change in changes {
    not is_shift(range.first, change, -1) and not is_shift(range.first, change, range.count)
  }
}

// Returns the fewest ranges that stand for these changes, leaving out those that change nothing.
pub fn merge(changes: [Change]) -> List<Range> {
  claim every range in result { is_within(range, changes) and is_longest(range, changes) }
  claim every change in changes {
    change.from == change.to or any range in result { covers(range, change) }
  }

  claim every range: Range { result.count_of(range) <= 1 }

  claim terminates

  all = Set.of(changes)
  var ranges = List<Range>()
  for change in all {
    invariant every range in ranges { is_within(range, changes) and is_longest(range, changes) }
    invariant every range in ranges { not _rest.has(range.first) }
    invariant every range: Range { ranges.count_of(range) <= 1 }

    invariant every first in changes {
      if not _rest.has(first) and starts_run(first, changes) {
        any range in ranges { range.first == first }
      }
    }

    if change.from != change.to and neighbor(change, -1, all) is none {
      ranges.push(Range { first: change, count: run_length(change, all) })
    }
  }

  prove every change in changes {
    if change.from != change.to {
      any range in ranges { covers(range, change) }
    }
  } by {
    run_covers(ranges, changes, change)
  }

  ranges
}

// Counts `first` and the consecutive changes after it.
fn run_length(first: Change, all: Set<Change>) -> Int {
  proved require all.has(first) and first.from != first.to
  claim result >= 1
  claim every steps in 0..result {
    any change in all { is_shift(first, change, steps) }
  }

  claim every change in all { not is_shift(first, change, result) }
  claim terminates

  var count = 1
  while neighbor(first, count, all) is not none {
    decreases Int.max_value() - count

    count += 1
  }

  count
}

// Returns the change whose numbers are both `steps` higher, if there is one.
fn neighbor(change: Change, steps: Int, all: Set<Change>) -> Change? {
  claim if result is some(found) { all.has(found) and is_shift(change, found, steps) }
  claim if result is none {
    every other in all { not is_shift(change, other, steps) }
  }

  var shifted = change
  if change.from is some(from) { shifted.from = try from.shifted(steps) }
  if change.to is some(to) { shifted.to = try to.shifted(steps) }
  if all.has(shifted) { shifted } else { none }
}

spec fn starts_run(change: Change, changes: [Change]) -> Bool {
  change.from != change.to and every other in changes { not is_shift(change, other, -1) }
}

// Going back from any change leads to the start of a run, whose range reaches that change.
proof fn run_covers(ranges: [Range], changes: [Change], change: Change) {
  require changes.has(change) and change.from != change.to
  require every range in ranges { is_longest(range, changes) }
  require every first in changes {
    if starts_run(first, changes) {
      any range in ranges { range.first == first }
    }
  }

  claim any range in ranges { covers(range, change) }
  decreases number_of(change)

  if changes.first_where(other => is_shift(change, other, -1)) is some(before) {
    run_covers(ranges, changes, before)
  }
}
