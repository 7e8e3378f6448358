// Turns the intended changes into instructions, and says what it means to carry those out.
part proofs/plan

import ./levels { Designation, Id, Level }
import ./order { Instruction }
import ./page { Page }
import ./ranges { Change, Range }
import ./replacement

// Returns the instructions that make these changes. There's a change for each provision, even for
// one that keeps its designation. `layout` says which strikes and insertions may be combined.
pub fn compose(changes: [Change], layout: Page) -> List<Instruction> {
  proved require is_numbering(changes)

  // No two provisions have the same designation at any step.
  claim every done in 0..=result.size {
    every a in changes {
      every b in changes {
        place = carry_out(result[..done], a)
        a == b or place is none or place != carry_out(result[..done], b)
      }
    }
  }

  // They end with exactly the intended numbering.
  claim every change in changes { carry_out(result, change) == place_of(change.to) }

  // Each names one level, and has several ranges only if it's a replacement or none can go first.
  claim every instruction in result {
    instruction.ranges.size > 0
      and order.has_one_level(instruction)
      and (order.is_inseparable(instruction.ranges)
        or replacement.is_at_meeting(instruction, layout))
  }

  // No range is given twice, and no level comes before a lower one.
  claim order.is_in_order(result)
  claim every instruction in result {
    every range in instruction.ranges { instruction.ranges.count_of(range) == 1 }
  }

  // So at each step, the provisions of higher levels haven't been touched yet.
  claim every done, instruction in result {
    every range in instruction.ranges {
      every change in changes {
        if change.from is some(from) and range.level().is_below(from.level) {
          carry_out(result[..done], change) == place_of(from)
        }
      }
    }
  }

  // A range has only real changes, and no two ranges could be merged.
  claim every range: Range {
    if order.has_range(result, range) { ranges.is_within(range, changes) }
  }

  claim every a: Range {
    every b: Range {
      if order.has_range(result, a) and order.has_range(result, b) { not ranges.could_merge(a, b) }
    }
  }

  // Every change is in a range, along with the next one if both its designations are consecutive.
  claim every change in changes {
    change.from == change.to or any range: Range {
      order.has_range(result, range) and ranges.covers(range, change) and every next in changes {
        if ranges.is_shift(change, next, 1) { ranges.covers(range, next) }
      }
    }
  }

  // Combining changes no range, and changes nothing at all unless a strike meets an insertion.
  spec separate = order.arrange(ranges.merge(changes))
  claim replacement.has_same_ranges(result, separate)
  claim if layout.meetings.is_empty() { result == separate }

  claim terminates

  merged = ranges.merge(changes)
  instructions = replacement.combine(order.arrange(merged), layout)
  prove is_plan(instructions, changes)
  prove every done in 0..=instructions.size {
    every a in changes {
      every b in changes {
        place = carry_out(instructions[..done], a)
        a == b or place is none or place != carry_out(instructions[..done], b)
      }
    }
  } by {
    never_clashes(instructions, changes, done, a, b)
  }

  prove every change in changes { carry_out(instructions, change) == place_of(change.to) } by {
    changes_once(instructions, changes, instructions.size, change)
  }

  prove every done, instruction in instructions {
    every range in instruction.ranges {
      every change in changes {
        if change.from is some(from) and range.level().is_below(from.level) {
          carry_out(instructions[..done], change) == place_of(from)
        }
      }
    }
  } by {
    waits_for_lower(instructions, changes, done, range, change)
  }

  prove every a in merged {
    every b in merged { not ranges.could_merge(a, b) }
  } by {
    prove any change in changes { ranges.is_shift(b.first, change, 0) }
  }

  instructions
}

// Whether the provisions have different designations before the changes, and also after them.
pub spec fn is_numbering(changes: [Change]) -> Bool {
  every j in 0..changes.size {
    every i in 0..j {
      (changes[i].from is none or changes[i].from != changes[j].from)
        and (changes[i].to is none or changes[i].to != changes[j].to)
    }
  }
}

// A designation, with no limit on its number.
pub spec data Place { level: Level, parent: Id?, number: Int }

pub spec fn place_of(designation: Designation?) -> Place? { place_after(designation, 0) }

pub spec fn place_after(designation: Designation?, steps: Int) -> Place? {
  found = try designation
  Place { level: found.level, parent: found.parent, number: found.number + steps }
}

// Returns the designation that the provision of `change` has after these instructions.
pub spec fn carry_out(instructions: [Instruction], change: Change) -> Place? {
  last = instructions.last() else return place_of(change.from)
  if carry_out(instructions[..instructions.size - 1], change) is some(held) {
    redesignated(last, held)
  } else if change.from is none and last.ranges.any(range => inserts(range, change)) {
    place_of(change.to)
  } else {
    none
  }
}

// An instruction acts on whichever provision holds a designation that it names at that moment.
pub spec fn redesignated(instruction: Instruction, held: Place) -> Place? {
  range = instruction.ranges.first_where(each => spans(each.first.from, each.count, held))
    else return held
  place_after(range.first.to, held.number - ranges.number_of(range.first))
}

pub spec fn inserts(range: Range, change: Change) -> Bool {
  range.first.from is none
    and place_of(change.to) is some(place)
    and spans(range.first.to, range.count, place)
}

// Whether `place` is one of the `count` designations that begin at `start`.
pub spec fn spans(start: Designation?, count: Int, place: Place) -> Bool {
  start is some(first)
    and first.level == place.level
    and first.parent == place.parent
    and first.number <= place.number < first.number + count
}
