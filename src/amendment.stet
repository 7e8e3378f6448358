// Joins the draft to the plan, and says what the instructions do to the section's provisions.
import ./draft { Draft }
import ./levels { Designation }
import ./order { Instruction }
import ./page { Page }
import ./plan { carry_out, place_of }
import ./ranges { Change }

// Returns the instructions that turn the outline into the section as it's marked.
pub fn steps(amended: Draft, layout: Page) -> List<Instruction> {
  spec numbering = amended.numbering()
  spec changes = amended.changes()

  // So all that `compose` claims, it claims of every provision in the section.
  claim result == plan.compose(changes, layout)

  // Each provision that survives ends up with its new designation, whether it's old or inserted.
  claim every id, given in numbering {
    any change in changes {
      change.from == amended.existing(id)?.designation
        and carry_out(result, change) == place_of(given)
    }
  }

  // Each of the others is struck, or is left inside a parent that's gone.
  claim every id, was in amended.outline.provisions {
    end = carry_out(result, changes[id])
    numbering.has(id)
      or if was.designation.parent is some(parent) and not numbering.has(parent) {
        end == place_of(was.designation)
      } else {
        end is none
      }
  }

  // The parents that an instruction cites still have their old designations at that step.
  claim every at, step in result {
    every range in step.ranges {
      can_cite(amended, changes, result[..at], range.first.from)
        and can_cite(amended, changes, result[..at], range.first.to)
    }
  }

  instructions = plan.compose(amended.changes(), layout)
  prove every id in 0..amended.outline.provisions.size {
    changes.has(changes[id]) and carry_out(instructions, changes[id]) == place_of(changes[id].to)
  }

  prove every change in changes { carry_out(instructions, change) == place_of(change.to) }
  prove every id, given in numbering {
    any change in changes {
      change.from == amended.existing(id)?.designation and change.to == given
    }
  }

  prove every change in changes {
    has_parent_above(amended, change.from) and has_parent_above(amended, change.to)
  }

  prove every at, step in instructions {
    every range in step.ranges {
      can_cite(amended, changes, instructions[..at], range.first.from)
        and can_cite(amended, changes, instructions[..at], range.first.to)
    }
  } by {
    prove order.has_range(instructions, range)
    prove any change in changes { ranges.is_shift(range.first, change, 0) }
    prove has_parent_above(amended, range.first.from) and has_parent_above(amended, range.first.to)
    prove every id, was in amended.outline.provisions {
      if range.level().is_below(was.designation.level) {
        carry_out(instructions[..at], changes[id]) == place_of(was.designation)
      }
    }
  }

  instructions
}

// Whether this designation's parent is as the law stands after the steps that are `done`, and so
// are all the provisions of that level or a higher one, which include the rest of its path.
pub spec fn can_cite(
  amended: Draft,
  changes: [Change],
  done: [Instruction],
  designation: Designation?,
) -> Bool {
  parent = designation?.parent else return true
  cited = amended.outline.provisions.get(parent) else return false
  every id, was in amended.outline.provisions {
    was.designation.level.is_below(cited.designation.level)
      or (changes.get(id) is some(change) and carry_out(done, change) == place_of(was.designation))
  }
}

spec fn has_parent_above(amended: Draft, designation: Designation?) -> Bool {
  place = designation else return true
  parent = place.parent else return true
  amended.outline.provisions.get(parent) is some(above)
    and place.level.is_below(above.designation.level)
}
