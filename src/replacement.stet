// Makes one instruction of a strike and an insertion that are in the same place.
import ./levels { Designation }
import ./order { Instruction }
import ./page { Page }
import ./ranges { Change, Range }

// Combines the strike and the insertion of each meeting in turn, unless either is combined already,
// the two can't be carried out at once, or that would leave provisions out of order on the page.
pub fn combine(separate: [Instruction], layout: Page) -> List<Instruction> {
  var steps = copy separate
  for meeting in layout.meetings {
    strike = steps.find_where(step => only_strikes(step, meeting.struck)) else continue
    insertion = steps.find_where(step => only_inserts(step, meeting.inserted)) else continue
    if joined(steps, strike, insertion) is some(next) and layout.ends_in_order(next) {
      steps = next
    }
  }

  steps
}

// Whether this step is just a strike and an insertion, and one provision of each meets the other.
pub spec fn is_at_meeting(step: Instruction, layout: Page) -> Bool {
  step.ranges is [strike, insertion] and any meeting in layout.meetings {
    ranges.covers(strike, Change { from: meeting.struck, to: none })
      and ranges.covers(insertion, Change { from: none, to: meeting.inserted })
  }
}

fn only_strikes(step: Instruction, struck: Designation) -> Bool {
  step.ranges is [range] and range.first.to is none and reaches(range, struck)
}

fn only_inserts(step: Instruction, inserted: Designation) -> Bool {
  step.ranges is [range] and range.first.from is none and reaches(range, inserted)
}

fn reaches(range: Range, designation: Designation) -> Bool {
  first = range.first.place()
  first.level == designation.level
    and first.parent == designation.parent
    and 0 <= designation.number - first.number < range.count
}

// Returns the steps with these two as one, which takes the strike's turn, just after those that the
// insertion waits for. It's none if one of those has to wait for the strike.
fn joined(steps: [Instruction], strike: Size, insertion: Size) -> List<Instruction>? {
  require strike < insertion < steps.size

  var ahead = List<Instruction>(), behind = List<Instruction>()
  for at in reverse strike + 1..insertion {
    step = steps[at]
    if waits_for(steps[insertion], step) or ahead.any(later => waits_for(later, step)) {
      if waits_for(step, steps[strike]) { return none }
      ahead.insert(0, step)
    } else {
      behind.insert(0, step)
    }
  }

  both = Instruction { ranges: steps[strike].ranges + steps[insertion].ranges }
  steps[..strike] + ahead + [both] + behind + steps[insertion + 1..]
}

fn waits_for(step: Instruction, other: Instruction) -> Bool {
  step.ranges.any(range => other.ranges.any(held => order.waits_for(range, held)))
}
