// Makes one instruction of a strike and an insertion that are in the same place.
part proofs/replacement

import ./levels { Designation, Level }
import ./order { Instruction }
import ./page { Page }
import ./ranges { Change, Range }

// Combines the strike and the insertion of each meeting in turn, unless either is combined already,
// the two can't be carried out at once, or that would leave provisions out of order on the page.
pub fn combine(separate: [Instruction], layout: Page) -> List<Instruction> {
  proved require is_orderly(separate)

  // It strikes, redesignates and inserts just what the separate steps did, in an order that works.
  claim has_same_ranges(result, separate) and is_orderly(result)

  // Each step is as it was, or is one strike and one insertion that meet.
  claim every step in result { separate.has(step) or is_at_meeting(step, layout) }
  claim if layout.meetings.is_empty() { result == separate }
  claim terminates

  var steps = copy separate
  for meeting in layout.meetings {
    invariant has_same_ranges(steps, separate) and is_orderly(steps)
    invariant every step in steps { separate.has(step) or is_at_meeting(step, layout) }
    invariant if layout.meetings.is_empty() { steps == separate }

    strike = steps.find_where(step => only_strikes(step, meeting.struck)) else continue
    insertion = steps.find_where(step => only_inserts(step, meeting.inserted)) else continue
    var next = joined(steps, strike, insertion) else continue
    spec together = next
    for at in layout.misplaced(next) {
      invariant is_orderly(next) and has_same_ranges(next, together)
      invariant every step in next { together.has(step) }

      next = brought_forward(next, at)
    }

    if layout.misplaced(next).is_empty() { steps = next }
  }

  steps
}

pub spec fn is_orderly(steps: [Instruction]) -> Bool {
  order.is_in_order(steps)
    and every step in steps { step.ranges.size > 0 and order.has_one_level(step) }
}

pub spec fn has_same_ranges(a: [Instruction], b: [Instruction]) -> Bool {
  every range: Range { order.has_range(a, range) == order.has_range(b, range) }
}

// Whether this step is just a strike and an insertion, and one provision of each meets the other.
pub spec fn is_at_meeting(step: Instruction, layout: Page) -> Bool {
  step.ranges is [strike, insertion] and any meeting in layout.meetings {
    ranges.covers(strike, Change { from: meeting.struck, to: none })
      and ranges.covers(insertion, Change { from: none, to: meeting.inserted })
  }
}

fn only_strikes(step: Instruction, struck: Designation) -> Bool {
  step.ranges is [range] and range.kind() is :strike and reaches(range, struck)
}

fn only_inserts(step: Instruction, inserted: Designation) -> Bool {
  step.ranges is [range] and range.kind() is :insertion and reaches(range, inserted)
}

fn redesignates_beside(step: Instruction, designation: Designation) -> Bool {
  step.ranges.any(
    range => range.kind() is :redesignation and is_in_list_of(range.first.place(), designation)
  )
}

fn reaches(range: Range, designation: Designation) -> Bool {
  first = range.first.place()
  is_in_list_of(first, designation) and 0 <= designation.number - first.number < range.count
}

fn is_in_list_of(a: Designation, b: Designation) -> Bool {
  a.level == b.level and a.parent == b.parent
}

// Returns the steps with these two as one, which takes the strike's turn, just after those that the
// insertion waits for. It's none if one of those has to wait for the strike.
fn joined(steps: [Instruction], strike: Size, insertion: Size) -> List<Instruction>? {
  require strike < insertion < steps.size
  proved require is_orderly(steps)
  proved require steps[strike].ranges is [struck]
    and steps[insertion].ranges is [inserted]
    and struck.level() == inserted.level()
  claim if result is some(next) {
    is_orderly(next) and has_same_ranges(next, steps) and every step in next {
      steps.has(step) or step.ranges == steps[strike].ranges + steps[insertion].ranges
    }
  }

  (ahead, behind) = needed_first(steps[insertion], steps[strike + 1..insertion])
  if ahead.any(step => waits_for(step, steps[strike])) { return none }
  both = Instruction { ranges: steps[strike].ranges + steps[insertion].ranges }
  proof can_go_between(steps, strike, insertion + 1, ahead, both, behind)
  steps[..strike] + ahead + [both] + behind + steps[insertion + 1..]
}

// Puts a replacement ahead of the redesignations in its list that it needn't wait for, so that the
// last of them can arrange the list.
fn brought_forward(steps: [Instruction], at: Size) -> List<Instruction> {
  proved require is_orderly(steps)
  claim is_orderly(result) and has_same_ranges(result, steps)
  claim every step in result { steps.has(step) }

  struck = steps[at].ranges[0].first.place()
  turn = steps[..at].find_where(step => redesignates_beside(step, struck)) else return steps
  (ahead, behind) = needed_first(steps[at], steps[turn..at])
  proof can_go_between(steps, turn, at + 1, ahead, steps[at], behind)
  steps[..turn] + ahead + [steps[at]] + behind + steps[at + 1..]
}

// Divides the steps into those that `goal` waits for, directly or not, and the rest.
fn needed_first(goal: Instruction, steps: [Instruction]) -> (List<Instruction>, List<Instruction>) {
  proved require order.is_in_order(steps)
    and goal.ranges.size > 0
    and has_level(steps, goal.ranges[0].level())
  claim is_divided(steps, result.0, result.1, goal)

  var ahead = List<Instruction>(), behind = List<Instruction>()
  for at, step in reverse steps {
    invariant is_divided(steps[at..], ahead, behind, goal)

    if waits_for(goal, step) or ahead.any(later => waits_for(later, step)) {
      ahead.insert(0, step)
    } else {
      behind.insert(0, step)
    }
  }

  (ahead, behind)
}

fn waits_for(step: Instruction, other: Instruction) -> Bool {
  step.ranges.any(range => other.ranges.any(held => order.waits_for(range, held)))
}
