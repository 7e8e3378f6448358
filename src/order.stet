// The order in which ranges have to be carried out.
import ./plan
import ./ranges { Range }

// One step of an amendment. It has several ranges only if they wait for each other, as in a swap,
// or if it's a replacement. They're then carried out at once.
pub data Instruction { ranges: List<Range> }

// What a step does.
pub type Action =
  | strike(Range)
  | insertion(Range)
  | replacement(strike: Range, insertion: Range)
  | redesignation  // of all its ranges at once

pub fn Instruction.action(self) -> Action {
  match @ranges {
    [range] if range.kind() is :strike => :strike(range)
    [range] if range.kind() is :insertion => :insertion(range)
    [first, second] if first.kind() is :strike and second.kind() is :insertion =>
      :replacement(first, second)
    else => :redesignation
  }
}

// Whether `range` gives out a designation that `other` has to vacate.
pub fn waits_for(range: Range, other: Range) -> Bool {
  (some(to), some(from)) = (range.first.to, other.first.from) else return false
  to.level == from.level
    and to.parent == from.parent
    and -range.count < to.number - from.number < other.count
}

// The claims below are in terms of `waits_for`, so on their own they'd allow needless waits.
claim every range: Range {
  every other: Range {
    if waits_for(range, other) {
      range.first.to is some(to)
        and other.first.from is some(from)
        and plan.place_after(to, max(from.number - to.number, 0)) is some(place)
        and plan.spans(to, range.count, place)
        and plan.spans(from, other.count, place)
    }
  }
}

// Whether `part` can be carried out before the rest of `all`.
pub spec fn can_go_first(part: [Range], all: [Range]) -> Bool {
  every range in part {
    every other in all { part.has(other) or not waits_for(range, other) }
  }
}

// Whether no part of `group` could be carried out before the rest of it.
pub spec fn is_inseparable(group: [Range]) -> Bool {
  every part: List<Range> {
    if can_go_first(part, group) and any range in group { part.has(range) } {
      every range in group { part.has(range) }
    }
  }
}

pub spec fn has_one_level(instruction: Instruction) -> Bool {
  every a in instruction.ranges {
    every b in instruction.ranges { a.level() == b.level() }
  }
}

// Lower levels come first, so that an instruction can cite its parent as the law stands.
pub spec fn may_precede(earlier: [Range], later: [Range]) -> Bool {
  every a in earlier {
    every b in later {
      a != b and not waits_for(a, b) and not b.level().is_below(a.level())
    }
  }
}

pub spec fn is_in_order(instructions: [Instruction]) -> Bool {
  every j in 0..instructions.size {
    every i in 0..j { may_precede(instructions[i].ranges, instructions[j].ranges) }
  }
}

pub spec fn has_range(instructions: [Instruction], range: Range) -> Bool {
  any instruction in instructions { instruction.ranges.has(range) }
}

// Whether `part` has no range more often than `all` does.
pub spec fn is_drawn_from(part: [Range], all: [Range]) -> Bool {
  every range: Range { part.count_of(range) <= all.count_of(range) }
}

// Puts each range after those that it waits for.
pub fn arrange(ranges: [Range]) -> List<Instruction> {
  claim every range: Range { has_range(result, range) == ranges.has(range) }
  claim is_in_order(result)
  claim every instruction in result { is_drawn_from(instruction.ranges, ranges) }
  claim every instruction in result {
    instruction.ranges.size > 0
      and has_one_level(instruction)
      and is_inseparable(instruction.ranges)
  }

  claim terminates

  var instructions = List<Instruction>(), pending = copy ranges
  while pending.min_by(priority) is some(first) {
    invariant every range: Range {
      ranges.has(range) == (has_range(instructions, range) or pending.has(range))
    }

    invariant is_in_order(instructions) and is_drawn_from(pending, ranges)
    invariant every instruction in instructions { may_precede(instruction.ranges, pending) }

    decreases pending.size

    group = next_group(first, pending)
    prove pending.has(group[0]) and pending.count(range => not group.has(range)) < pending.size
    pending.retain(range => not group.has(range))
    instructions.push(Instruction { ranges: group })
  }

  instructions
}

// Lower levels go first, and within a level, each list has its kinds of change in turn.
fn priority(range: Range) -> (Int, Int, Int, Int) {
  place = range.first.place()
  (-Int(place.level), place.list_rank(), Int(range.kind()), place.number)
}

// Returns the ranges to carry out next, on the way to carrying out `goal`.
fn next_group(goal: Range, pending: [Range]) -> List<Range> {
  proved require pending.has(goal)
  claim is_drawn_from(result, pending)
  claim result.size > 0 and can_go_first(result, pending) and is_inseparable(result)
  claim every range in result { pending.has(range) and range.level() == goal.level() }
  claim terminates

  var group = needed_for(goal, pending)

  // The last to be found is the likeliest to wait for nothing.
  while group.last_where(range => needed_for(range, group).size < group.size) is some(inner) {
    invariant group.size > 0 and can_go_first(group, pending) and is_drawn_from(group, pending)
    invariant every range in group { pending.has(range) and range.level() == goal.level() }
    decreases group.size

    group = needed_for(inner, group)
  }

  group
}

// Returns `goal` and all the ranges that it waits for, directly or not.
fn needed_for(goal: Range, all: [Range]) -> List<Range> {
  proved require all.has(goal)
  claim result.has(goal) and can_go_first(result, all) and is_drawn_from(result, all)
  claim every range in result { all.has(range) and range.level() == goal.level() }
  claim if result.size >= all.size {
    every range in all { result.has(range) }
  }

  claim every part: List<Range> {
    if part.has(goal) and can_go_first(part, all) {
      every range in result { part.has(range) }
    }
  }

  claim terminates

  var needed: List<Range> = [goal], others = all.filter(range => range != goal), visited = 0
  while visited < needed.size {
    invariant 0 <= visited <= needed.size and needed.has(goal)
    invariant needed.size + others.size <= all.size
    invariant every each: Range {
      needed.count_of(each) + others.count_of(each) <= all.count_of(each)
    }

    invariant every range in all { needed.has(range) or others.has(range) }
    invariant every range in others { all.has(range) }
    invariant every range in needed { all.has(range) and range.level() == goal.level() }
    invariant every i in 0..visited {
      every other in others { not waits_for(needed[i], other) }
    }

    invariant every part: List<Range> {
      if part.has(goal) and can_go_first(part, all) {
        every range in needed { part.has(range) }
      }
    }

    decreases all.size - visited

    range = needed[visited]
    needed.append(others.filter(other => waits_for(range, other)))
    others.retain(other => not waits_for(range, other))
    visited += 1
  }

  needed
}
