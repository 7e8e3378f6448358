// Why steps can be reordered and joined without losing a range or breaking their order.
part of replacement

spec fn has_level(steps: [Instruction], level: Level) -> Bool {
  every step in steps {
    every range in step.ranges { range.level() == level }
  }
}

spec fn all_precede(earlier: [Instruction], later: [Instruction]) -> Bool {
  every a in earlier {
    every b in later { order.may_precede(a.ranges, b.ranges) }
  }
}

// Whether `ahead` and `behind` share out the steps, so that `goal` can go between them.
spec fn is_divided(
  steps: [Instruction],
  ahead: [Instruction],
  behind: [Instruction],
  goal: Instruction,
) -> Bool {
  (every step: Instruction { steps.has(step) == (ahead.has(step) or behind.has(step)) })
    and order.is_in_order(ahead)
    and order.is_in_order(behind)
    and all_precede(ahead, behind)
    and every step in behind { not waits_for(goal, step) }
}

proof fn can_go_between(
  steps: [Instruction],
  start: Int,
  end: Int,
  ahead: [Instruction],
  goal: Instruction,
  behind: [Instruction],
) {
  spec next = steps[..start] + ahead + [goal] + behind + steps[end..]

  require is_orderly(steps) and 0 <= start < end <= steps.size
  require is_orderly(ahead) and is_orderly(behind) and is_orderly([goal])
  require all_precede(ahead, behind) and all_precede(ahead, [goal]) and all_precede([goal], behind)
  require every range: Range {
    order.has_range(steps[start..end], range)
      == (order.has_range(ahead, range) or goal.ranges.has(range) or order.has_range(behind, range))
  }

  claim is_orderly(next) and has_same_ranges(next, steps)

  keeps_sides(steps, start, end, ahead)
  keeps_sides(steps, start, end, [goal])
  keeps_sides(steps, start, end, behind)
  appends(steps[..start], ahead)
  appends(steps[..start] + ahead, [goal])
  appends(steps[..start] + ahead + [goal], behind)
  appends(steps[..start] + ahead + [goal] + behind, steps[end..])
  appends(steps[..end], steps[end..])
}

// Steps that are made of the ranges in `start..end` still go between the others.
proof fn keeps_sides(steps: [Instruction], start: Int, end: Int, middle: [Instruction]) {
  require order.is_in_order(steps) and 0 <= start < end <= steps.size
  require every range: Range {
    if order.has_range(middle, range) { order.has_range(steps[start..end], range) }
  }

  claim all_precede(steps[..start], middle) and all_precede(middle, steps[end..])

  prove every step in middle {
    every range in step.ranges {
      order.has_range(middle, range) and any i in start..end { steps[i].ranges.has(range) }
    }
  }
}

proof fn appends(a: [Instruction], b: [Instruction]) {
  claim every range: Range {
    order.has_range(a + b, range) == (order.has_range(a, range) or order.has_range(b, range))
  }

  claim is_orderly(a + b) == (is_orderly(a) and is_orderly(b) and all_precede(a, b))
}
