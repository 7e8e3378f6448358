// Why the instructions can be carried out safely. Each provision has its old designation until the
// one range that covers it is carried out, and its new one from then on.
part of plan

// What merging and ordering guarantee.
spec fn is_plan(instructions: [Instruction], changes: [Change]) -> Bool {
  is_numbering(changes)
    and order.is_in_order(instructions)
    and every instruction in instructions {
      every range in instruction.ranges { ranges.is_within(range, changes) }
    }
    and every change in changes {
      change.from == change.to or is_done(instructions, instructions.size, change)
    }
}

spec fn is_in(instruction: Instruction, change: Change) -> Bool {
  any range in instruction.ranges { ranges.covers(range, change) }
}

// Whether one of the first `done` instructions makes this change.
spec fn is_done(instructions: [Instruction], done: Int, change: Change) -> Bool {
  any i in 0..instructions.size { i < done and is_in(instructions[i], change) }
}

proof fn changes_once(instructions: [Instruction], changes: [Change], done: Int, change: Change) {
  require is_plan(instructions, changes) and changes.has(change) and 0 <= done <= instructions.size
  claim carry_out(instructions[..done], change)
    == place_of(if is_done(instructions, done, change) { change.to } else { change.from })
  decreases done

  if done == 0 { return }
  changes_once(instructions, changes, done - 1, change)
  last = instructions[done - 1]
  prove is_done(instructions, done, change)
    == (is_done(instructions, done - 1, change) or is_in(last, change))
  if not is_done(instructions, done - 1, change) and place_of(change.from) is some(place) {
    // A range that names a provision's old designation is that provision's own.
    prove every range in last.ranges {
      ranges.covers(range, change) == spans(range.first.from, range.count, place)
    }

    prove redesignated(last, place) == if is_in(last, change) { place_of(change.to) } else { place }
  }
}

// A designation is only given out once its old holder has left it.
proof fn is_vacated(
  instructions: [Instruction],
  changes: [Change],
  done: Int,
  a: Change,
  b: Change,
) {
  require is_plan(instructions, changes) and changes.has(a) and changes.has(b) and a != b
  require is_done(instructions, done, a) and not is_done(instructions, done, b)
  claim a.to is none or a.to != b.from
}

proof fn never_clashes(
  instructions: [Instruction],
  changes: [Change],
  done: Int,
  a: Change,
  b: Change,
) {
  require is_plan(instructions, changes) and changes.has(a) and changes.has(b)
  require 0 <= done <= instructions.size
  claim a == b
    or carry_out(instructions[..done], a) is none
    or carry_out(instructions[..done], a) != carry_out(instructions[..done], b)

  if a == b { return }
  changes_once(instructions, changes, done, a)
  changes_once(instructions, changes, done, b)
  if is_done(instructions, done, a) and not is_done(instructions, done, b) {
    // They could only clash if one had taken the designation that the other still has.
    is_vacated(instructions, changes, done, a, b)
  } else if is_done(instructions, done, b) and not is_done(instructions, done, a) {
    // The same holds the other way around.
    is_vacated(instructions, changes, done, b, a)
  }
}

proof fn waits_for_lower(
  instructions: [Instruction],
  changes: [Change],
  done: Int,
  range: Range,
  change: Change,
) {
  require is_plan(instructions, changes) and changes.has(change)
  require 0 <= done < instructions.size and instructions[done].ranges.has(range)
  require change.from is some(from) and range.level().is_below(from.level)
  claim carry_out(instructions[..done], change) == place_of(change.from)

  changes_once(instructions, changes, done, change)
  prove every i in 0..done {
    order.may_precede(instructions[i].ranges, instructions[done].ranges)
  }
}
