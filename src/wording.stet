// Spells out a draft's instructions in the style of a federal bill.
import ./amendment
import ./conform { Edit, Flag }
import ./draft { Draft }
import ./levels { Designation, Id }
import ./order { Instruction }
import ./outline { Outline }
import ./page { Member, Page }
import ./ranges { Range }

const first_ordinals: List<Text> = [
  "first", "second", "third", "fourth", "fifth", "sixth", "seventh", "eighth", "ninth", "tenth",
  "eleventh", "twelfth", "thirteenth", "fourteenth", "fifteenth", "sixteenth", "seventeenth",
  "eighteenth", "nineteenth",
]

const stems_of_tens: List<Text> = [
  "twent", "thirt", "fort", "fift", "sixt", "sevent", "eight", "ninet",
]

// Returns the instructions, numbered and punctuated as one list. The edits to references come
// first, while every provision still has its old designation.
pub fn instructions(amended: Draft, edits: [Edit] = []) -> List<Text> {
  claim result.size == edits.size + amendment.steps(amended, Page(amended)).size

  existing = amended.outline.value
  layout = Page(amended)
  var sentences = edits.map(each => word_edit(each, existing)), worded = List<Text>()
  sentences.append(word_steps(amendment.steps(amended, layout), existing, layout))
  for at, sentence in sentences {
    left = sentences.size - at - 1
    worded.push("({at + 1}) {sentence}{match left { 0 => "."; 1 => "; and"; else => ";" }}")
  }

  worded
}

pub fn word_flag(flag: Flag, existing: Outline) -> Text {
  "in {citation(existing, flag.citing)}, “{flag.words}” {flag.reason.message}"
}

fn word_edit(change: Edit, existing: Outline) -> Text {
  var sentence = "in {citation(existing, change.citing)}, "
  next = existing.provisions.get(change.citing + 1)?.designation
  if next is some(first) and first.parent == change.citing {
    sentence.add("in the matter preceding {span(first, 1)}, ")
  }

  sentence.add("by striking “{change.struck}” ")
  if change.appearance is some(count) { sentence.add("the {ordinal(count)} place it appears ") }
  sentence + "and inserting “{change.inserted}”"
}

fn ordinal(number: Int) -> Text {
  (tens, units) = (number / 10 % 10, number % 10)
  if number < 20 { return first_ordinals[number - 1] }
  if number < 100 {
    return stems_of_tens[tens - 2] + if units == 0 { "ieth" } else { "y-{ordinal(units)}" }
  }

  suffix = if tens != 1 and 1 <= units <= 3 { ["st", "nd", "rd"][units - 1] } else { "th" }
  "{number}{suffix}"
}

fn word_steps(steps: [Instruction], existing: Outline, layout: Page) -> List<Text> {
  claim result.size == steps.size

  arranging = layout.arranging_steps(steps)
  var sentences = List<Text>()
  for at, step in steps {
    action = match step.action() {
      :strike(range) => striking(range)
      :insertion(range) => "{where_to_insert(range, layout, steps)} {following(range, layout)}"
      :replacement(strike, insertion) =>
        "{striking(strike)} and inserting {following(insertion, layout)}"
      :redesignation => redesignation(step, existing, lists_arranged_by(at, arranging))
    }

    sentences.push("{opening(step, existing)}by {action}")
  }

  sentences
}

// Returns the likes of "in subsection (b), ", if the step stays in one provision's list.
fn opening(step: Instruction, existing: Outline) -> Text {
  parent = step.ranges[0].first.place().parent else return ""
  if stays_in_one_list(step) { "in {citation(existing, parent)}, " } else { "" }
}

fn stays_in_one_list(step: Instruction) -> Bool {
  parent = step.ranges[0].first.place().parent
  step.ranges.all(range => {
    [range.first.from, range.first.to].all(end => end is none or end?.parent == parent)
  })
}

fn striking(strike: Range) -> Text { "striking {span(strike.first.place(), strike.count)}" }

// Returns the parents of the lists that step `at` also puts in order.
fn lists_arranged_by(at: Size, arranging: Map<Id?, Size>) -> List<Id?> {
  var parents = List<Id?>()
  for parent, step in arranging {
    if step == at { parents.push(parent) }
  }

  parents
}

fn redesignation(step: Instruction, existing: Outline, arranged: [Id?]) -> Text {
  is_local = stays_in_one_list(step)
  sorted = step.ranges.map(ends_of).sorted_by(((from, _, _)) => (from.list_rank(), from.number))
  pairs = sorted.map(((from, to, count)) => {
    ends = [from, to].map(end => span(end, count) + of_parent(existing, end.parent, is_local))
    ends.join(" as ") + if count > 1 { ", respectively" } else { "" }
  })

  verb = if pairs.size > 1 { "simultaneously redesignating" } else { "redesignating" }
  var actions: List<Text> = ["{verb} {series(pairs)}"]
  if not is_local {
    is_one = step.ranges.sum(range => range.count) == 1
    actions.push("transferring {if is_one { "it" } else { "them" }} accordingly")
  }

  for parent in arranged {
    actions.push(
      "arranging the {step.ranges[0].level().name}s{of_parent(existing, parent, is_local)} in order"
    )
  }

  series(actions)
}

fn ends_of(range: Range) -> (Designation, Designation, Int) {
  (some(from), some(to)) = (range.first.from, range.first.to)
    else panic("a redesignation shares no instruction with a strike or an insertion")
  (from, to, range.count)
}

fn where_to_insert(insertion: Range, layout: Page, steps: [Instruction]) -> Text {
  (before, _, after) = layout.split_at(insertion)
  if before.last() is some(previous) { return "inserting after {neighbor(previous)}" }

  // Past a gap there may be other insertions, which haven't been made yet unless they're
  // replacements.
  next = after.first_where(
    member => member.from is not none or starts_replacement(member.to, steps)
  ) else return "adding at the end"
  "inserting before {neighbor(next)}"
}

fn starts_replacement(designation: Designation, steps: [Instruction]) -> Bool {
  steps.any(
    step => step.action() is :replacement(_, insertion) and insertion.first.to == designation
  )
}

fn following(insertion: Range, layout: Page) -> Text {
  (_, inserted, _) = layout.split_at(insertion)
  quoted = inserted.map(member => "\n    “{member.to.label()} {member.heading}")
  "the following:{quoted.join("")}”"
}

fn neighbor(member: Member) -> Text {
  span(member.to, 1) + match member.from {
    none => " (as so inserted)"
    some(from) if from != member.to => " (as so redesignated)"
    else => ""
  }
}

// Returns "paragraph (3)", "paragraphs (3) and (4)" or "paragraphs (3) through (5)".
fn span(first: Designation, count: Int) -> Text {
  if count == 1 { return "{first.level.name} {first.label()}" }
  last = first.level.label(first.number + count - 1)
  "{first.level.name}s {first.label()} {if count == 2 { "and" } else { "through" }} {last}"
}

// A local instruction begins by naming its parent, and needn't repeat it.
fn of_parent(existing: Outline, parent: Id?, is_local: Bool) -> Text {
  if not is_local and parent is some(id) { " of {citation(existing, id)}" } else { "" }
}

// A provision is cited by the highest level in its path, as in "subsection (b)(2)".
fn citation(existing: Outline, id: Id) -> Text {
  designation = existing.provisions[id].designation
  match designation.parent {
    some(parent) => citation(existing, parent) + designation.label()
    none => span(designation, 1)
  }
}

// Even two items get a comma, since each may have an "and" of its own.
fn series(items: [Text]) -> Text {
  if items.size == 1 { return items[0] }
  "{items[..items.size - 1].join(", ")}, and {items[items.size - 1]}"
}
