// A section's outline as the law stands, and how it's read from text.
part labels, proofs/outline

import printf
import unicode
import ./levels { Designation, Id, Level, Number }
import ./references { Phrase }
import ./scanning { from_word, is_in_word, up_to }

pub data Provision {
  heading: Text,
  // What follows the heading on its line, if the outline is read for conforming.
  text: Text,
  // The references, the ranges and the likes of "this subsection" in its `words`, if the outline is
  // read for conforming.
  phrases: List<Phrase> = [],
  designation: Designation,
  // The gaps in a list divide it into blocks, and each goes by its first number.
  block: Number,
} where block <= designation.number

// Returns all of its line that follows the designation.
pub fn Provision.words(self) -> Text { @heading + heading_end + @text }

// The provisions are in reading order, and each one's position is its Id.
pub type Outline {
  pub readonly title: Text = "",
  // Whether its cross-references are to be amended too.
  pub readonly conforms: Bool = false,
  pub readonly provisions: List<Provision> = [],
  // The last provision of each list, by its parent.
  last_ids: Map<Id?, Id> = Map(),
}
  // The numbers in each list go up, so no two provisions have the same designation.
  claim every j, later in @provisions {
    every i in 0..j { can_follow(@provisions[i], later) }
  }
  // A block starts wherever the number before is missing.
  claim every provision in @provisions {
    Designation { parent, number, .. } = provision.designation
    (provision.block == number) == not has_number(@provisions, parent, number - 1)
      and has_number(@provisions, parent, provision.block)
  }
  claim every at, provision in @provisions {
    @last_ids.get(provision.designation.parent) is some(last) and at <= last
  }
  claim every parent, last in @last_ids {
    last < @provisions.size and @provisions[last].designation.parent == parent
  }
  // Each provision's parent is the last one before it that's of a higher level, and the
  // provisions of one list have one level.
  claim every at, provision in @provisions { fits(@provisions, at, provision.designation) }

pub spec fn has_number(provisions: [Provision], parent: Id?, number: Int) -> Bool {
  any each in provisions {
    each.designation.parent == parent and each.designation.number == number
  }
}

// In one list, a later provision has a higher number, and is in the same block or one past a gap.
pub spec fn can_follow(earlier: Provision, later: Provision) -> Bool {
  if earlier.designation.parent == later.designation.parent {
    earlier.designation.number < later.designation.number
      and (earlier.block == later.block or earlier.designation.number + 1 < later.block)
  }
}

// Whether a provision with this designation can come after the first `at` of these.
pub spec fn fits(provisions: [Provision], at: Int, designation: Designation) -> Bool {
  Designation { level, parent, .. } = designation
  (parent is none or (parent is some(id) and id < at)) and every i, earlier in provisions {
    if i < at {
      (if i >= designation.list_rank() {
        level.is_below(earlier.designation.level) == (parent == i)
      }) and (if earlier.designation.parent == parent { earlier.designation.level == level })
    }
  }
}

pub table Problem | message: LogLine {
  no_designation  | "expected a designation and a heading, as in (a) In general"
  no_heading      | "this provision has no heading"
  two_provisions  | "this line has two designations, and each needs a line and a heading of its own"
  shared_line     | "each provision needs its own line, though repealed ones may be left out"
  run_in_above    | "the first provision of this list needs a line of its own"
  misaligned      | "this line doesn't line up with the provisions above it"
  stray_indent    | "this designation would follow the one that it's under, so check the indentation"
  no_sequence     | "this designation is in no level's sequence"
  no_level        | "this isn't a designation of any level that can go here"
  mixed_levels    | "this designation isn't of the same level as the one it lines up with"
  out_of_order    | "this designation doesn't come after the one it lines up with"
}

pub data InvalidLine { line_number: Int, problem: Problem }
pub data NoProvisions {}

// A provision that later lines may be inside of, or follow.
type Open { id: Id, indent: Int, level: Level }

const tab_width = 8
const heading_end = ".—"

// The longer ones come first, so that each counts once. "\x0c" is a page break.
const line_breaks: List<Text> = [
  "\r\n",
  "\r",
  "\n\x0c",
  "\x0c",
  "\x0b",
  "\u{85}",
  "\u{2028}",
  "\u{2029}",
]

// Reads a line for each provision, indented below its parent. The first line may be a title.
// If it `conforms`, a provision's text may follow its heading.
pub fn parse(text: Str, conforms: Bool = false) -> Outline {
  plain = with_plain_breaks(text)
  lines = plain.lines()
  var outline = Outline { conforms }, open = List<Open>()
  for index, line in lines {
    // So a new provision can only go in a list that's still open, which keeps the outline nested.
    invariant is_open(open, outline.provisions)

    content = unicode.trim(line)
    if content.is_empty() { continue }
    if outline.title.is_empty() and outline.provisions.is_empty() and not content.starts_with("(") {
      outline.title = clean_heading(content)
      continue
    }

    if open.last() is some(above) and outline.is_stray(line, above, lines[index + 1..]) {
      fail InvalidLine { line_number: index + 1, problem: :stray_indent }
    }

    outline.read_line(content, indent_of(line), edit open) catch problem {
      fail InvalidLine { line_number: index + 1, problem }
    }
  }

  if outline.provisions.is_empty() { fail NoProvisions {} }
  outline
}

fn with_plain_breaks(text: Str) -> Text {
  var plain = Text(text)
  for line_break in line_breaks { plain = plain.replace(line_break, "\n") }
  plain
}

// Returns a heading as one trimmed line that's safe to print.
pub fn clean_heading(text: Str) -> Text {
  printf.replace_control_chars(unicode.trim(text).replace("\t", " "))
}

fn Outline.read_line(edit self, content: Str, indent: Int, edit open: List<Open>) {
  proved require is_open(open, @provisions)
  claim if succeeds { is_open(open, @provisions) }

  (start, text) = if @conforms { content.cut_text(heading_end) } else { (content, none) }
  (label, heading) = split_label(start)
  likeliest = likeliest_level(label) else fail Problem.no_sequence

  var sibling: Open? = none
  while open.last() is some(last) and last.indent >= indent {
    invariant open.size <= (old open).size and open == (old open)[..open.size]
    invariant sibling == (old open).get(open.size)

    sibling = open.pop()
  }

  if sibling is some(before) and before.indent != indent { fail Problem.misaligned }

  parent = open.last()
  level = sibling?.level else likeliest
  if parent is some(above) and not level.is_below(above.level) { fail Problem.no_level }
  number = level.number_of(label) else fail Problem.mixed_levels
  if sibling is none and number > 1 and @has_run_in(parent?.id, level.label(1)) {
    fail Problem.run_in_above
  }

  prove every each in open { level.is_below(each.level) }
  id = @add(heading, clean_heading(text else ""), Designation { level, parent: parent?.id, number })
  open.push(Open { id, indent, level })
}

fn Outline.add(edit self, take heading: Text, take text: Text, designation: Designation) -> Id {
  proved require fits(@provisions, @provisions.size, designation)

  var block = designation.number
  if @last_ids.get(designation.parent) is some(id) {
    last = @provisions[id]
    if designation.number <= last.designation.number { fail Problem.out_of_order }
    if designation.number - 1 == last.designation.number { block = last.block }
  }

  var provision = Provision { heading, text, designation, block }
  if @conforms {
    provision.phrases = references.find_phrases(provision.words())
  }

  @last_ids[designation.parent] = @provisions.size
  @provisions.push(provision)
  @provisions.size - 1
}

fn indent_of(line: Str) -> Int {
  var columns = 0
  for char in line.chars {
    if not char.is_space() { break }
    columns += if char == '\t' { tab_width - columns % tab_width } else { 1 }
  }

  columns
}

// Returns the labels from the section down to this designation, such as "(b)(2)(A)".
pub fn Outline.path(self, designation: Designation) -> Text {
  above = if designation.parent is some(id) { @path(@provisions[id].designation) } else { "" }
  above + designation.label()
}
