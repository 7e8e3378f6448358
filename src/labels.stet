// The outline's checks on labels, such as "(b)": which one a line starts with, which level that's
// of, and whether a slip has hidden one from its list.
part of outline

// Returns a line's label and its heading.
fn split_label(content: Str) -> (Str, Text) {
  label = leading_parenthetical(content) else fail Problem.no_designation
  heading = clean_heading(content[label.size..])
  if heading.is_empty() { fail Problem.no_heading }
  if leading_parenthetical(heading) is some(second) and levels.is_in_a_sequence(second) {
    fail Problem.two_provisions
  }

  if references.after_joined_path(heading) is not none { fail Problem.shared_line }
  (label, heading)
}

// Returns what the text starts with in parentheses. It may be anything, so that a line such as
// "(see note) Grants" can be refused for its label, and not for having none.
fn leading_parenthetical(text: Str) -> Str? {
  if text.starts_with("(") { text[..(try text.find(')')) + 1] } else { none }
}

// A list's first label settles its level, as the one in whose sequence it comes earliest. So a list
// that starts at (i) has clauses, and one that starts at (c) has subsections. The parent has no
// say, or a subsection (c) that's indented by mistake would pass for the hundredth clause.
fn likeliest_level(label: Str) -> Level? {
  readings = Level.all.filter_map(level => level.number_of(label).map(number => (level, number)))
  readings.min_by(((_, number)) => number).map(((level, _)) => level)
}

// Whether this line would be alone in a list under `above`, with the designation that comes after
// that provision's, and which its list lacks. It looks ahead, so that the line is reported before
// any that seem wrong only because they're inside it.
fn Outline.is_stray(self, line: Str, above: Open, later: [Str]) -> Bool {
  indent = indent_of(line)
  if indent <= above.indent { return false }
  label = above.level.label(@provisions[above.id].designation.number + 1)
  if not starts_with_label(line, label) { return false }

  next = later.first_where(each => not unicode.trim(each).is_empty() and indent_of(each) <= indent)
    else return true
  is_alone = indent_of(next) <= above.indent
  is_in_parents_list = indent_of(next) == above.indent and starts_with_label(next, label)
  is_alone and not is_in_parents_list
}

fn starts_with_label(line: Str, label: Str) -> Bool { unicode.trim(line).starts_with(label) }

// Whether the line that a list is under has this label in it, and isn't citing it. Statutes often
// start a list on that line, as in "SEC. 204. (a) Definitions", and its first number then only
// looks free.
fn Outline.has_run_in(self, parent: Id?, label: Str) -> Bool {
  above = @provisions[parent else return is_run_into_heading(@title, label)]
  is_run_into_heading(above.heading, label) or is_run_into_text(above.text, label)
}

// A title or a heading needn't end with punctuation, so a provision that's run into one may be
// stuck to its last word, as in "Definitions(1) One". A label is only taken to be cited if it's in
// a reference, or follows a number.
fn is_run_into_heading(heading: Str, label: Str) -> Bool {
  without_cited_paths(references.without_references(heading)).contains(label)
}

// In text, a list starts after a space or punctuation, as in "shall—(1) report". So a label that's
// stuck to any word or closing parenthesis is taken to be cited too.
fn is_run_into_text(text: Str, label: Str) -> Bool {
  outside = references.without_references(text)
  pieces = outside.split_text(label)
  pieces[..pieces.size - 1].any(before => {
    unicode.split_suffix_where(before, char => is_in_word(char) or char == ')').1.is_empty()
  })
}

// Leaves out the paths that follow a number, as in "5(b)(1) and (2)" or "IV(1)".
fn without_cited_paths(heading: Str) -> Text {
  var kept = "", rest = heading
  while not rest.is_empty() {
    (word, after) = unicode.split_prefix_where(from_word(rest), is_in_word)
    kept.add(up_to(rest, after))
    is_number = word.get(0) is some('0'..='9') or levels.is_in_a_sequence("({word})")
    rest = if is_number { references.after_paths(after) else after } else { after }
  }

  kept
}
