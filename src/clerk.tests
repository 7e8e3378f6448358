// A clerk who reads the instructions as they're printed, and carries them out on a tree. It calls
// nothing of the program's, so that it checks the wording as well as the plan.

pub data Node {
  heading: Text,
  level: Text,
  number: Int,
  children: List<Size> = [],
  // The level of its children, which is still known when all of them are gone.
  inner_level: Text = "",
  is_struck: Bool = false,
  is_inserted: Bool = false,
  is_redesignated: Bool = false,
  // If a mark put it here, a provision that the outline has in the block that it joined.
  joined: Size? = none,
  // The number of the instruction that struck or inserted it.
  instruction: Size? = none,
}

// The first node is the section.
pub data Law { nodes: List<Node> = [Node { heading: "", level: "section", number: 0 }] }

// Provisions that an instruction names.
type Span { parent: Size, level: Text, first: Int, last: Int }

// One printed range. A strike has no `to`, and an insertion has no `from`.
type Printed { from: Span?, to: Span? }

pub const level_names: List<Text> = [
  "subsection", "paragraph", "subparagraph", "clause", "subclause", "item", "subitem",
]

const roman_units = ["", "i", "ii", "iii", "iv", "v", "vi", "vii", "viii", "ix"]
const roman_tens = ["", "x", "xx", "xxx", "xl", "l", "lx", "lxx", "lxxx", "xc"]

pub fn label(level: Str, number: Int) -> Text {
  letter = "{Char(u8('a' + (number - 1) % 26))}"
  laps = (number - 1) / 26
  written = match level {
    "paragraph" => "{number}"
    "subsection" | "subparagraph" => letter.repeat(laps + 1)
    "item" | "subitem" => letter.repeat(laps + 2)
    else => "c".repeat(number / 100) + roman_tens[number / 10 % 10] + roman_units[number % 10]
  }

  is_capital = level is "subparagraph" | "subclause" | "subitem"
  "({if is_capital { written.upper_ascii() } else { written }})"
}

fn number_of(level: Str, written: Str) -> Int {
  for number in 1..400 {
    if label(level, number) == written { return number }
  }

  panic("{written} isn't the designation of a {level}")
}

fn Node.is_changed(self) -> Bool { @is_inserted or @is_redesignated }

pub fn Law.add(edit self, parent: Size, at: Size, take node: Node) -> Size {
  @nodes[parent].inner_level = node.level
  @nodes.push(node)
  @nodes[parent].children.insert(at, @nodes.size - 1)
  @nodes.size - 1
}

// Returns the parent of the provision with this heading, and its position there.
pub fn Law.locate(self, heading: Str) -> (Size, Size) {
  for parent, node in @nodes {
    if node.children.find_where(id => @nodes[id].heading == heading) is some(at) {
      return (parent, at)
    }
  }

  panic("no provision has that heading")
}

// Returns the path and the heading of each provision that isn't struck, in reading order.
pub fn Law.listing(self, parent: Size = 0, above: Str = "") -> List<(Text, Text)> {
  var lines = List<(Text, Text)>()
  for id in @nodes[parent].children {
    node = @nodes[id]
    if node.is_struck { continue }
    path = above + label(node.level, node.number)
    lines.push((path, node.heading))
    lines.append(@listing(id, path))
  }

  lines
}

// Carries out the instructions. It fails the test if one of them names a provision that isn't
// there, mixes levels or leaves two provisions with one designation, or if two ranges could merge.
pub fn Law.carry_out(edit self, instructions: [Text]) {
  var printed = List<Printed>()
  for at, instruction in instructions {
    ending = match instructions.size - at {
      1 => "."
      2 => "; and"
      else => ";"
    }

    numbered = instruction.strip_prefix("({at + 1}) ") else panic("it's misnumbered")
    printed.append(@follow(numbered.strip_suffix(ending) else panic("it ends wrongly"), at + 1))
    paths = @listing().map(((path, _)) => path)
    expect Set.of(paths).size == paths.size
  }

  for a in printed {
    for b in printed { expect not (runs_on(a.from, b.from) and runs_on(a.to, b.to)) }
  }
}

// Whether `later` starts just after `span` ends, or there's neither.
fn runs_on(span: Span?, later: Span?) -> Bool {
  (some(a), some(b)) = (span, later) else return span is none and later is none
  a.parent == b.parent and a.level == b.level and a.last + 1 == b.first
}

// Carries out one sentence, and returns its ranges.
fn Law.follow(edit self, sentence: Str, number: Size) -> List<Printed> {
  known = @nodes.size
  lines = sentence.lines()
  var words = lines[0].replace(",", "").words().map(word => Text(word))
  words.reverse()
  parent = if skip(edit words, "in") { @read_citation(edit words) } else { 0 }
  expect skip(edit words, "by")

  printed: List<Printed> = if skip(edit words, "striking") {
    span = @read_span(edit words, parent)
    at = @nodes[parent].children.find(@named(span)[0]) else panic("it was named")
    for id in @named(span) { @nodes[id].instruction = number }
    struck = @strike(span)
    if skip(edit words, "and inserting") {
      // The new provisions stand where the struck ones stood.
      [struck, @insert(edit words, parent, at, lines[1..])]
    } else {
      expect lines.size == 1
      [struck]
    }
  } else if lines.size > 1 {
    [@insert(edit words, parent, @read_position(edit words, parent), lines[1..])]
  } else {
    @redesignate(edit words, parent)
  }

  for edit added in @nodes[known..] { added.instruction = number }
  expect words.is_empty()
  printed
}

fn next(edit words: List<Text>) -> Text { words.pop() else panic("the instruction ends early") }

// Takes these words, if they come next.
fn skip(edit words: List<Text>, phrase: Str) -> Bool {
  count = phrase.words().count()
  if words.last_items(count).reversed().join(" ") != phrase { return false }
  words.truncate(words.size - count)
  true
}

fn Law.read_citation(self, edit words: List<Text>) -> Size {
  expect next(edit words) == @nodes[0].inner_level
  var id: Size = 0
  for piece in next(edit words).trim_suffix(")").split(')') {
    id = @nodes[id].children.first_where(
      child => label(@nodes[child].level, @nodes[child].number) == "{piece})"
    ) else panic("the parent isn't there")

    // A parent is cited as the law stands, and not as an earlier instruction has left it.
    expect not @nodes[id].is_changed()
  }

  id
}

fn Law.read_span(self, edit words: List<Text>, parent: Size) -> Span {
  noun = next(edit words)
  level = noun.trim_suffix("s")
  first = number_of(level, next(edit words))
  var last = first
  if noun != level {
    link = next(edit words)
    last = number_of(level, next(edit words))
    expect last > first and link == if last == first + 1 { "and" } else { "through" }
  }

  Span {
    parent: if skip(edit words, "of") { @read_citation(edit words) } else { parent },
    level,
    first,
    last,
  }
}

fn Law.named(self, span: Span) -> List<Size> {
  List.filled_by(span.last - span.first + 1, at => {
    @nodes[span.parent].children.first_where(
      id => @nodes[id].level == span.level and @nodes[id].number == span.first + at
    ) else panic("the provision isn't there")
  })
}

fn Law.strike(edit self, span: Span) -> Printed {
  ids = @named(span)
  expect ids.all(id => not @nodes[id].is_changed())
  @nodes[span.parent].children.retain(id => not ids.has(id))
  Printed { from: span, to: none }
}

fn Law.read_position(self, edit words: List<Text>, parent: Size) -> Size {
  if skip(edit words, "adding at the end") { return @nodes[parent].children.size }
  is_after = skip(edit words, "inserting after")
  expect is_after or skip(edit words, "inserting before")
  [neighbor] = @named(@read_span(edit words, parent)) else panic("it has several neighbors")
  expect skip(edit words, "(as so redesignated)") == @nodes[neighbor].is_redesignated
  expect skip(edit words, "(as so inserted)") == @nodes[neighbor].is_inserted
  (@nodes[parent].children.find(neighbor) else panic("it was named")) + Int(is_after)
}

fn Law.insert(edit self, edit words: List<Text>, parent: Size, at: Size, quoted: [Str]) -> Printed {
  expect skip(edit words, "the following:")
  level = @nodes[parent].inner_level
  var numbers = List<Int>()
  for offset, line in quoted {
    opened = line.strip_prefix("    “") else panic("it isn't quoted")
    expect opened.ends_with("”") == (offset == quoted.size - 1)
    (written, some(heading)) = opened.trim_suffix("”").cut(' ') else panic("it has no heading")
    number = number_of(level, written)
    numbers.push(number)
    expect number == numbers[0] + offset
    _ = @add(parent, at + offset, Node { heading, level, number, is_inserted: true })
  }

  last = numbers[0] + numbers.size - 1
  Printed { from: none, to: Span { parent, level, first: numbers[0], last } }
}

fn Law.redesignate(edit self, edit words: List<Text>, parent: Size) -> List<Printed> {
  is_joint = skip(edit words, "simultaneously")
  expect skip(edit words, "redesignating")
  var moves = List<(List<Size>, Span, Span)>()
  while words.last() is some(word) and word != "transferring" and word != "arranging" {
    from = @read_span(edit words, parent)
    expect skip(edit words, "as")
    to = @read_span(edit words, parent)
    moves.push((@named(from), from, to))
    expect from != to and from.last - from.first == to.last - to.first
    expect from.level == to.level and from.level == moves[0].1.level
    expect skip(edit words, "respectively") == (from.last > from.first)
    _ = skip(edit words, "and")
  }

  expect is_joint == (moves.size > 1)
  pronoun = if moves.sum(((ids, _, _)) => ids.size) == 1 { "it" } else { "them" }
  expect skip(edit words, "transferring {pronoun} accordingly")
    == moves.any(((_, from, to)) => from.parent != to.parent)
  for (ids, from, to) in moves {
    for offset, id in ids {
      expect not @nodes[id].is_changed()
      @nodes[id].number = to.first + offset
      @nodes[id].is_redesignated = true
    }

    if from.parent == to.parent { continue }
    expect @nodes[to.parent].inner_level == to.level
    @nodes[from.parent].children.retain(id => not ids.has(id))
    @nodes[to.parent].children.extend(ids)
  }

  while not words.is_empty() {
    _ = skip(edit words, "and")
    expect skip(edit words, "arranging the {moves[0].1.level}s")
    list = if skip(edit words, "of") { @read_citation(edit words) } else { parent }
    expect skip(edit words, "in order")
    @nodes[list].children = @nodes[list].children.sorted_by(id => @nodes[id].number)
  }

  moves.map(((_, from, to)) => Printed { from, to })
}
