// Builds sentences from parts, so that it knows which references are unclear without reading them.
// They're for a provision in subsection (a). It calls nothing of the program's.

// `shifted` is what it should say once a paragraph is inserted before (a)(1). It names the
// paragraphs `first` and `last`.
table Name | words: Str               | level: Str   | shifted: Str             | first: Int | last: Int {
  single   | "paragraph (2)"          | "paragraph"  | "paragraph (3)"          | 2          | 2
  several  | "PARAGRAPHS (1) AND (3)" | "paragraph"  | "PARAGRAPHS (2) AND (4)" | 1          | 3
  missing  | "paragraph (9)"          | "paragraph"  | ""                       | 9          | 9
  in_full  | "subsection (a)(1)"      | "subsection" | "subsection (a)(2)"      | 1          | 1
}

table Owner       | words: Str                           | is_quoted: Bool {
  holder          | " of subsection (a)"                 | true
  holder_here     | " of subsection (a) of this section" | true
  this_subsection | " of this subsection"                | true
  other_section   | " of section 5"                      | false
  unknown         | " of this Act"                       | false
}

table Aside      | words: Str                      | is_one: Bool {
  parentheses    | " (relating to fees)"           | true
  nested         | " (see section 7(a), (b)(1))"   | true
  commas         | ", as applicable,"              | true
  two_of_a_kind  | ", the State, after notice,"    | false
  one_of_each    | " (relating to fees), if any,"  | false
  commas_and_one | ", under section 7(a) as then," | false
  unclosed       | " (see section 7(a)"            | false
}

table Resumption | words: Str         | is_of_or_path: Bool {
  of             | " of such section" | true
  of_this        | " OF THIS SECTION" | true
  path           | " (4)"             | true
  comma_path     | ", (4)"            | true
  joined_path    | " and/or (4)"      | true
  range_end      | " to (4)"          | true
  verb           | " offers"          | false
  word           | " or (optional)"   | false
}

type Tail = thereof | therein | thereafter | aside(Aside, Resumption)

table Gap   | words: Str | may_join: Bool {
  comma     | ", "       | true
  comma_and | ", and "   | true
  either    | " or "     | true
  neither   | " nor "    | true
  through   | " to "     | true
  en_dash   | "–"        | true
  em_dash   | "—"        | false
  unless    | " unless " | false
}

// A reference, and all that comes before the next one.
pub data Mention { name: Name, owner: Owner?, tail: Tail?, gap: Gap }

pub fn text_of(mentions: [Mention]) -> Text {
  mentions
    .map(mention => {
      tail = match mention.tail {
        none => ""
        some(:thereof) => " thereof"
        some(:therein) => " Therein"
        some(:thereafter) => " thereafter"
        some(:aside(aside, resumption)) => aside.words + resumption.words
      }

      "{mention.name.words}{mention.owner?.words else ""}{tail}{mention.gap.words}"
    })
    .join("")
}

// Whether the reference that these start with is unclear, by the list in README.md.
fn is_unclear(mentions: [Mention]) -> Bool {
  first = mentions[0]
  if first.owner is not none and first.owner != :holder { return false }
  match first.tail {
    some(:thereof) | some(:therein) => true
    some(:thereafter) => false
    some(:aside(aside, resumption)) => aside.is_one and resumption.is_of_or_path
    none => {
      second = mentions.get(1) else return false
      has_of = second.owner is not none and second.owner != :this_subsection
      first.owner is none
        and first.gap.may_join
        and second.name.level == first.name.level
        and (has_of or is_unclear(mentions[1..]))
    }
  }
}

fn Mention.quoted_owner(self) -> Str {
  if @owner is some(owner) and owner.is_quoted { owner.words } else { "" }
}

fn Mention.quoted(self) -> Text { @name.words + @quoted_owner() }

type Outcome = ignored | flagged(reason: Text) | reworded(Text)

// Returns what should come of the first reference when a paragraph is inserted before (a)(1). If
// `is_moved`, (a)(2) also becomes (b)(3), and a new paragraph takes its place.
fn outcome(mentions: [Mention], is_moved: Bool) -> Outcome {
  first = mentions[0]
  if first.owner == :other_section { return :ignored }
  if first.owner == :unknown { return :flagged("unclear_of") }
  if is_unclear(mentions) { return :flagged("unclear") }
  has_holder = first.owner is some(:holder | :holder_here)
  if first.name is :missing or (first.name is :in_full and has_holder) {
    return :flagged("not_in_outline")
  }

  if is_moved and first.name is :single {
    amended = [Mention { ..first, name: :in_full, owner: none }] + mentions[1..]
    return if is_unclear(amended) {
      :flagged("no_words_fit")
    } else {
      :reworded("subsection (b)(3)")
    }
  }

  :reworded(first.name.shifted + first.quoted_owner())
}

// Whether the first two are the ends of a range.
fn starts_range(mentions: [Mention]) -> Bool {
  [first, second, ..] = mentions else return false
  first.tail is none
    and first.gap is :through | :en_dash
    and first.name.level == second.name.level
    and [0, 1].all(at => {
      mentions[at].owner is not some(:other_section | :unknown) and not is_unclear(mentions[at..])
    })
}

// Returns the old and new words of each edit, and the words and the reason of each flag.
pub fn findings(mentions: [Mention], is_moved: Bool) -> (List<(Text, Text)>, List<(Text, Text)>) {
  var edits = List<(Text, Text)>(), flags = List<(Text, Text)>(), start: Size = 0
  for last in 0..mentions.size {
    if starts_range(mentions[last..]) { continue }
    var reasons = List<Text>(), changes = List<(Text, Text)>()
    for at in start..=last {
      if at > start and mentions[at - 1].name.last > mentions[at].name.first {
        reasons.push("backward")
      }

      match outcome(mentions[at..], is_moved) {
        :ignored => {}
        :flagged(reason) => reasons.push(reason)
        :reworded(new) => changes.push((mentions[at].quoted(), new))
      }
    }

    match reasons.min_by(reason => (reason != "not_in_outline", reason != "backward")) {
      some(reason) => flags.push((text_of(mentions[start..last]) + mentions[last].quoted(), reason))
      none => edits.append(changes)
    }

    start = last + 1
  }

  (edits, flags)
}
