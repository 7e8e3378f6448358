// Finds the cross-references in a provision's words.
import unicode
import ./levels { Level }
import ./scanning { after_spaces, after_word, from_word, is_in_word, next_word, up_to }

pub data Path {
  // The words that lead up to it, as they're written, such as "Paragraphs " or ", and ".
  lead: Text,
  level: Level,
  // Such as "(c)" and "(2)".
  labels: List<Text>,
  // Whether it comes after "through", or what's read as that.
  ends_range: Bool = false,
} where labels.size > 0

// What comes after a reference's last path. The level is none in "of this section".
pub type Ending = plain | of_this(words: Text, level: Level?) | of_section | of_other

// How the words after a reference would bear on a path just before them. It's kept whatever the
// ending, since a full citation may take the reference's place.
pub type Sequel =
  | harmless
  | runs_on           // "thereof", or else "of" or a further path, perhaps after an aside
  | shared_of(Level)  // a joined reference to this level, whose "of" may be meant for both

// In "clauses (i) and (ii) of subparagraph (A) of paragraph (2)", the first two are `paths`, and
// the others are `holders`.
pub data Reference {
  // Its byte offset in the words that it was found in.
  start: Size,
  paths: List<Path>,
  holders: List<Path> = [],
  ending: Ending = :plain,
  sequel: Sequel = :harmless,
}

// Whether it may name provisions other than those that its own words lead to.
pub fn Reference.is_unclear(self) -> Bool {
  match @ending {
    :of_this(_, _) | :of_section => false
    :of_other => true
    :plain => match @sequel {
      :harmless => false
      :runs_on => true
      :shared_of(level) => @holders.is_empty() and level == @paths[0].level
    }
  }
}

pub fn Reference.words(self) -> Text {
  var words = ""
  for path in @paths { words.add(path.words()) }
  for path in @holders { words.add(path.words()) }
  if @ending is :of_this(these, _) { words.add(these) }
  words
}

fn Reference.end(self) -> Size { @start + @words().size }

fn Path.words(self) -> Text { @lead + @labels.join("") }

// Words that are flagged whole, if at all.
pub type Phrase =
  | single(Reference)
  // As in "paragraph (2) through paragraph (4)". Each end after the first follows a "through".
  | range(words: Text, ends: List<Reference>)
  // "This" and a level's name, which aren't part of a reference.
  | this(words: Text, level: Level)

pub fn Phrase.words(self) -> Text {
  match self {
    :single(reference) => reference.words()
    :range(words, _) | :this(words, _) => words
  }
}

// Returns a range's end by its position, or else the phrase's only reference.
pub fn Phrase.reference(self, at: Size) -> read Reference {
  match self {
    :single(only) => only
    :range(_, ends) => ends[at]
    :this(_, _) => panic("it has no reference")
  }
}

// Returns the phrases in order.
pub fn find_phrases(text: Str) -> List<Phrase> {
  found = find_all(text)
  var phrases = List<Phrase>(), first: Size = 0, done: Size = 0
  for at, reference in found {
    if found.get(at + 1) is some(next) and is_range(reference, next, text) { continue }
    (start, end) = (found[first].start, reference.end())
    phrases.append(find_this(text[done..start]))
    if at == first {
      phrases.push(:single(reference))
    } else {
      phrases.push(:range(text[start..end], found[first..at + 1]))
    }

    first = at + 1
    done = end
  }

  phrases + find_this(text[done..])
}

// The text has no reference in it, so none of these ends one or has a path after it.
fn find_this(text: Str) -> List<Phrase> {
  var phrases = List<Phrase>(), rest = from_word(text)
  while not rest.is_empty() {
    (word, after) = next_word(rest)
    if word == "this" {
      (name, after_name) = next_word(after)
      if Level.from_name(name) is some(level) {
        phrases.push(:this(up_to(rest, after_name), level))
      }
    }

    rest = from_word(after)
  }

  phrases
}

fn is_range(first: Reference, last: Reference, text: Str) -> Bool {
  first.paths[0].level == last.paths[0].level
    and [first, last].all(end => not end.is_unclear() and end.ending is not :of_section)
    and read_link(text[first.end()..last.start]) is some((:through, ""))
}

// Returns the references in order, including those to other sections. No two overlap.
pub fn find_all(text: Str) -> List<Reference> {
  var found = List<Reference>(), rest = text
  loop {
    rest = from_word(rest)
    if rest.is_empty() { break }
    if read(rest, text.size - rest.size) is some(reference) {
      rest = rest[reference.words().size..]
      found.push(reference)
    } else {
      rest = next_word(rest).1
    }
  }

  // The last goes first, since an unclear reference may leave the one before it unclear too.
  for at in reverse 0..found.size {
    found[at].sequel = read_sequel(text, found[at].end(), found.get(at + 1))
  }

  found
}

// Returns the text with a space in place of each reference.
pub fn without_references(text: Str) -> Text {
  var outside = "", from: Size = 0
  for reference in find_all(text) {
    outside.add("{text[from..reference.start]} ")
    from = reference.end()
  }

  outside + text[from..]
}

// Returns what's left, if the text starts with a path and any that are joined to it.
pub fn after_paths(text: Str) -> Str? {
  var rest = (try read_labels(text)).1
  while after_joined_path(rest) is some(after) { rest = after }
  rest
}

// Returns what's left, if the text starts by joining a path to one before it, as " to (d)" does.
pub fn after_joined_path(text: Str) -> Str? { read_labels((try read_link(text)).1)?.1 }

// Reads the reference that the text starts with.
fn read(text: Str, start: Size) -> Reference? {
  (paths, after_last) = try read_paths(text, text)
  var holders = List<Path>(), rest = after_last
  while after_word(rest, "of") is some(object) {
    some(([holder], after)) = read_paths(rest, object)
      else return Reference { start, paths, holders, ending: read_ending(rest, object) }
    holders.push(holder)
    rest = after
  }

  Reference { start, paths, holders }
}

// `object` is what's left of the text after its "of".
fn read_ending(text: Str, object: Str) -> Ending {
  if after_word(object, "section") is not none { return :of_section }
  noun = after_word(object, "this") else return :of_other
  (name, rest) = next_word(noun)
  level = Level.from_name(name)
  is_division = name == "section" or level is not none

  // In "this subsection (b)", the last two words are a reference of their own.
  if not is_division or read_paths(noun, noun) is not none { return :of_other }
  :of_this(up_to(text, rest), level)
}

// Reads what comes after the reference that stops at `end`. `next` is the one after it in the text.
fn read_sequel(text: Str, end: Size, next: read Reference?) -> Sequel {
  rest = text[end..]
  if next_word(rest).0 is "thereof" | "therein" or starts_with_of_or_path(rest) { return :runs_on }
  if after_aside(rest) is some(after) and starts_with_of_or_path(after_spaces(after)) {
    return :runs_on
  }

  second = next else return :harmless
  is_joined = read_link(rest) is some((_, after)) and second.start == text.size - after.size
  has_of = not second.holders.is_empty() or second.ending is :of_section
  if is_joined and (has_of or second.is_unclear()) {
    :shared_of(second.paths[0].level)
  } else {
    :harmless
  }
}

fn starts_with_of_or_path(text: Str) -> Bool {
  after_word(text, "of") is not none or read_labels(read_link(text)?.1 else text) is not none
}

// An aside is in parentheses, which may nest, or is words with no parentheses between two commas.
fn after_aside(text: Str) -> Str? {
  aside = after_spaces(text)
  if aside.strip_prefix(",") is some(opened) {
    (words, rest) = unicode.split_prefix_where(opened, char => char is not ',' | '(' | ')')
    return if after_spaces(words).is_empty() { none } else { rest.strip_prefix(",") }
  }

  if not aside.starts_with("(") { return none }
  var depth = 0
  for at, byte in aside.bytes {
    if byte == '(' { depth += 1 }
    if byte == ')' { depth -= 1 }
    if depth == 0 { return aside[at + 1..] }
  }

  none
}

// Reads a level's name and its paths from `named`, which is the end of `text`. Returns them with
// what's left.
fn read_paths(text: Str, named: Str) -> (List<Path>, Str)? {
  (name, after_name) = next_word(named)
  level = try Level.from_name(name.trim_suffix("s"))

  // Without a space, it's more likely to be "subsection(s)".
  first = after_spaces(after_name)
  if first.size == after_name.size { return none }
  (labels, after_first) = try read_labels(first)

  var paths: List<Path> = [Path { lead: up_to(text, first), level, labels }], rest = after_first
  while read_link(rest) is some((link, next)) and read_labels(next) is some((more, after)) {
    paths.push(Path { lead: up_to(rest, next), level, labels: more, ends_range: link is :through })
    rest = after
  }

  (paths, rest)
}

// An en dash, and the plain, typographic and non-breaking hyphens.
const range_dashes: List<Text> = ["–", "-", "\u{2010}", "\u{2011}"]

// What joins two paths: a comma, "and" or the like, or else what's read as "through".
type Link = series | through

// Returns the link that the text starts with, and what's left.
fn read_link(text: Str) -> (Link, Str)? {
  after_comma = after_spaces(text).strip_prefix(",")
  link = after_spaces(after_comma else text)
  for dash in range_dashes {
    if link.strip_prefix(dash) is some(rest) { return (:through, after_spaces(rest)) }
  }

  (word, rest) = next_word(link)
  match word {
    "through" | "to" => (:through, after_spaces(rest))
    "and" if rest.starts_with("/") => (:series, after_spaces(try after_word(rest[1..], "or")))
    "and" | "or" | "nor" => (:series, after_spaces(rest))
    else => (:series, after_spaces(try after_comma))
  }
}

fn read_labels(text: Str) -> (List<Text>, Str)? {
  var labels = List<Text>(), rest = text
  while leading_path_label(rest) is some(label) {
    labels.push(label)
    rest = rest[label.size..]
  }

  if labels.is_empty() { none } else { (labels, rest) }
}

// The likes of (2A) count, so that they're flagged, but a word such as (optional) doesn't.
fn leading_path_label(text: Str) -> Str? {
  opened = try text.strip_prefix("(")
  (inside, after) = unicode.split_prefix_where(opened, char => is_in_word(char) or char == '-')
  label = up_to(text, try after.strip_prefix(")"))
  is_label = inside.bytes.any(byte => byte.is_digit()) or levels.is_in_a_sequence(label)
  if is_label { label } else { none }
}
