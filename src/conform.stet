// Decides which cross-references the marks leave wrong, and what each should say instead.
import ./draft { Draft }
import ./index { Index, Meaning, Reading }
import ./levels { Id, Level }
import ./references { Path, Phrase, Reference }

// Why a reference is left to the drafter.
pub table Reason | message: Str {
  unclear_of     | "is followed by an \"of\" that leaves it unclear"
  unclear        | "is followed by words that leave it unclear"
  not_in_outline | "names what is not in the outline"
  backward       | "has a \"through\" that doesn't run forward"
  struck         | "names what is struck"
  no_words_fit   | "can't be reworded to name the same provisions"
  displaced      | "would no longer name the same provision"
}

// What to do with a phrase. `reword` has each of its references as it should read, which for some
// of a range's ends may be as they were.
type Verdict = keep | reword(List<Reference>) | flag(Reason)

// A reference's old and new words, and where the old ones start in their line.
type Rewording { start: Size, struck: Text, inserted: Text }

// `appearance` says which of several in the line is struck, counting from 1 after the earlier
// edits.
pub data Edit { citing: Id, struck: Text, inserted: Text, appearance: Size? }

pub data Flag { citing: Id, words: Text, reason: Reason }

// Both are in the outline's order.
pub data Findings { edits: List<Edit> = [], flags: List<Flag> = [] }

pub fn check(amended: Draft) -> Findings {
  claim amended.outline.conforms or (result.edits.is_empty() and result.flags.is_empty())

  var found = Findings {}
  if not amended.outline.conforms { return found }
  (before, after) = (Index.of(amended.outline.value), Index(amended.numbering()))
  for citing, provision in amended.outline.provisions {
    if not after.has(citing) { continue }
    var changes = List<Rewording>()
    for phrase in provision.phrases {
      match decide(phrase, citing, before, after) {
        :keep => {}
        :reword(reworded) => for at, new in reworded {
          was = phrase.reference(at)
          if new != was {
            changes.push(Rewording { start: was.start, struck: was.words(), inserted: new.words() })
          }
        }
        :flag(reason) => found.flags.push(Flag { citing, words: phrase.words(), reason })
      }
    }

    if not changes.is_empty() {
      found.edits.append(edits_for(changes, citing, provision.words()))
    }
  }

  found
}

// `changes` are in the order in which they stand in `words`.
fn edits_for(take changes: List<Rewording>, citing: Id, words: Str) -> List<Edit> {
  // The line as it's seen after the edits so far. They end at `at` in it, and at `done` in `words`.
  var edits = List<Edit>(), line = as_seen(words), at: Size = 0, done: Size = 0
  for change in take changes {
    Rewording { start, struck, inserted } = take change
    (sought, put) = (as_seen(struck), as_seen(inserted))
    at += as_seen(words[done..start]).size
    done = start + struck.size
    edits.push(Edit { citing, struck, inserted, appearance: which_appearance(sought, at, line) })
    line = "{line[..at]}{put}{line[at + sought.size..]}"
    at += put.size
  }

  edits
}

// Whoever carries out an edit can't tell one space from another, or from several.
fn as_seen(words: Str) -> Text {
  var seen = ""
  for char in words.chars {
    if not char.is_space() {
      seen.push_char(char)
    } else if not seen.ends_with(" ") {
      seen.push(' ')
    }
  }

  seen
}

fn decide(phrase: Phrase, citing: Id, before: Index, after: Index) -> Verdict {
  match phrase {
    :single(reference) => decide_reference(reference, citing, before, after)
    :range(_, ends) => decide_range(ends, citing, before, after)
    :this(_, level) => if is_displaced(level, citing, before, after) {
      :flag(:displaced)
    } else {
      :keep
    }
  }
}

// New words are only proposed. They're used if they name the same provisions when they're read
// back.
fn decide_reference(reference: Reference, citing: Id, before: Index, after: Index) -> Verdict {
  // Unless it's flagged or ignored, the words that it's left with name what it named before.
  claim match result {
    :keep => reference.ending is :of_section
      or is_faithful(before.read(reference, citing), after.read(reference, citing))
    :reword(reworded) =>
      reworded is [new] and is_faithful(before.read(reference, citing), after.read(new, citing))
    :flag(_) => true
  }

  // One that's unclear is flagged as that, whatever the marks, and so is never reworded.
  claim reference.is_unclear() == (result is :flag(:unclear_of | :unclear))

  // Nor are new words unclear, given what comes after the old ones.
  claim if result is :reword([new]) { new.sequel == reference.sequel and not new.is_unclear() }

  // Unless it's flagged, it isn't left with "of this" and a level that the marks took it out of.
  claim match result {
    :keep => not is_stranded(reference, citing, before, after)
    :reword(reworded) => reworded is [new] and not is_stranded(new, citing, before, after)
    :flag(_) => true
  }

  // One that's still right is neither reworded nor flagged, unless it's unclear or stranded.
  claim if is_faithful(before.read(reference, citing), after.read(reference, citing)) {
    (result is :keep)
      == not (reference.is_unclear() or is_stranded(reference, citing, before, after))
  }

  // No path is left pointing at a provision that's gone, unless it's flagged or ignored.
  claim result is :flag(_)
    or reference.ending is :of_section
    or (before.read(reference, citing) is :names(meant)
      and every id in meant.named { after.has(id) })

  if reference.ending is :of_section { return :keep }
  if reference.ending is :of_other { return :flag(:unclear_of) }
  if reference.is_unclear() { return :flag(:unclear) }
  reading = before.read(reference, citing)
  can_keep_ending = not is_stranded(reference, citing, before, after)
  if can_keep_ending and reading is :names(was) and names_same(after.read(reference, citing), was) {
    return :keep
  }

  meant = still_nameable(reading, after) catch reason { return :flag(reason) }
  if can_keep_ending
      and with_new_paths(reference, meant, after) is some(new)
      and after.read(new, citing) is :names(now)
      and now == meant {
    return :reword([new])
  }

  if in_full(reference, meant, after) is some(new) and names_same(after.read(new, citing), meant) {
    return :reword([new])
  }

  :flag(:no_words_fit)
}

// Each end is kept or reworded by itself, but only if the range then names the same provisions.
fn decide_range(ends: [Reference], citing: Id, before: Index, after: Index) -> Verdict {
  // Unless it's flagged, the range names what it named before.
  claim if left_by(result, ends) is some(new) {
    is_faithful(before.read_range(ends, citing), after.read_range(new, citing))
  }

  // And each end is left as it would be by itself, so the claims on `decide_reference` hold of it.
  claim if left_by(result, ends) is some(new) {
    new.size == ends.size and every at, end in ends {
      match decide_reference(end, citing, before, after) {
        :keep => new[at] == end
        :reword(reworded) => reworded is [only] and new[at] == only
        :flag(_) => false
      }
    }
  }

  meant = still_nameable(before.read_range(ends, citing), after) catch reason {
    return :flag(reason)
  }

  var new_ends = List<Reference>()
  for end in ends {
    match take decide_reference(end, citing, before, after) {
      :keep => new_ends.push(end)
      :reword(new) => new_ends.append(new)
      :flag(_) => return :flag(:no_words_fit)
    }
  }

  if not names_same(after.read_range(new_ends, citing), meant) { return :flag(:no_words_fit) }
  if new_ends == ends { :keep } else { :reword(new_ends) }
}

// Returns the references that a verdict leaves in place of these, or none if it flags them.
spec fn left_by(verdict: Verdict, written: [Reference]) -> List<Reference>? {
  match verdict {
    :keep => written
    :reword(new) => new
    :flag(_) => none
  }
}

// Whether the marks change which provision of this level, if any, `citing` stands in.
fn is_displaced(level: Level, citing: Id, before: Index, after: Index) -> Bool {
  before.enclosing(citing, level) != after.enclosing(citing, level)
}

spec fn is_faithful(before: Reading, after: Reading) -> Bool {
  (:names(was), :names(now)) = (before, after) else return false
  was.named == now.named and was.between == now.between
}

fn names_same(read_back: Reading, meant: Meaning) -> Bool {
  read_back is :names(now) and now.named == meant.named and now.between == meant.between
}

// Returns what a reference or a range named before the marks, or fails with the Reason that no
// words could name that after them.
fn still_nameable(take reading: Reading, after: Index) -> Meaning {
  match take reading {
    :not_in_outline => fail Reason.not_in_outline
    :backward => fail Reason.backward
    :names(meant) => if is_struck(meant, after) { fail Reason.struck } else { meant }
  }
}

fn is_struck(meant: Meaning, after: Index) -> Bool {
  not meant.named.all(id => after.has(id))
    or meant.between.any(ids => not ids.all(id => after.has(id)))
}

// Whether it ends with the likes of "of this paragraph", and the marks leave it in none.
fn is_stranded(reference: Reference, citing: Id, before: Index, after: Index) -> Bool {
  reference.ending is :of_this(_, some(level))
    and before.enclosing(citing, level) is not none
    and after.enclosing(citing, level) is none
}

fn with_new_paths(reference: Reference, meant: Meaning, after: Index) -> Reference? {
  Reference {
    ..reference,
    paths: try redirected(reference.paths, meant.named, after),
    holders: try redirected(reference.holders, meant.holders, after),
  }
}

// Returns each path as it would now lead to its provision, from the level that it names.
fn redirected(paths: [Path], ids: [Id], after: Index) -> List<Path>? {
  var new_paths = List<Path>()
  for at, path in paths {
    if not after.has(ids[at]) { return none }
    lineage = after.lineage(ids[at])
    start = try lineage.find_where(place => place.level == path.level)
    new_paths.push(Path { ..path, labels: lineage[start..].map(place => place.label()) })
  }

  new_paths
}

// Returns the full citation, if it's a reference to one provision and that would be clear there.
fn in_full(reference: Reference, meant: Meaning, after: Index) -> Reference? {
  [id] = meant.named else return none
  lineage = after.lineage(id)
  level = lineage[0].level
  lead = "{with_capitals_of(reference.paths[0].lead, level.name)} "
  labels = lineage.map(place => place.label())
  full = Reference {
    ..reference,
    paths: [Path { lead, level, labels }],
    holders: [],
    ending: :plain,
  }

  if full.is_unclear() { none } else { full }
}

fn with_capitals_of(written: Str, name: Str) -> Text {
  if written == written.upper_ascii() { return name.upper_ascii() }
  if written[0] is 'A'..='Z' { name[..1].upper_ascii() + name[1..] } else { name }
}

// Returns which appearance of these words is the one at `at`, counting from 1, or none if it's the
// only one.
fn which_appearance(words: Str, at: Size, line: Str) -> Size? {
  claim if result is some(count) { count == appearances_before(at, words, line) + 1 }
  claim (result is none) == every other in 0..=line.size {
    other == at or not appears_at(line.bytes, words.bytes, other)
  }

  var count: Size = 1, from: Size = 0
  while line.bytes[from..].find_bytes(words) is some(offset) {
    invariant from <= at + 1 and count == appearances_before(min(from, at), words, line) + 1

    if from + offset > at { return count }
    if from + offset < at { count += 1 }
    from += offset + 1
  }

  if count > 1 { count } else { none }
}

spec fn appearances_before(end: Int, words: Str, line: Str) -> Int {
  if end <= 0 { return 0 }
  appearances_before(end - 1, words, line) + Int(appears_at(line.bytes, words.bytes, end - 1))
}
