// Checks the whole program with --conform. The proofreader carries out the conforming instructions,
// and works out for itself which references should be kept, reworded or flagged.
import random
import ./clerk { Law }
import ./drafter { Mark }
import ./helpers { draft_of, make }
import ./proofreader { Section }
import ./review { Review }
import ./sections
import ./wording

// Returns the instructions without their numbers and their final punctuation, which it checks.
fn sentences_of(worded: [Text]) -> List<Text> {
  List.filled_by(worded.size, at => {
    ending = match worded.size - at {
      1 => "."
      2 => "; and"
      else => ";"
    }

    expect worded[at].starts_with("({at + 1}) ") and worded[at].ends_with(ending)
    Text(worded[at].trim_prefix("({at + 1}) ").trim_suffix(ending))
  })
}

// Returns up to this many marks, each of which makes sense after those before it.
fn random_marks(law: Law, count: Int, edit rng: random.Rng) -> List<Mark> {
  var intended = copy law, marks = List<Mark>()
  for _ in 0..count {
    mark = drafter.random_mark(intended, edit rng)
    if drafter.make(edit intended, mark) { marks.push(mark) }
  }

  marks
}

fn expect_conformed(law: Law, marks: [Mark], edit rng: random.Rng) {
  before = Section(law)
  texts = before.random_texts(edit rng)
  var plain = draft_of(sections.outline_text(law))
  var amended = draft_of(before.outline_text(texts, edit rng), conforms: true)
  for mark in marks {
    make(edit plain, mark)
    make(edit amended, mark)
  }

  // The other instructions come last, just as they are without --conform.
  shown = Review(amended)
  (sentences, others) = (sentences_of(shown.instructions), wording.instructions(plain))
  edit_count = sentences.size - others.size
  expect sentences[edit_count..] == sentences_of(others)

  var new_texts = copy texts, enacted = copy law
  edited = sentences[..edit_count].map(sentence => before.follow(sentence, edit new_texts))
  enacted.carry_out(others)
  after = Section(enacted)

  var flags = List<Text>(), changed = List<Size>()
  for id, phrases in texts {
    new_phrases = new_texts.get(id) else panic("each has a text")
    expect new_phrases.size == phrases.size and (after.has(id) or new_phrases == phrases)
    if not after.has(id) { continue }
    for at, phrase in phrases {
      expected = proofreader.conformed(phrase, id, before, after)
      expect new_phrases[at] == (expected else phrase)
      new_ends = proofreader.ends_of(new_phrases[at])
      for position, end in proofreader.ends_of(phrase) {
        if new_ends[position] != end { changed.push(id) }
      }

      if expected is none {
        flags.push("in {before.citation(id)}, “{phrase.trim_suffix(" of the plan")}")
      } else if not phrase.ends_with(" of section 5") {
        expect after.meaning(new_phrases[at], id) == before.meaning(phrase, id)
        expect not proofreader.is_stranded(new_phrases[at], id, before, after)
      }
    }
  }

  expect edited == changed
  expect shown.flags.map(flag => proofreader.as_seen(flag.cut_text("”").0)) == flags
}

type FewMarks = Int where 0 <= it <= 6

test "each reference names what it did or is flagged, after random marks" (
  seed: u64,
  marks: FewMarks,
  has_gaps: Bool,
  is_sample: Bool,
) {
  var rng = random.new(seed)
  law = if is_sample {
    sections.sample_law(if has_gaps { 2 } else { 1 })
  } else {
    sections.random_law(has_gaps, edit rng)
  }

  drawn = random_marks(law, marks, edit rng)
  expect_conformed(law, drawn, edit rng)
}

test "each reference names what it did or is flagged, with every level from some level down" {
  top = each(0..7)
  var rng = random.new(u64(top))
  law = sections.ladder(top)
  for marks in 1..=4 {
    drawn = random_marks(law, marks, edit rng)
    expect_conformed(law, drawn, edit rng)
  }
}

test "each reference names what it did or is flagged, when its list moves under other levels" (
  seed: u64,
  is_after: Bool,
) {
  var rng = random.new(seed)
  (law, lists) = sections.forked_law(edit rng)
  marks = lists[0].map(heading => Mark.move(heading, is_after, lists[1][0]))
  expect_conformed(law, marks, edit rng)
}
