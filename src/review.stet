// What the drafter checks before pasting: each provision's old and new designation, the
// instructions and the flags.
import ./conform
import ./draft { Draft }
import ./levels { Designation, Id }
import ./wording

// `carried` keeps its own designation, but is inside a provision that gets a new one.
pub type Fate = unchanged | carried | redesignated | moved | inserted | struck

// The paths are whole designations, such as "(b)(2)".
pub data Line { heading: Text, old_path: Text?, new_path: Text?, fate: Fate }

// A provision goes by its old designation, which no mark changes.
pub fn Line.path(self) -> Text { @old_path else "(new)" }

pub fn Line.title(self) -> Text { "{@path()} {@heading}" }

pub type Review {
  pub readonly draft: Draft,
  // One for each of the draft's rows.
  pub readonly lines: List<Line>,
  // The positions of the lines that the amendment affects.
  pub readonly affected: List<Size>,
  // The length of the longest path in those lines.
  pub readonly path_width: Size,
  pub readonly instructions: List<Text>,
  // A line for each reference that's left to the drafter.
  pub readonly flags: List<Text>,
}

pub fn Review.new(take amended: Draft) -> Review {
  claim identical(result.draft, old amended)
  claim result.instructions == wording.instructions(old amended, conform.check(old amended).edits)
  claim result.lines.size == result.draft.rows.size
  claim every at in 0..result.lines.size {
    shows(result.lines, result.affected, result.draft, (old amended).numbering(), at)
  }

  numbering = amended.numbering()
  var new_paths = Map<Id, Text>(), lines = List<Line>(), affected = List<Size>()
  var path_width: Size = 0
  for at, row in amended.rows {
    invariant lines.size == at and every listed in affected { listed < at }
    invariant every done in 0..at { shows(lines, affected, amended, numbering, done) }
    invariant every done in 0..at { lines[done].new_path == new_paths.get(amended.rows[done].id) }
    invariant every id, _ in new_paths {
      any done in 0..at { amended.rows[done].id == id }
    }

    from = amended.existing(row.id)?.designation
    to = numbering.get(row.id)
    if to is some(given) {
      above = if given.parent is some(id) {
        new_paths.get(id) else panic("a parent comes first")
      } else {
        ""
      }

      new_paths[row.id] = above + given.label()
    }

    old_path = from.map(held => amended.outline.path(held))
    new_path = new_paths.get(row.id)
    fate: Fate = match (from, to) {
      (_, none) => :struck
      (none, _) => :inserted
      _ if row.is_moved => :moved
      _ if from != to => :redesignated
      _ if old_path != new_path => :carried
      else => :unchanged
    }

    if from != to or old_path != new_path {
      affected.push(at)
      path_width = max(path_width, max(old_path?.size else 0, new_path?.size else 0))
    }

    lines.push(Line { heading: row.heading, old_path, new_path, fate })
  }

  findings = conform.check(amended)
  Review {
    instructions: wording.instructions(amended, findings.edits),
    flags: findings.flags.map(flag => wording.word_flag(flag, amended.outline.value)),
    draft: amended,
    lines,
    affected,
    path_width,
  }
}

// Whether the line for row `at` has its heading and both its paths, and is listed just if it
// changes.
pub spec fn shows(
  lines: [Line],
  affected: [Size],
  amended: Draft,
  numbering: Map<Id, Designation>,
  at: Size,
) -> Bool {
  (some(line), some(row)) = (lines.get(at), amended.rows.get(at)) else return false
  from = amended.existing(row.id)?.designation
  to = numbering.get(row.id)
  line.heading == row.heading
    and affected.has(at) == (from != to or line.old_path != line.new_path)
    and (if from is some(held) {
      line.old_path == amended.outline.path(held)
    } else {
      line.old_path is none
    })
    and if to is some(given) {
      line.new_path is some(path)
        and (if given.parent is none { path == given.label() })
        and every i in 0..at {
          if given.parent == amended.rows[i].id {
            lines[i].new_path is some(above) and path == above + given.label()
          }
        }
    } else {
      line.new_path is none
    }
}
