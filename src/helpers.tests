import ./draft { Draft, Side }
import ./drafter { Mark }
import ./outline

pub fn draft_of(text: Str, conforms: Bool = false) -> Draft {
  Draft.new(outline.parse(text, conforms))
}

const grants: [u8] = embed "../examples/grants.txt"
const references: [u8] = embed "../examples/references.txt"

// Returns the section in README.md's first example.
pub fn section_204() -> Text { grants.utf8_lossy() }

// Returns the section that README.md conforms.
pub fn section_9() -> Text { references.utf8_lossy() }

// Returns a small section whose first paragraph has this text.
pub fn with_scope(text: Str) -> Text {
  """
    (a) Grants
        (1) Scope.—{text}
        (2) Filing
        (3) Maps
        (4) Waiver
    (b) Oversight
        (1) Audits
    """
}

// Returns the row that has this heading.
pub fn row(amended: Draft, heading: Str) -> Size {
  amended.rows.find_where(each => each.heading == heading) else panic("no such heading")
}

// Returns a draft with marks such as "strike B", "insert N after B" and "move C before A".
pub fn marked(text: Str, marks: [Str], conforms: Bool = false) -> Draft {
  var amended = draft_of(text, conforms)
  for words in marks { make(edit amended, read_mark(words)) }
  amended
}

fn read_mark(words: Str) -> Mark {
  match words.words().list() {
    ["strike", heading] => :strike(heading)
    ["insert", heading, "before", neighbor] => :insert(heading, false, neighbor)
    ["insert", heading, "after", neighbor] => :insert(heading, true, neighbor)
    ["move", heading, "before", neighbor] => :move(heading, false, neighbor)
    ["move", heading, "after", neighbor] => :move(heading, true, neighbor)
    else => panic("no such mark: {words}")
  }
}

// Makes a mark on the program's draft, as `drafter.make` does on the model.
pub fn make(edit amended: Draft, mark: Mark) {
  match mark {
    :strike(heading) => amended.toggle_struck(row(amended, heading))
    :insert(heading, is_after, neighbor) =>
      _ = amended.insert(heading, side(is_after), row(amended, neighbor))
    :move(heading, is_after, neighbor) =>
      _ = amended.move(row(amended, heading), side(is_after), row(amended, neighbor))
  }
}

fn side(is_after: Bool) -> Side {
  if is_after { :after } else { :before }
}
