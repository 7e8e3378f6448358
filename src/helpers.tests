import ./draft { Draft, Side }
import ./outline

pub fn draft_of(text: Str) -> Draft { Draft.new(outline.parse(text)) }

const example: [u8] = embed "../examples/references.txt"

// Returns the section that README.md conforms.
pub fn section_9() -> Text { example.utf8_lossy() }

// Returns the row that has this heading.
pub fn row(amended: Draft, heading: Str) -> Size {
  amended.rows.find_where(each => each.heading == heading) else panic("no such heading")
}

// Returns a draft with marks such as "strike B", "insert N after B" and "move C before A".
pub fn marked(text: Str, marks: [Str]) -> Draft {
  var amended = draft_of(text)
  for mark in marks {
    words = mark.words().list()
    side: Side = if words.has("after") { :after } else { :before }
    match words {
      ["strike", heading] => amended.toggle_struck(row(amended, heading))
      ["insert", heading, _, neighbor] => _ = amended.insert(heading, side, row(amended, neighbor))
      ["move", heading, _, neighbor] =>
        _ = amended.move(row(amended, heading), side, row(amended, neighbor))
      else => panic("no such mark")
    }
  }

  amended
}
