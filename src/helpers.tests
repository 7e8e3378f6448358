import ./draft { Draft }
import ./outline

pub fn draft_of(text: Str) -> Draft { Draft.new(outline.parse(text)) }

const example: [u8] = embed "../examples/references.txt"

// Returns the section that README.md conforms.
pub fn section_9() -> Text { example.utf8_lossy() }

// Returns the row that has this heading.
pub fn row(amended: Draft, heading: Str) -> Size {
  amended.rows.find_where(each => each.heading == heading) else panic("no such heading")
}
