import ./draft { Draft }
import ./outline

pub fn draft_of(text: Str) -> Draft { Draft.new(outline.parse(text)) }

// Returns the row that has this heading.
pub fn row(amended: Draft, heading: Str) -> Size {
  amended.rows.find_where(each => each.heading == heading) else panic("no such heading")
}
