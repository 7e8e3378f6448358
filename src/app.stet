// The state of the interface, and what the drafter can do to it.
import unicode
import extra/fuzzy
import ./draft { Draft, Refusal, Side }
import ./outline { Outline }
import ./review { Review }

// What the interface is waiting for. The numbers are rows of the draft.
pub type Mode =
  | finding              // a provision
  | marking(Size)        // what to do with this one
  | naming(Side, Size)   // the heading of a new provision beside this one
  | moving(Size)         // a new neighbor for this one
  | placing(Size, Size)  // which side of the second to put the first

// A draft to go back to, and the row that was marked next.
type Earlier { draft: Frozen<Draft>, row: Size }

// The state is copied for each key, so whatever grows with the outline is frozen.
pub type App {
  pub readonly review: Frozen<Review>,
  pub readonly query: Text = "",
  // The rows that the picker offers, with the best match first.
  pub readonly matches: Frozen<List<Size>>,
  // A position in `matches`.
  pub selected: Size = 0,
  pub readonly mode: Mode = :finding,
  // What has been typed of a new provision's heading.
  pub heading: Text = "",
  history: List<Earlier> = [],
}

pub fn App.new(take existing: Outline) -> App {
  var app = App { review: Frozen.of(Review(Draft.new(existing))), matches: Frozen.of(List<Size>()) }
  app.search("")
  app
}

pub fn App.search(edit self, take query: Text) {
  @query = query
  headings = @review.lines.map(line => with_straight_quotes(line.heading))
  var rows = @pattern().best_match_indexes(headings, headings.size)
  if @mode is :moving(from) {
    rows.retain(row => @review.draft.refusal_to_move(from, row) is none)
  }

  @matches = Frozen.of(rows)
  @selected = 0
}

// Headings are often in capitals, and a capital in the query would make case matter.
fn App.pattern(self) -> fuzzy.Query { fuzzy.query(unicode.lower(with_straight_quotes(@query))) }

// Returns the byte offsets of the characters in this heading that match the search.
pub fn App.matched_offsets(self, heading: Str) -> List<Size> {
  searched = with_straight_quotes(heading)

  // A curly mark takes more bytes than a straight one, so only the characters' positions agree.
  starts = unicode.char_indices(heading).map(((start, _)) => start)
  @pattern().match_offsets(searched).map(offset => starts[searched[..offset].char_count()])
}

fn with_straight_quotes(text: Str) -> Text {
  if text.is_ascii() { return text }
  text.replace("‘", "'").replace("’", "'").replace("“", "\"").replace("”", "\"")
}

// Returns the selected row, or none if nothing matches.
pub fn App.selected_row(self) -> Size? { @matches.value.get(@selected) }

// Shows all that the search left out, with the same provision selected.
pub fn App.clear_search(edit self) { @show_all(@selected_row() else 0) }

// Opens the menu for the selected provision.
pub fn App.choose(edit self) {
  row = @selected_row() else return
  @mode = if @mode is :moving(from) { :placing(from, row) } else { :marking(row) }
}

// Goes back one step.
pub fn App.cancel(edit self) {
  match @mode {
    :finding | :marking(_) | :naming(_, _) => @mode = :finding
    :moving(from) => @show_row(from)
    :placing(from, _) => @mode = :moving(from)
  }
}

pub fn App.toggle_struck(edit self, row: Size) {
  @mark(row, (edit amended) => {
    amended.toggle_struck(row)

    // An inserted provision is removed, and may have been the last row.
    min(row, amended.rows.size - 1)
  })
}

pub fn App.start_insert(edit self, side: Side, row: Size) {
  @heading.clear()
  @mode = :naming(side, row)
}

// Keeps asking while the heading is blank.
pub fn App.insert(edit self, side: Side, row: Size) {
  heading = outline.clean_heading(@heading)
  if not heading.is_empty() {
    @mark(row, (edit amended) => amended.insert(heading, side, row))
  }
}

// Offers only the provisions that this one can be moved next to.
pub fn App.start_move(edit self, row: Size) {
  @mode = :moving(row)
  @show_all(row)
}

pub fn App.move(edit self, from: Size, side: Side, to: Size) {
  @mark(from, (edit amended) => amended.move(from, side, to))
}

pub fn App.undo(edit self) {
  earlier = @history.pop() else return
  @review = Frozen.of(Review(earlier.draft.value))
  @show_row(earlier.row)
}

// Makes a mark on this row. `change` returns the row to select afterward.
fn App.mark(edit self, row: Size, change: fn(edit Draft) -> Size fails Refusal) {
  var amended = copy @review.draft
  next_row = change(edit amended) catch _ { panic("only the marks that are allowed are offered") }
  @history.push(Earlier { draft: Frozen.of(@review.draft), row })
  @review = Frozen.of(Review(amended))
  @show_row(next_row)
}

fn App.show_row(edit self, row: Size) {
  @mode = :finding
  @show_all(row)
}

// Clears the search, and selects this row or else the nearest one above it.
fn App.show_all(edit self, row: Size) {
  @search("")
  if @matches.value.find_last_where(each => each <= row) is some(at) { @selected = at }
}
