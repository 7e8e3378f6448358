// The state of the interface, and what the drafter can do to it.
import extra/fuzzy
import ./draft { Draft }
import ./outline { Outline }
import ./review { Review }

// The state is copied for each key, so whatever grows with the outline is frozen.
pub type App {
  pub readonly review: Frozen<Review>,
  pub readonly query: Text = "",
  // The rows that the picker offers, with the best match first.
  pub readonly matches: Frozen<List<Size>>,
  // A position in `matches`.
  pub selected: Size = 0,
}

pub fn App.new(take existing: Outline) -> App {
  var app = App { review: Frozen.of(Review(Draft.new(existing))), matches: Frozen.of(List<Size>()) }
  app.search("")
  app
}

pub fn App.search(edit self, take query: Text) {
  headings = @review.lines.map(line => line.heading)
  @matches = Frozen.of(fuzzy.query(query).best_match_indexes(headings, headings.size))
  @query = query
  @selected = 0
}

// Returns the selected row, or none if nothing matches.
pub fn App.selected_row(self) -> Size? { @matches.value.get(@selected) }

// Shows the whole outline again, with the same provision selected.
pub fn App.clear_search(edit self) { @show_row(@selected_row() else 0) }

fn App.show_row(edit self, row: Size) {
  @search("")
  if @matches.value.find(row) is some(at) { @selected = at }
}
