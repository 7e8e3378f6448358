// What the screen shows, and what each key does.
import extra/fuzzy
import extra/term_ui as ui
import extra/tui { Run, Style, StyledRange }
import ./app { App }
import ./review { Line }

const faint = Style { dim: true }
const matched = Style { bold: true, underline: true }

pub fn show(edit app: App) {
  picker(edit app)
  if not app.query.is_empty() and ui.is_pressed(:escape, help: "clear") { app.clear_search() }
  if ui.is_pressed(:char('d'), mods: :ctrl, help: "done") { ui.quit() }
  ui.key_help()
}

fn picker(edit app: App) {
  title = app.review.draft.outline.title
  ui.panel(if title.is_empty() { "Outline" } else { title }, width: :fill, height: :fill, () => {
    var typed = copy app.query
    _ = ui.text_input("find", edit typed, placeholder: "Type letters from a heading")
    if typed != app.query { app.search(typed) }
    ui.separator()

    if app.matches.value.is_empty() { ui.text("No heading matches.", style: faint) }
    app.selected = ui.list(
      "outline",
      app.matches.value.size,
      app.selected,
      takes_focus: false,
      at => {
        outline_line(app.review.lines[app.matches.value[at]], app.query)
      },
    )
  })
}

fn outline_line(line: Line, query: Str) {
  path = line.old_path else line.new_path else ""
  letters = fuzzy.query(query).match_offsets(line.heading)
  highlights = letters.map(start => StyledRange { start, end: start + 1, style: matched })
  ui.styled_text(
    [Run { text: "{path} " }] + tui.styled_runs(line.heading, highlights),
    wraps: false,
  )
}
