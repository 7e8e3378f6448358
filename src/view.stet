// What the screen shows, and what each key does.
import extra/term_ui as ui
import extra/tui { Run, Style, StyledRange }
import ./app { App }
import ./draft { Side }
import ./review { Fate, Line, Review }

const faint = Style { dim: true }
const bold = Style { bold: true }

// In a narrower column, the words of a heading would be broken up.
const min_heading_width = 16

// The sign says what the color does, for a terminal that has none.
table look(fate: Fate) -> (Str, Style) {
  :unchanged    => (" ", Style {})
  :carried      => (" ", Style {})
  :redesignated => ("~", Style { color: :yellow })
  :moved        => (">", Style { color: :cyan })
  :inserted     => ("+", Style { color: :green })
  :struck       => ("-", Style { color: :red })
}

pub fn show(edit app: App) {
  ui.row(height: :weighted(3), () => {
    picker(edit app)
    ui.column(width: :weighted(4), () => {
      changes(app.review.value)
      instructions(app.review.instructions)
    })
  })

  flags(app.review.flags)
  shortcuts(edit app)
  match app.mode {
    :finding | :moving(_) => {}
    :placing(from, to) => side_menu(edit app, from, to)
    :marking(row) => mark_menu(edit app, row)
    :naming(side, row) => heading_prompt(edit app, side, row)
  }

  if app.review.draft.outline.conforms { flag_count(app.review.flags.size) }
}

// The help is written out, as `key_help` leaves out Enter and Tab, which widgets take.
fn shortcuts(edit app: App) {
  var help: List<Text> = []
  if not ui.has_focus("find") {
    help = ["↑↓ scroll", "Esc find"]
    if ui.is_pressed(:escape) { ui.focus("find") }
  } else if not app.query.is_empty() {
    help = ["Enter choose", "Esc clear"]
    if ui.is_pressed(:escape) { app.clear_search() }
  } else if app.mode is :moving(_) {
    help = ["Enter choose", "Esc cancel"]
    if ui.is_pressed(:escape) { app.cancel() }
  } else {
    help = ["Enter choose", "↑↓ select"]
  }

  help.extend(["Tab next pane", "Ctrl-Z undo", "Ctrl-D print and quit"])
  if ui.is_pressed(:char('z'), mods: :ctrl) { app.undo() }
  if ui.is_pressed(:char('d'), mods: :ctrl) { ui.quit() }

  // A dialog lists its own keys.
  ui.label(if app.mode is :finding | :moving(_) { help.join("  ") } else { "" }, style: faint)
}

fn picker(edit app: App) {
  title = app.review.draft.outline.title
  ui.panel(
    if title.is_empty() { "Outline" } else { title },
    width: :weighted(3),
    height: :fill,
    () => {
      if app.mode is :moving(from) | :placing(from, _) {
        ui.text("Move {app.review.lines[from].title()} next to:", style: look(:moved).1)
      }

      search_box(edit app)
      ui.separator()
      matching_lines(edit app)
    },
  )
}

fn search_box(edit app: App) {
  var typed = copy app.query
  is_entered = ui.text_input("find", edit typed, placeholder: "Type letters from a heading")
  if typed != app.query { app.search(typed) }
  if is_entered { app.choose() }
}

fn matching_lines(edit app: App) {
  count = app.matches.value.size
  if count == 0 {
    reason = if app.query.is_empty() {
      "There's nowhere to move it."
    } else {
      "No heading matches."
    }

    ui.text(reason, style: faint)
  }

  app.selected = ui.list("outline", count, app.selected, takes_focus: false, at => {
    line = app.review.lines[app.matches.value[at]]
    outline_line(line, app.matched_offsets(line.heading))
  })
}

fn outline_line(line: Line, letters: [Size]) {
  (sign, style) = look(line.fate)
  matched = Style { ..style, bold: true, underline: true }
  highlights = letters.map(start => StyledRange { start, end: start + 1, style: matched })
  whole = StyledRange { start: 0, end: line.heading.size, style }
  heading = tui.styled_runs(line.heading, [whole] + highlights)
  ui.styled_text([Run { text: "{sign} {line.path()} ", style }] + heading, wraps: false)
}

fn changes(shown: Review) {
  path_width = max(shown.path_width, "struck".size)
  ui.panel("Changes ({shown.affected.size})", height: :fill, () => ui.with_size((columns, _) => {
    width: Size? = if columns - 2 * (path_width + 1) >= min_heading_width {
      path_width
    } else {
      none
    }

    change_line("Old", "New", "Heading", width, bold)
    ui.scroll_list("changes", shown.affected.size, at => {
      line = shown.lines[shown.affected[at]]
      (_, style) = look(line.fate)
      change_line(line.old_path else "new", line.new_path else "struck", line.heading, width, style)
    })
  }))
}

// `path_width` is none if columns would leave no room for the heading, which then goes below.
fn change_line(before: Str, after: Str, heading: Str, path_width: Size?, style: Style) {
  if path_width is some(width) {
    ui.row(height: :fit, gap: 1, () => {
      ui.label(before, style: style, width: :fixed(width))
      ui.label(after, style: style, width: :fixed(width))
      ui.text(heading, style: style, width: :fill)
    })
  } else {
    ui.text("{before} → {after}\n  {heading}", style: style)
  }
}

fn instructions(worded: [Text]) {
  ui.panel("Instructions ({worded.size})", height: :fill, () => {
    if worded.is_empty() { ui.text("Choose a provision, and mark it.", style: faint) }
    ui.scroll_list("instructions", worded.size, at => ui.text(worded[at]))
  })
}

fn flags(worded: [Text]) {
  if worded.is_empty() { return }
  ui.panel("Flags ({worded.size})", height: :fill, () => {
    ui.scroll_list("flags", worded.size, at => ui.text(worded[at]))
  })
}

// The count has the last row to itself, and floats there so that not even a dialog can hide it.
fn flag_count(count: Size) {
  style = if count == 0 { faint } else { Style { ..bold, color: :red } }
  ui.label("")
  ui.overlay(:bottom_left, () => ui.label(count.with_noun("flag", "flags"), style: style))
}

fn mark_menu(edit app: App, row: Size) {
  marked = app.review.draft.rows[row]
  level = marked.level.name
  is_inserted = app.review.draft.existing(marked.id) is none
  is_in_struck = app.review.draft.is_in_struck(row)
  ui.dialog("mark", app.review.lines[row].title(), () => {
    if is_in_struck {
      ui.text("This goes with the struck provision that it's in.", style: faint)
    }

    if is_inserted {
      if choice('s', "Don't insert it") { app.toggle_struck(row) }
    } else if not is_in_struck {
      strike = if marked.is_struck { "Don't strike it" } else { "Strike it" }
      if choice('s', strike) { app.toggle_struck(row) }
    }

    if not is_in_struck {
      if choice('b', "Insert a new {level} before it") { app.start_insert(:before, row) }
      if choice('a', "Insert a new {level} after it") { app.start_insert(:after, row) }
    }

    if choice('m', "Move it") { app.start_move(row) }
    cancel_key(edit app)
  })
}

fn side_menu(edit app: App, from: Size, to: Size) {
  neighbor = app.review.lines[to].title()
  ui.dialog("side", "Move {app.review.lines[from].title()}", () => {
    if choice('b', "Before {neighbor}") { app.move(from, :before, to) }
    if choice('a', "After {neighbor}") { app.move(from, :after, to) }
    cancel_key(edit app)
  })
}

fn heading_prompt(edit app: App, side: Side, row: Size) {
  ui.dialog("name", "Insert {side.name} {app.review.lines[row].title()}", () => {
    if ui.text_input(
      "heading",
      edit app.heading,
      placeholder: "Type its heading, and press Enter",
    ) {
      app.insert(side, row)
    }

    cancel_key(edit app)
  })
}

// Shows a line of a menu, and returns true when its key is pressed.
fn choice(key: Char, action: Str) -> Bool {
  ui.styled_text([Run { text: "{key}    ", style: bold }, Run { text: action }])
  ui.is_pressed(:char(key))
}

fn cancel_key(edit app: App) {
  ui.label("Esc  Cancel", style: faint)
  if ui.is_pressed(:escape) { app.cancel() }
}
