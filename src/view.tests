// A Session runs the view with no terminal.
import ./helpers { section_204, section_9 }
import ./outline

const down = "\x1b[B"
const escape = "\x1b"
const undo = "\x1a"

const section = """
  SEC. 2. GRANTS.
  (a) Definitions
    (1) Eligible entity
    (2) Rural area
    (3) Secretary
  (b) Oversight
    (1) Annual reports
    (2) Audits
  (c) Funding
  """

fn render(edit session: ui.Session, edit app: App) -> tui.Frame {
  session.render((edit provider) => with ui.View = edit provider { show(edit app) })
}

// Returns the state and the screen after each group of keys has been typed.
fn after(
  groups: [Str],
  text: Str = section,
  columns: Size = 100,
  conforms: Bool = false,
  rows: Size = 24,
) -> (App, tui.Frame) {
  var app = App.new(outline.parse(text, conforms)), session = ui.Session.new((columns, rows))
  var frame = render(edit session, edit app)
  for keys in groups {
    session.send_keys(keys)
    frame = render(edit session, edit app)
  }

  (app, frame)
}

fn screen(groups: [Str]) -> Text { after(groups).1.text() }
fn selection(groups: [Str]) -> Text { ui.highlighted_text(after(groups).1) }
fn instructions_after(groups: [Str]) -> List<Text> { after(groups).0.review.instructions }

test "the outline is shown in order, under its title" {
  expect screen([]).contains("SEC. 2. GRANTS.") and screen([]).contains("(b)(1) Annual reports")
  expect selection([down]).contains("(a)(1) Eligible entity")
}

test "a few letters find a heading" {
  expect selection(["anrep"]).contains("(b)(1) Annual reports")
  expect not screen(["anrep"]).contains("Funding")
  expect screen(["zzz"]).contains("No heading matches.")
}

test "a search ignores case" {
  expect selection(["Rural AREA"]).contains("(a)(2) Rural area")
}

test "a search ignores accents, and a heading that has them is shown whole" {
  found = after([each("regime", "RÉGIME")], "(a) Other\n(b) Régime générale").1
  expect ui.highlighted_text(found).contains("(b) Régime générale")
}

test "a heading is found by its apostrophe or quotes, and is shown with its own" {
  (typed, shown) = each(
    ("secretary's", "(1) Secretary’s report"),
    ("children’s", "(2) Children's “core” services"),
    ("\"core\"", "(2) Children's “core” services"),
  )
  (app, frame) =
    after([typed], "(1) Secretary’s report\n(2) Children's “core” services\n(3) Audits")
  expect app.matches.value.size == 1 and ui.highlighted_text(frame).contains(shown)
}

test "each quotation mark finds just those of its kind, and the letters that match are underlined" {
  kinds: List<List<Str>> = [["'", "‘", "’"], ["\"", "“", "”"]]
  marks = kinds.flat_map(kind => kind)
  (typed, written) = (each(marks), each(marks))
  heading = "Café {written}x{written} or {written}yz"
  frame = after(["{typed}x{typed}{typed}z"], "(a) Other\n(b) {heading}").1
  if kinds.any(kind => kind.has(typed) and kind.has(written)) {
    expect ui.highlighted_text(frame).contains("(b) {heading}")
    underlined = frame.runs().flat_map(row => row.filter(run => run.style.underline))
    expect underlined.map(run => run.text).join("|") == "{written}x{written}|{written}|z"
  } else {
    expect frame.text().contains("No heading matches.")
  }
}

test "no heading and no search make the screen panic" (heading: Text, typed: Text) {
  var app = App.new(outline.parse("(a) ‘e\u{301}İß’")), session = ui.Session.new((100, 24))
  app.heading = "“{heading}”"
  app.insert(:after, 0)
  for query in [typed, heading, "'eis'"] {
    app.search(query)
    _ = render(edit session, edit app)
  }
}

test "a typed heading keeps its own quotation marks" {
  keys: List<Str> = ["fund\ra", "State’s \"share\"\r"]
  expect selection(keys + ["state's “"]).contains("State’s \"share\"")
  expect instructions_after(keys)[0].ends_with("“(d) State’s \"share\"”.")
}

test "a search doesn't look at designations" {
  expect screen([each("(b)", "2")]).contains("No heading matches.")
}

test "Escape shows the provision that was found among its neighbors" {
  expect selection(["rural", escape]).contains("Rural area")
  expect selection(["rural", escape, down]).contains("Secretary")
}

test "a strike shows the changes and the instructions" {
  shown = screen(["elig\r", "s"])
  expect shown.contains("(a)(1) struck Eligible entity")
  expect shown.contains("(a)(2) (a)(1) Rural area") and shown.contains("(a)(3) (a)(2) Secretary")
  expect shown.contains("(1) in subsection (a), by striking paragraph (1); and")
  expect selection(["elig\r", "s"]).contains("- (a)(1) Eligible entity")
}

test "a replacement counts as one instruction and two changes" {
  shown = after(["rural\rs", "rural\ra", "Qualified area\r"], section_204(), 160).1.text()
  expect shown.contains("Instructions (1)") and shown.contains("Changes (2)")
  expect shown.contains("(a)(3) struck Rural area")
    and shown.contains("new    (a)(3) Qualified area")
  expect shown.contains(
    "(1) in subsection (a), by striking paragraph (3) and inserting the following:"
  )
  expect shown.contains("“(3) Qualified area”.")
}

const deep = """
  (a) Purpose
  (b) Grants
    (1) Awards
      (A) Amounts
        (iii) Limits
          (III) Waivers
            (aa) Notice
              (AA) Hearings
  """

test "each change can be scrolled to and read whole, however deep it is" {
  columns = each(60, 80, 100, 160)

  // A search that finds nothing empties the picker, so that a heading can only be in the changes.
  var keys: List<Str> = ["purpose\rs", "zzz\t"], seen = ""
  for _ in 0..24 {
    seen.add(after(keys, deep, columns).1.text())
    keys.push(down)
  }

  for line in after(keys, deep).0.review.lines {
    expect seen.contains(line.heading)
    expect seen.contains(line.path()) and seen.contains(line.new_path else "struck")
  }
}

test "a heading goes below its designations if there's no room beside them" {
  rows = after(["purpose\rs"], deep, 80).1.text().lines().map(row => Text(row))
  at = rows.find_where(row => row.contains("(b)(1) → (a)(1) ")) else panic("it isn't shown")
  expect rows[at + 1].contains("│  Awards")
}

test "a mark can be canceled, taken back or undone" {
  keys: List<Str> =
    each(["elig\r", escape], ["elig\rs", "\rs"], ["elig\rs", "fund\rs", undo, undo, undo])
  expect instructions_after(keys).is_empty() and selection(keys).contains("Eligible entity")
}

test "undo takes back one mark at a time" {
  marks: List<Str> = ["elig\rs", "rural\raTribal land\r", "secr\rmaudits\rb", "over\rs"]
  kept = each(0..4)
  undone = marks + List.filled(4 - kept, undo)
  expect instructions_after(marks[..kept + 1]) != instructions_after(marks[..kept])
  expect after(undone).0.review.lines == after(marks[..kept]).0.review.lines
  expect instructions_after(undone) == instructions_after(marks[..kept])
}

test "Enter does nothing if no heading matches" { expect after(["zzz\r"]).0.mode is :finding }

test "what's inside a struck provision can't be struck again" {
  expect screen(["over\rs", "audits\r"]).contains("This goes with the struck provision")
  expect instructions_after(["over\rs", "audits\rs"]) == instructions_after(["over\rs"])
}

test "an inserted provision gets a heading, and can then be found" {
  keys: List<Str> = ["rural\r", each("b", "a"), "Tribal land\r"]
  number = if keys[1] == "b" { 2 } else { 3 }
  expect screen(keys).contains("new    (a)({number}) Tribal land")
  expect selection(keys + ["fund", escape, "trib"]).contains("+ (new) Tribal land")
}

test "a blank heading is asked for again" {
  expect after(["rural\ra", "  \r"]).0.mode is :naming(_, _)
  expect instructions_after(["rural\ra", "Half", escape]).is_empty()
}

test "an insertion at the very end can be taken back" {
  expect instructions_after(["fund\ra", "Sunset\r", "\rs"]).is_empty()
}

test "an insertion is dropped if its parent is then struck" {
  keys: List<Str> = ["audits\ra", "Hearings\r", "over\rs"]
  expect screen(keys).contains("- (new) Hearings")
  expect instructions_after(keys) == instructions_after(["over\rs"])
}

test "an insertion inside a struck parent can be taken back, and doesn't return with it" {
  keys: List<Str> = ["audits\ra", "Hearings\r", "over\rs", "hearings\r"]
  expect screen(keys).contains("Don't insert it")
  expect instructions_after(keys + ["s", "over\rs"]).is_empty()
}

test "a menu's key works just where the draft allows its mark" {
  // This leaves old, inserted, moved and struck rows, both inside a struck provision and outside.
  marks: List<Str> = [
    "rural\raTribes\r", "audits\raHearings\r", "secr\rmaudits\rb", "elig\rs", "annual\rs",
    "over\rs",
  ]
  marked = after(marks).0.review.draft
  at = each(0..marked.rows.size)
  key = each("s", "b", "a")
  var expected = copy marked
  {
    if key == "s" {
      expected.toggle_struck(at)
    } else {
      _ = expected.insert("XYZ", if key == "b" { :before } else { :after }, at)
    }
  } catch _ {}

  keys = "{marked.rows[at].heading}\r{key}{if key == "s" { "" } else { "XYZ\r" }}"
  expect after(marks + [keys[..]]).0.review.draft.rows == expected.rows
}

test "a move offers only the other provisions of its level" {
  shown = screen(["rural\rm"])
  expect shown.contains("Move (a)(2) Rural area next to:") and shown.contains("(b)(2) Audits")
  expect not shown.contains("Oversight") and shown.count("Rural area") == 1
  expect not screen(["over\rs", "rural\rm"]).contains("- (b)(2) Audits")
}

test "a provision with no others of its level can't be moved" {
  (app, frame) = after(["only\rm", "\r"], "(a) First\n  (1) Only\n(b) Second")
  expect frame.text().contains("There's nowhere to move it.") and app.mode is :moving(_)
}

test "a provision is moved to the side that's chosen" {
  expect screen(["rural\rm", "audits\rb"]).contains("(a)(2) (b)(2) Rural area")
  expect screen(["rural\rm", "audits\ra"]).contains("(a)(2) (b)(3) Rural area")
  expect selection(["rural\rm", "audits\ra"]).contains("> (a)(2) Rural area")
}

test "a move across a gap can be undone, and counts even if the order stays the same" {
  gapped = "(1) Alpha\n(2) Beta\n(7) Gamma\n(8) Delta"
  keys: List<Str> = ["gamma\rm", "alpha\rb", undo, "gamma\rm", "beta\ra"]
  moved = after(keys[..2], gapped).0.review.lines
  expect moved.map(line => "{line.new_path else "struck"} {line.heading}")
    == ["(1) Gamma", "(2) Alpha", "(3) Beta", "(7) Delta"]
  expect after(keys[..3], gapped).0.review.affected.is_empty()
  expect after(keys, gapped).0.review.instructions == [
    "(1) by redesignating paragraph (7) as paragraph (3); and",
    "(2) by redesignating paragraph (8) as paragraph (7).",
  ]
}

test "Escape leaves a move one step at a time" {
  keys: List<Str> = ["rural\rm", "audits\r", escape, escape]
  expect after(keys).0.mode is :moving(_) and after(keys + [escape]).0.mode is :finding
  expect selection(keys + [escape]).contains("Rural area") and instructions_after(keys).is_empty()
}

test "the help follows the focus, and Escape goes back to the search" {
  expect screen([]).contains("Enter choose") and screen(["\t"]).contains("Esc find")
  expect selection(["\t\t", escape, "audits"]).contains("Audits")
}

const some_keys = ["\r", "\r", "\r", "s", "a", "b", "m", "e", down, down, escape, undo, "\t"]

type Presses = List<u8> where it.size <= 80

test "no keys cause a panic, and undo goes back to the start" (
  presses: Presses,
  columns: u8,
  rows: u8,
) {
  var app = App.new(outline.parse(section)), session = ui.Session.new((columns, rows % 40))
  start = app.review.lines
  _ = render(edit session, edit app)
  for press in presses {
    session.send_keys(some_keys[press % some_keys.size])
    _ = render(edit session, edit app)
  }

  for _ in presses { app.undo() }
  expect app.review.lines == start and app.review.instructions.is_empty()
}

fn conforming(groups: [Str]) -> (App, tui.Frame) { after(groups, section_9(), conforms: true) }

test "when conforming, a provision's text isn't searched or shown as its heading" {
  expect conforming(["map"]).1.text().contains("No heading matches.")
  expect ui.highlighted_text(after(["map"], section_9()).1).contains("(b)(2) Contents.—Each")

  shown = conforming(["filing\raFees\r"]).1.text()
  expect shown.contains("(b)(2) (b)(3) Contents ") and not shown.contains("Each")
}

test "the instructions and the flags follow the marks and undo" {
  struck = conforming(["contents\rs"]).1.text()
  expect struck.contains("3 flags") and struck.contains("(1) in subsection (b), in the matter")
  for flagged in [
    "(a), “subsection (b)(2)”",
    "(b)(3), “Paragraph (2)”",
    "(c)(1), “paragraph (2) of",
  ] {
    expect struck.contains("in subsection {flagged}")
  }

  undone = conforming(["contents\rs", undo]).1.text()
  expect undone.contains("0 flags") and undone.contains("Instructions (0)")
  expect not undone.contains("is struck")
  expect not after(["contents\rs"], section_9()).1.text().lower_ascii().contains("flag")
}

test "the number of flags is in sight, whatever else is" {
  (columns, rows) = each((100, 24), (60, 12), (40, 8), (20, 5))
  keys = each("", "zzz", "\t\t\t", "audits\r", "audits\ra", "audits\rm", "audits\rmfiling\r")
  expect after(["contents\rs", keys], section_9(), columns, true, rows).1.text().contains("3 flags")
}

test "every flag can be scrolled to, and Escape goes back to the search once they're all gone" {
  text = "(1) Alpha\n(2) Beta.—{"paragraph (1); ".repeat(20)}Paragraph (1)"
  keys: List<Str> = ["alpha\rs", "\t\t\t", down.repeat(30), undo, escape, "beta"]
  expect not after(keys[..2], text, conforms: true).1.text().contains("“Paragraph (1)”")
  expect after(keys[..3], text, conforms: true).1.text().contains("“Paragraph (1)”")
  expect after(keys, text, conforms: true).0.query == "beta"
}
