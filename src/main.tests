// These tests run the real main on a fake terminal. Time is simulated, so waiting takes no time.
import sockets { FakeSignals }
import system { FakeDisk, FakeEnv, FakeLog, FakeStdin, FakeStdout }
import unix { FakeStderr, FakeTerminal }
import ./helpers { section_204, section_9 }

fn disk_with_outline() -> FakeDisk {
  var disk = FakeDisk.new()
  disk.files["section.txt"] = copy "(a) Definitions\n(b) Grants\n(c) Reports\n".bytes
  disk
}

with Env = FakeEnv { vars: Map(), arguments: ["section.txt"] },
  Fs, Disk = disk_with_outline(),
  Log = FakeLog.new(),
  Signals = FakeSignals.new(),
  Stderr = FakeStderr {},
  Stdin = FakeStdin { input: [], stays_open: true },
  Stdout, Console = FakeStdout.new(),
  Terminal = FakeTerminal.new()

fn has_logged(message: Str) -> Bool { Log.lines.any(line => line.contains(message)) }

test "Ctrl-D quits, and the terminal is put back" {
  // If the key were lost, the program would rightly keep running.
  run_as_written()
  Stdin.after(1s, "\x04")
  expect main() == 0 and Terminal.mode is :normal
  expect Stdout.out.contains("Definitions")
}

test "the instructions are printed at the end" {
  run_as_written()
  Stdin.after(1s, "grants\rs\x04")
  expect main() == 0
  expect Stdout.out.ends_with(
    "(1) by striking subsection (b); and\n(2) by redesignating subsection (c) as subsection (b).\n"
  )
}

test "the example in README.md prints what it says" {
  run_as_written()
  Fs.files["section.txt"] = copy section_204().bytes
  Stdin.after(1s, "rural\rbQualified household\r\x04")
  expect main() == 0
  expect Stdout.out.ends_with(
    "(1) in subsection (a), by redesignating paragraphs (3) through (5)"
      + " as paragraphs (4) through (6), respectively; and\n"
      + "(2) in subsection (a), by inserting after paragraph (2) the following:\n"
      + "    “(3) Qualified household”.\n"
  )
}

test "a strike and an insertion in the same place are one instruction" {
  insertion = each("rural\ra", "rural\rb", "eligible\ra", "secretary\rb") + "Qualified area\r"
  keys = each("rural\rs{insertion}", "{insertion}rural\rs")
  expect printed_after(keys, section_204()) == """
    (1) in subsection (a), by striking paragraph (3) and inserting the following:
        “(3) Qualified area”.
    """
}

test "the replacement in README.md prints what it says" {
  expect printed_after("rural\rs\raQualified area\r", section_204()) == """
    (1) in subsection (a), by striking paragraph (3) and inserting the following:
        “(3) Qualified area”.
    """
}

test "a subsection can be replaced" {
  expect printed_after("establish\rsestablish\rbGrant authority\r", section_204()) == """
    (1) by striking subsection (b) and inserting the following:
        “(b) Grant authority”.
    """
}

test "so can several clauses, by several" {
  keys = "construction\rsoperating\rsconstruction\raCapital\roperating\raUpkeep\r"
  expect printed_after(keys, section_204()) == """
    (1) in subsection (c)(2)(B), by striking clauses (i) and (ii) and inserting the following:
        “(i) Capital
        “(ii) Upkeep”.
    """
}

test "each replacement has its own instruction" {
  keys = "rural\rsrural\raQualified area\raudits\rsaudits\raReviews\r"
  expect printed_after(keys, section_204()) == """
    (1) in subsection (a), by striking paragraph (3) and inserting the following:
        “(3) Qualified area”; and
    (2) in subsection (d), by striking paragraph (2) and inserting the following:
        “(2) Reviews”.
    """
}

test "the gap that a replacement leaves is closed afterward" {
  expect printed_after("eligible\rsrural\rsrural\raApplicant\r", section_204()) == """
    (1) in subsection (a), by striking paragraphs (2) and (3) and inserting the following:
        “(2) Applicant”; and
    (2) in subsection (a), by redesignating paragraphs (4) and (5) as paragraphs (3) and (4), respectively.
    """
}

test "a strike and an insertion elsewhere in its list stay apart" {
  expect printed_after("eligible\rssecretary\raState\r", section_204()) == """
    (1) in subsection (a), by striking paragraph (2);
    (2) in subsection (a), by redesignating paragraphs (3) and (4) as paragraphs (2) and (3), respectively; and
    (3) in subsection (a), by inserting after paragraph (3) (as so redesignated) the following:
        “(4) State”.
    """
}

test "so do two that are next to each other in different blocks" {
  text = "(1) Alpha\n(2) Beta\n(7) Gamma\n(8) Delta"
  expect printed_after("beta\rsgamma\rbNew\r", text) == """
    (1) by striking paragraph (2);
    (2) by redesignating paragraphs (7) and (8) as paragraphs (8) and (9), respectively; and
    (3) by inserting after paragraph (1) the following:
        “(7) New”.
    """
}

test "Ctrl-C isn't a success, and prints no instructions" {
  run_as_written()
  Stdin.after(1s, "grants\rs\x03")
  expect main() == 130 and not Stdout.out.contains("as subsection (b).\n")
}

test "the terminal is put back after SIGTERM" {
  run_as_written()  // If the signal were lost, the program would rightly keep running.
  Signals.after(1s, :term)
  _ = main()
  expect Terminal.mode is :normal and Signals.exit_signal == :term
}

test "a signal prints no instructions" {
  run_as_written()
  Stdin.after(1s, "grants\rs")
  Signals.after(2s, each(:term, :hup))
  _ = main()
  expect Stdout.out.contains("striking") and not Stdout.out.contains("as subsection (b).\n")
}

test "a wrong command line exits with 2" {
  Env.arguments = each([], ["section.txt", "other.txt"], ["--unknown"])
  expect main() == 2
}

test "it says so if there's no terminal" {
  Terminal.attached = false
  expect main() == 1 and has_logged("can't use the terminal")
}

test "it says what's wrong with an outline" {
  (text, message) = each(
    ("(b) Grants\n(a) Reports", "line 2: this designation doesn't come after"),
    ("", "the outline has no provisions"),
  )
  Fs.files["section.txt"] = copy text.bytes
  expect main() == 1 and has_logged(message)
}

test "a stray space that hides a provision from its list is refused, with no instructions" {
  run_as_written()
  text = each(
    "(g) Alpha\n(h) Beta\n (i) Gamma\n(j) Delta\n",
    "(G) Alpha\n(H) Beta\n (I) Gamma\n(J) Delta\n",
  )
  Fs.files["section.txt"] = copy text.bytes
  Stdin.after(1s, "beta\rbNew\r\x04")
  expect main() == 1 and Stdout.out.is_empty()
  expect has_logged("line 3: ") and has_logged("check the indentation")
}

test "it says so if the outline is missing" {
  Fs.files.clear()
  expect main() == 1 and has_logged("can't read the outline")
}

// Types these keys and Ctrl-D. Returns what's printed after the screen is put back.
fn printed_after(keys: Str, text: Str, conforms: Bool = false) -> Text {
  run_as_written()
  Env.arguments = if conforms { ["--conform", "section.txt"] } else { ["section.txt"] }
  Fs.files["section.txt"] = copy text.bytes
  Stdin.after(1s, "{keys}\x04")
  expect main() == 0 and Log.lines.is_empty()

  // The screen's output ends with an escape sequence, and that ends with a letter.
  last = Stdout.out.utf8_lossy().cut_last('\x1b').1 else panic("nothing was drawn")
  end = last.bytes.find_where(byte => byte.is_letter()) else panic("the sequence doesn't end")
  printed = last[end + 1..]
  expect not printed.starts_with("\n")
  printed.trim_suffix("\n")
}

// Returns just the conforming instructions. It checks that they come first, and that the rest are
// what the same keys print for the bare headings, without --conform.
fn edits_after(keys: Str, text: Str) -> Text {
  plain = printed_after(keys, text.lines().map(line => line.cut_text(".—").0).join("\n"))
  printed = printed_after(keys, text, conforms: true)
  (lines, others) = (printed.lines(), plain.lines())
  count = lines.size - others.size
  expect lines[count..].join("\n") == others.map(line => renumbered(line, count)).join("\n")
  lines[..count].join("\n")
}

// Adds to the number that an instruction starts with. A line that quotes a new provision has none.
fn renumbered(line: Str, added: Int) -> Text {
  opened = line.strip_prefix("(") else return line
  (digits, some(rest)) = opened.cut(')') else panic("the number doesn't end")
  number = digits.to_int() else panic("it isn't a number")
  "({number + added}){rest}"
}

fn flags() -> List<Text> { Stderr.bytes.utf8_lossy().lines().map(line => Text(line)) }

test "references are conformed ahead of an insertion" {
  expect printed_after("filing\raFees\r", section_9(), conforms: true) == """
    (1) in subsection (a), by striking “subsection (b)(2)” and inserting “subsection (b)(3)”;
    (2) in subsection (b), in the matter preceding paragraph (1), by striking “paragraph (3)” and inserting “paragraph (4)”;
    (3) in subsection (b)(3), by striking “Paragraph (2)” and inserting “Paragraph (3)”;
    (4) in subsection (c)(1), by striking “paragraph (2) of subsection (b)” and inserting “paragraph (3) of subsection (b)”;
    (5) in subsection (b), by redesignating paragraphs (2) and (3) as paragraphs (3) and (4), respectively; and
    (6) in subsection (b), by inserting after paragraph (1) the following:
        “(2) Fees”.
    """
  expect flags().is_empty()
}

test "without --conform they aren't, and nothing is flagged" {
  text = section_9() + each("", "(d) Other.—See paragraph (9).")
  expect printed_after("filing\raFees\r", text) == """
    (1) in subsection (b), by redesignating paragraphs (2) and (3) as paragraphs (3) and (4), respectively; and
    (2) in subsection (b), by inserting after paragraph (1) the following:
        “(2) Fees”.
    """
  expect flags().is_empty()
}

test "references to a struck provision are flagged on standard error" {
  expect printed_after("contents\rs\x1acontents\rs", section_9(), conforms: true) == """
    (1) in subsection (b), in the matter preceding paragraph (1), by striking “paragraph (3)” and inserting “paragraph (2)”;
    (2) in subsection (b), by striking paragraph (2); and
    (3) in subsection (b), by redesignating paragraph (3) as paragraph (2).
    """
  expect flags() == [
    "in subsection (a), “subsection (b)(2)” names what is struck",
    "in subsection (b)(3), “Paragraph (2)” names what is struck",
    "in subsection (c)(1), “paragraph (2) of subsection (b)” names what is struck",
  ]
}

test "so are references to one that's replaced" {
  expect printed_after("contents\rscontents\raMaps\r", section_9(), conforms: true) == """
    (1) in subsection (b), by striking paragraph (2) and inserting the following:
        “(2) Maps”.
    """
  expect flags() == [
    "in subsection (a), “subsection (b)(2)” names what is struck",
    "in subsection (b)(3), “Paragraph (2)” names what is struck",
    "in subsection (c)(1), “paragraph (2) of subsection (b)” names what is struck",
  ]
}

test "Ctrl-C prints no flags" {
  run_as_written()
  Env.arguments = ["section.txt", "--conform"]
  Fs.files["section.txt"] = copy section_9().bytes
  Stdin.after(1s, "contents\rs\x03")
  expect main() == 130 and flags().is_empty()
}

test "references to and from a transferred provision become full citations" {
  expect printed_after("waiver\rmaudits\ra", section_9(), conforms: true) == """
    (1) in subsection (b), in the matter preceding paragraph (1), by striking “paragraph (3)” and inserting “subsection (c)(3)”;
    (2) in subsection (b)(3), by striking “Paragraph (2)” and inserting “Subsection (b)(2)”; and
    (3) by redesignating paragraph (3) of subsection (b) as paragraph (3) of subsection (c), transferring it accordingly, and arranging the paragraphs of subsection (c) in order.
    """
  expect flags().is_empty()
}

test "references that are struck or still right get no instruction" {
  expect printed_after("program\rs", section_9(), conforms: true) == """
    (1) in subsection (c)(1), by striking “paragraph (2) of subsection (b)” and inserting “paragraph (2) of subsection (a)”;
    (2) by striking subsection (a); and
    (3) by redesignating subsections (b) and (c) as subsections (a) and (b), respectively.
    """
  expect flags().is_empty()
}

fn with_delta(text: Str) -> Text { "(1) Alpha\n(2) Beta\n(3) Gamma\n(4) Delta.—{text}\n" }

// The keys that insert a paragraph before Alpha.
const new_first = "alpha\rbNew\r"

test "words that appear more than once at that step are struck by their place" {
  text = with_delta("Apply paragraph (1), then paragraph (2), then paragraph (1) of this section.")
  expect printed_after(new_first, text, conforms: true) == """
    (1) in paragraph (4), by striking “paragraph (1)” the first place it appears and inserting “paragraph (2)”;
    (2) in paragraph (4), by striking “paragraph (2)” the second place it appears and inserting “paragraph (3)”;
    (3) in paragraph (4), by striking “paragraph (1) of this section” and inserting “paragraph (2) of this section”;
    (4) by redesignating paragraphs (1) through (4) as paragraphs (2) through (5), respectively; and
    (5) by inserting before paragraph (2) (as so redesignated) the following:
        “(1) New”.
    """
  expect flags().is_empty()
}

const range_and_list = "See paragraphs (1) through (3), and paragraph (1), (2), or (3)."

test "a range and a list are each reworded whole" {
  expect edits_after(new_first, with_delta(range_and_list)) == """
    (1) in paragraph (4), by striking “paragraphs (1) through (3)” and inserting “paragraphs (2) through (4)”;
    (2) in paragraph (4), by striking “paragraph (1), (2), or (3)” and inserting “paragraph (2), (3), or (4)”;
    """
  expect flags().is_empty()
}

test "a range that would take in a new provision is flagged" {
  expect printed_after("alpha\raNew\r", with_delta(range_and_list), conforms: true) == """
    (1) in paragraph (4), by striking “paragraph (1), (2), or (3)” and inserting “paragraph (1), (3), or (4)”;
    (2) by redesignating paragraphs (2) through (4) as paragraphs (3) through (5), respectively; and
    (3) by inserting after paragraph (1) the following:
        “(2) New”.
    """
  expect flags() == [
    "in paragraph (4), “paragraphs (1) through (3)” can't be reworded to name the same provisions",
  ]
}

test "a reference that can't be read is flagged, with or without marks" {
  text = with_delta("Give notice under paragraph (1) of the decision, subject to paragraph (9).")
  if each(false, true) {
    expect printed_after("", text, conforms: true).is_empty()
  } else {
    expect printed_after(new_first, text, conforms: true) == """
      (1) by redesignating paragraphs (1) through (4) as paragraphs (2) through (5), respectively; and
      (2) by inserting before paragraph (2) (as so redesignated) the following:
          “(1) New”.
      """
  }

  expect flags() == [
    "in paragraph (4), “paragraph (1)” is followed by an \"of\" that leaves it unclear",
    "in paragraph (4), “paragraph (9)” names what is not in the outline",
  ]
}

const other_links =
  "Neither paragraph (1) nor (2) limits paragraphs (1) to (3), inclusive, or paragraphs (2)–(3)."

test "paths that are joined by nor, to or a dash are all renumbered" {
  expect edits_after(new_first, with_delta(other_links)) == """
    (1) in paragraph (4), by striking “paragraph (1) nor (2)” and inserting “paragraph (2) nor (3)”;
    (2) in paragraph (4), by striking “paragraphs (1) to (3)” and inserting “paragraphs (2) to (4)”;
    (3) in paragraph (4), by striking “paragraphs (2)–(3)” and inserting “paragraphs (3)–(4)”;
    """
  expect flags().is_empty()
}

test "a range with to is flagged if it would take in a new provision" {
  expect printed_after("alpha\raNew\r", with_delta(other_links), conforms: true) == """
    (1) in paragraph (4), by striking “paragraph (1) nor (2)” and inserting “paragraph (1) nor (3)”;
    (2) in paragraph (4), by striking “paragraphs (2)–(3)” and inserting “paragraphs (3)–(4)”;
    (3) by redesignating paragraphs (2) through (4) as paragraphs (3) through (5), respectively; and
    (4) by inserting after paragraph (1) the following:
        “(2) New”.
    """
  expect flags()
    == ["in paragraph (4), “paragraphs (1) to (3)” can't be reworded to name the same provisions"]
}

// Returns the flags that these references get for what comes after them in Delta's text.
fn unclear(quoted: [Str]) -> List<Text> {
  quoted.map(words => "in paragraph (4), “{words}” is followed by words that leave it unclear")
}

test "a paragraph that may be another section's is flagged and left alone" {
  (text, quoted) = each(
    ("Section 45(b) applies without regard to paragraph (2) thereof.", "paragraph (2)"),
    ("See paragraph (1) or paragraph (2) of section 5.", "paragraph (1)"),
    ("See paragraph (1) or (2), as applicable, of section 5.", "paragraph (1) or (2)"),
    ("See paragraph (1) (relating to fees) of section 5.", "paragraph (1)"),
  )
  expect edits_after(new_first, with_delta(text)).is_empty() and flags() == unclear([quoted])
}

test "thereof flags just its own reference, with or without marks" {
  text = "Section 45(b) applies without regard to paragraph (2) thereof, subject to paragraph (3)."
  if each(false, true) {
    expect printed_after("", with_delta(text), conforms: true).is_empty()
  } else {
    expect edits_after(new_first, with_delta(text))
      == "(1) in paragraph (4), by striking “paragraph (3)” and inserting “paragraph (4)”;"
  }

  expect flags() == unclear(["paragraph (2)"])
}

test "each reference of a series may share the last one's of" {
  text = "See paragraph (1), paragraph (2), or paragraph (3) of section 5(b)."
  expect edits_after(new_first, with_delta(text)).is_empty()
  expect flags() == unclear(["paragraph (1)", "paragraph (2)"])
}

test "but not one that has an of already, or names another level" {
  text = "See paragraph (1) of this section or paragraph (2) of section 5,"
    + " and paragraph (3) or subsection (b) of section 6."
  expect edits_after(new_first, with_delta(text)) == """
    (1) in paragraph (4), by striking “paragraph (1) of this section” and inserting “paragraph (2) of this section”;
    (2) in paragraph (4), by striking “paragraph (3)” and inserting “paragraph (4)”;
    """
  expect flags().is_empty()
}

test "a reference is flagged if an aside parts it from an of" {
  text = "See paragraph (1) or (2), as applicable, of section 5,"
    + " and paragraph (3) (relating to section 7(a)) of such section."
  expect edits_after(new_first, with_delta(text)).is_empty()
  expect flags() == unclear(["paragraph (1) or (2)", "paragraph (3)"])
}

test "or from a further path" {
  text = "See paragraphs (1) (relating to fees), (2) (relating to maps), and (3)."
  expect edits_after(new_first, with_delta(text)).is_empty()
  expect flags() == unclear(["paragraphs (1)"])
}

test "an aside that leads to neither is harmless" {
  text = "Under paragraph (1), the Secretary, after notice, shall apply paragraph (3) (relating to fees)."
  expect edits_after(new_first, with_delta(text)) == """
    (1) in paragraph (4), by striking “paragraph (1)” and inserting “paragraph (2)”;
    (2) in paragraph (4), by striking “paragraph (3)” and inserting “paragraph (4)”;
    """
  expect flags().is_empty()
}

fn with_scope(text: Str) -> Text {
  """
    (a) Grants
        (1) Scope.—{text}
        (2) Filing
        (3) Maps
        (4) Waiver
    (b) Oversight
        (1) Audits
    """
}

const no_words_fit = "can't be reworded to name the same provisions"

test "a range that repeats the level's name is flagged whole if it would name other provisions" {
  (keys, reason) = each(
    ("waiver\rmfiling\rb", no_words_fit),
    ("maps\raFees\r", no_words_fit),
    ("maps\rmaudits\ra", no_words_fit),
    ("waiver\rmaudits\ra", no_words_fit),
    ("maps\rs", "names what is struck"),
    ("filing\rs", "names what is struck"),
    ("maps\rsmaps\raFees\r", "names what is struck"),
  )
  text = "The rules in paragraph (2) through paragraph (4) apply."
  expect edits_after(keys, with_scope(text)).is_empty()
  expect flags() == ["in subsection (a)(1), “paragraph (2) through paragraph (4)” {reason}"]
}

const from_and_to = "The rules from paragraph (2) to paragraph (4) of this subsection apply."

test "if it would name the same ones, each end is amended" {
  expect edits_after("filing\rbFees\r", with_scope(from_and_to)) == """
    (1) in subsection (a)(1), by striking “paragraph (2)” and inserting “paragraph (3)”;
    (2) in subsection (a)(1), by striking “paragraph (4) of this subsection” and inserting “paragraph (5) of this subsection”;
    """
  expect flags().is_empty()
}

test "its flag quotes the last end's of" {
  expect edits_after("maps\raFees\r", with_scope(from_and_to)).is_empty()
  expect flags()
    == ["in subsection (a)(1), “paragraph (2) to paragraph (4) of this subsection” {no_words_fit}"]
}

test "it has to run forward, and an unclear reference isn't one of its ends" {
  text = "See paragraph (4) through paragraph (2)."
    + " See paragraph (2) through paragraph (4) of section 5."
  expect edits_after("", with_scope(text)).is_empty()
  expect flags() == [
    "in subsection (a)(1), “paragraph (4) through paragraph (2)” has a \"through\" that doesn't run forward",
    "in subsection (a)(1), “paragraph (2)” is followed by words that leave it unclear",
  ]
}

test "a place is counted whatever the kind or number of its spaces" {
  space = each("\u{a0}", "\u{2009}", "\u{202f}", "  ")
  text = "Despite paragraph{space}(2) of section 5 and paragraph (2) of section 6,"
    + " paragraph (2) applies."
  expect edits_after("filing\rbFees\r", with_scope(text)) == """
    (1) in subsection (a)(1), by striking “paragraph (2)” the third place it appears and inserting “paragraph (3)”;
    """
  expect flags().is_empty()
}

test "so is one that an earlier edit made, and words are quoted with their own spaces" {
  text = "Paragraph (1) yields to paragraph\u{a0}(2) and to paragraph (3)."
  expect edits_after("filing\rbFees\r", with_scope(text)) == """
    (1) in subsection (a)(1), by striking “paragraph\u{a0}(2)” and inserting “paragraph\u{a0}(3)”;
    (2) in subsection (a)(1), by striking “paragraph (3)” the second place it appears and inserting “paragraph (4)”;
    """
  expect flags().is_empty()
}

// Runs the program on an outline that it should refuse at this line.
fn expect_refused(text: Str, line_number: Int) {
  run_as_written()
  if each(false, true) { Env.arguments = ["--conform", "section.txt"] }
  Fs.files["section.txt"] = copy text.bytes
  Stdin.after(1s, "\x04")
  expect main() == 1 and has_logged("line {line_number}: ")
}

test "a line that stands for several provisions is refused" {
  link = each(" to ", ", ", " and ", " through ", "-", " – ")
  expect_refused("(a) One\n(b){link}({each("c", "d")}) Repealed\n(e) Five", 2)
  expect has_logged("each provision needs its own line")
  expect has_logged("repealed ones may be left out")
}

test "a line for one repealed provision isn't, and nor is a heading that starts with to" {
  text = "(a) One\n(b) {each("Repealed", "To be determined")}\n(e) Five"
  expect printed_after("", text, conforms: each(false, true)).is_empty()
}

const purposes =
  "For purposes of this subsection, this paragraph and paragraph (3) of this subsection"
    + " apply under this section."

test "this subsection is flagged if its paragraph moves to another" {
  expect edits_after("scope\rmaudits\ra", with_scope(purposes)) == """
    (1) in subsection (a)(1), by striking “paragraph (3) of this subsection” and inserting “subsection (a)(2)”;
    """
  expect flags()
    == ["in subsection (a)(1), “this subsection” would no longer name the same provision"]
}

test "but not if it stays in its subsection, or is struck" {
  _ = edits_after(each("scope\rmwaiver\ra", "scope\rs", "grants\rbNew\r"), with_scope(purposes))
  expect flags().is_empty()
}

test "a reference doesn't keep \"of this paragraph\" where there's no paragraph" {
  text = """
    (a) Grants
        (1) Scope
            (A) General.—See subparagraph (B) of this paragraph. This paragraph expires in 2030.
            (B) Limit
    (b) Oversight
        (A) Audits
    """
  expect edits_after("general\rmaudits\ralimit\rmgeneral\ra", text) == """
    (1) in subsection (a)(1)(A), by striking “subparagraph (B) of this paragraph” and inserting “subsection (b)(C)”; and
    """
  expect flags()
    == ["in subsection (a)(1)(A), “This paragraph” would no longer name the same provision"]
}

test "a title may cite the designation that the list lacks" {
  text = "SEC. 2. AMENDMENTS TO SECTION 501(a).\n(c) Alpha\n(d) Beta"
  expect printed_after("alpha\raNew\r", text, conforms: each(false, true)) == """
    (1) by redesignating subsection (d) as subsection (e); and
    (2) by inserting after subsection (c) the following:
        “(d) New”.
    """
}

test "so may a heading" {
  heading = each("Limits under section 5(1)", "Except as paragraph (1) provides")
  expect printed_after("", "(a) {heading}\n    (3) Alpha", conforms: each(false, true)).is_empty()
}

test "but a provision that's run into the title is refused" {
  expect_refused("SEC. 204. (a) Definitions\n(b) Beta", 2)
  expect has_logged("the first provision of this list needs a line of its own")
}

test "a designation that's in no sequence is refused as that" {
  (text, line_number) = each(("(1) Alpha\n(2) Beta\n(2A) Gamma", 3), ("(a) Alpha\n(a-1) Beta", 2))
  expect_refused(text, line_number)
  expect has_logged("this designation is in no level's sequence")
}

test "one of another level is still refused as not of the same level" {
  expect_refused("(1) Alpha\n(b) Beta", 2)
  expect has_logged("this designation isn't of the same level")
}
