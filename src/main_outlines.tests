// Which outlines the program loads, and what it says of those that it refuses.
import ./main { expect_refused, has_logged, printed_after }

with main

test "a missing outline is reported" {
  Fs.files.clear()
  expect main.main() == 1 and has_logged("can't read the outline")
}

test "an outline that's empty or out of order is refused, with the reason" {
  (text, message) = each(
    ("(b) Grants\n(a) Reports", "line 2: this designation doesn't come after"),
    ("", "the outline has no provisions"),
  )
  Fs.files["section.txt"] = copy text.bytes
  expect main.main() == 1 and has_logged(message)
}

test "a stray space that hides a provision from its list is refused, with no instructions" {
  run_as_written()
  text = each(
    "(g) Alpha\n(h) Beta\n (i) Gamma\n(j) Delta\n",
    "(G) Alpha\n(H) Beta\n (I) Gamma\n(J) Delta\n",
  )
  Fs.files["section.txt"] = copy text.bytes
  Stdin.after(1s, "beta\rbNew\r\x04")
  expect main.main() == 1 and Stdout.out.is_empty()
  expect has_logged("line 3: ") and has_logged("check the indentation")
}

test "a line that stands for several provisions is refused" {
  link = each(" to ", ", ", " and ", " through ", "-", " – ")
  expect_refused("(a) One\n(b){link}({each("c", "d")}) Repealed\n(e) Five", 2)
  expect has_logged("each provision needs its own line")
  expect has_logged("repealed ones may be left out")
}

test "a line for one repealed provision loads, as does a heading that starts with \"to\"" {
  text = "(a) One\n(b) {each("Repealed", "To be determined")}\n(e) Five"
  expect printed_after("", text, conforms: each(false, true)).is_empty()
}

test "a line that joins designations by an em dash or \"&\" is read as the first alone" {
  text = "(a) One\n(b){each("—(d)", " & (c)")} Repealed\n(e) Five"
  expect printed_after("one\raNew\r", text, conforms: each(false, true)) == """
    (1) by redesignating subsection (b) as subsection (c); and
    (2) by inserting after subsection (a) the following:
        “(b) New”.
    """
}

test "a title may cite the designation that the list lacks" {
  text = "SEC. 2. AMENDMENTS TO SECTION 501(a).\n(c) Alpha\n(d) Beta"
  expect printed_after("alpha\raNew\r", text, conforms: each(false, true)) == """
    (1) by redesignating subsection (d) as subsection (e); and
    (2) by inserting after subsection (c) the following:
        “(d) New”.
    """
}

test "a heading may cite the designation that its list lacks" {
  heading = each("Limits under section 5(1)", "Except as paragraph (1) provides")
  expect printed_after("", "(a) {heading}\n    (3) Alpha", conforms: each(false, true)).is_empty()
}

test "a provision that's run into the title is refused" {
  expect_refused("SEC. 204. (a) Definitions\n(b) Beta", 2)
  expect has_logged("the first provision of this list needs a line of its own")
}

test "a label that's stuck to a word is a citation in text, and is run in if that's a heading" {
  text = "(a) Limits.—Rules(1) apply\n    (2) Two"
  expect printed_after("", text, conforms: true).is_empty()
  Env.arguments = ["section.txt"]
  expect main.main() == 1
  expect has_logged("line 2: the first provision of this list needs a line of its own")
}

test "a label that's stuck to a title's number is a citation" {
  text = "SEC. 204(a) Definitions\n(b) Grants"
  expect printed_after("", text, conforms: each(false, true)).is_empty()
}

test "a line that starts with two labels, or with a note, is refused with its own reason" {
  (line, reason) = each(
    (
      "(b) (2) Grants",
      "this line has two designations, and each needs a line and a heading of its own",
    ),
    (
      "(b) and (2A) Grants",
      "each provision needs its own line, though repealed ones may be left out",
    ),
    ("(see note) Grants", "this designation is in no level's sequence"),
  )
  expect_refused("(a) One\n{line}", 2)
  expect has_logged(reason)
}

test "a heading may start with a label that's in no sequence" {
  expect printed_after("", "(a) One\n(b) (2A) Grants", conforms: each(false, true)).is_empty()
}

test "a designation that's in no sequence is refused as that" {
  (text, line_number) = each(("(1) Alpha\n(2) Beta\n(2A) Gamma", 3), ("(a) Alpha\n(a-1) Beta", 2))
  expect_refused(text, line_number)
  expect has_logged("this designation is in no level's sequence")
}

test "a designation of another level is refused as not of the same level" {
  expect_refused("(1) Alpha\n(b) Beta", 2)
  expect has_logged("this designation isn't of the same level")
}
