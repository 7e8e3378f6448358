// How the program starts and ends, and the examples in README.md.
import ./helpers { section_204, section_9 }

with main

test "Ctrl-D quits, and the terminal is put back" {
  // If the key were lost, the program would rightly keep running.
  run_as_written()
  Stdin.after(1s, "\x04")
  expect main() == 0 and Terminal.mode is :normal
  expect Stdout.out.contains("Definitions")
}

test "the instructions are printed at the end" {
  run_as_written()
  Stdin.after(1s, "grants\rs\x04")
  expect main() == 0
  expect Stdout.out.ends_with(
    "(1) by striking subsection (b); and\n(2) by redesignating subsection (c) as subsection (b).\n"
  )
}

test "Ctrl-C isn't a success, and prints no instructions" {
  run_as_written()
  Stdin.after(1s, "grants\rs\x03")
  expect main() == 130 and not Stdout.out.contains("as subsection (b).\n")
}

test "Ctrl-C prints no flags" {
  run_as_written()
  Env.arguments = ["section.txt", "--conform"]
  Fs.files["section.txt"] = copy section_9().bytes
  Stdin.after(1s, "contents\rs\x03")
  expect main() == 130 and flags().is_empty()
}

test "the terminal is put back after SIGTERM" {
  run_as_written()  // If the signal were lost, the program would rightly keep running.
  Signals.after(1s, :term)
  _ = main()
  expect Terminal.mode is :normal and Signals.exit_signal == :term
}

test "a signal prints no instructions" {
  run_as_written()
  Stdin.after(1s, "grants\rs")
  Signals.after(2s, each(:term, :hup))
  _ = main()
  expect Stdout.out.contains("striking") and not Stdout.out.contains("as subsection (b).\n")
}

test "a wrong command line exits with 2" {
  Env.arguments = each([], ["section.txt", "other.txt"], ["--unknown"])
  expect main() == 2
}

test "a run with no terminal says so, and exits with 1" {
  Terminal.attached = false
  expect main() == 1 and has_logged("can't use the terminal")
}

test "the example in README.md prints what it says" {
  run_as_written()
  Fs.files["section.txt"] = copy section_204().bytes
  Stdin.after(1s, "rural\rbQualified household\r\x04")
  expect main() == 0
  expect Stdout.out.ends_with(
    "(1) in subsection (a), by redesignating paragraphs (3) through (5)"
      + " as paragraphs (4) through (6), respectively; and\n"
      + "(2) in subsection (a), by inserting after paragraph (2) the following:\n"
      + "    “(3) Qualified household”.\n"
  )
}

test "the replacement in README.md prints what it says" {
  expect printed_after("rural\rs\raQualified area\r", section_204()) == """
    (1) in subsection (a), by striking paragraph (3) and inserting the following:
        “(3) Qualified area”.
    """
}

test "references are conformed ahead of an insertion" {
  expect printed_after("filing\raFees\r", section_9(), conforms: true) == """
    (1) in subsection (a), by striking “subsection (b)(2)” and inserting “subsection (b)(3)”;
    (2) in subsection (b), in the matter preceding paragraph (1), by striking “paragraph (3)” and inserting “paragraph (4)”;
    (3) in subsection (b)(3), by striking “Paragraph (2)” and inserting “Paragraph (3)”;
    (4) in subsection (c)(1), by striking “paragraph (2) of subsection (b)” and inserting “paragraph (3) of subsection (b)”;
    (5) in subsection (b), by redesignating paragraphs (2) and (3) as paragraphs (3) and (4), respectively; and
    (6) in subsection (b), by inserting after paragraph (1) the following:
        “(2) Fees”.
    """
  expect flags().is_empty()
}
