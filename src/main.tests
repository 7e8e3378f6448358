// These tests run the real main on a fake terminal. Time is simulated, so waiting takes no time.
import sockets { FakeSignals }
import system { FakeDisk, FakeEnv, FakeLog, FakeStdin, FakeStdout }
import unix { FakeTerminal }

fn disk_with_outline() -> FakeDisk {
  var disk = FakeDisk.new()
  disk.files["section.txt"] = copy "(a) Definitions\n(b) Grants\n(c) Reports\n".bytes
  disk
}

with Env = FakeEnv { vars: Map(), arguments: ["section.txt"] },
  Fs, Disk = disk_with_outline(),
  Log = FakeLog.new(),
  Signals = FakeSignals.new(),
  Stdin = FakeStdin { input: [], stays_open: true },
  Stdout, Console = FakeStdout.new(),
  Terminal = FakeTerminal.new()

fn has_logged(message: Str) -> Bool { Log.lines.any(line => line.contains(message)) }

test "Ctrl-D quits, and the terminal is put back" {
  // If the key were lost, the program would rightly keep running.
  run_as_written()
  Stdin.after(1s, "\x04")
  expect main() == 0 and Terminal.mode is :normal
  expect Stdout.out.contains("Definitions")
}

test "the instructions are printed at the end" {
  run_as_written()
  Stdin.after(1s, "grants\rs\x04")
  expect main() == 0
  expect Stdout.out.ends_with(
    "(1) by striking subsection (b); and\n(2) by redesignating subsection (c) as subsection (b).\n"
  )
}

const grants: [u8] = embed "../examples/grants.txt"

test "the example in README.md prints what it says" {
  run_as_written()
  Fs.files["section.txt"] = copy grants
  Stdin.after(1s, "rural\rbQualified household\r\x04")
  expect main() == 0
  expect Stdout.out.ends_with(
    "(1) in subsection (a), by redesignating paragraphs (3) through (5)"
      + " as paragraphs (4) through (6), respectively; and\n"
      + "(2) in subsection (a), by inserting after paragraph (2) the following:\n"
      + "    “(3) Qualified household”.\n"
  )
}

test "Ctrl-C isn't a success, and prints no instructions" {
  run_as_written()
  Stdin.after(1s, "grants\rs\x03")
  expect main() == 130 and not Stdout.out.contains("as subsection (b).\n")
}

test "the terminal is put back after SIGTERM" {
  run_as_written()  // If the signal were lost, the program would rightly keep running.
  Signals.after(1s, :term)
  _ = main()
  expect Terminal.mode is :normal and Signals.exit_signal == :term
}

test "a signal prints no instructions" {
  run_as_written()
  Stdin.after(1s, "grants\rs")
  Signals.after(2s, each(:term, :hup))
  _ = main()
  expect Stdout.out.contains("striking") and not Stdout.out.contains("as subsection (b).\n")
}

test "a wrong command line exits with 2" {
  Env.arguments = each([], ["section.txt", "other.txt"], ["--unknown"])
  expect main() == 2
}

test "it says so if there's no terminal" {
  Terminal.attached = false
  expect main() == 1 and has_logged("can't use the terminal")
}

test "it says what's wrong with an outline" {
  (text, message) = each(
    ("(b) Grants\n(a) Reports", "line 2: this designation doesn't come after"),
    ("", "the outline has no provisions"),
  )
  Fs.files["section.txt"] = copy text.bytes
  expect main() == 1 and has_logged(message)
}

test "a stray space that hides a provision from its list is refused, with no instructions" {
  run_as_written()
  text = each(
    "(g) Alpha\n(h) Beta\n (i) Gamma\n(j) Delta\n",
    "(G) Alpha\n(H) Beta\n (I) Gamma\n(J) Delta\n",
  )
  Fs.files["section.txt"] = copy text.bytes
  Stdin.after(1s, "beta\rbNew\r\x04")
  expect main() == 1 and Stdout.out.is_empty()
  expect has_logged("line 3: ") and has_logged("check the indentation")
}

test "it says so if the outline is missing" {
  Fs.files.clear()
  expect main() == 1 and has_logged("can't read the outline")
}
