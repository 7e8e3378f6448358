// The machine on which main.tests and each main_*.tests run the real main. Time is simulated, so
// waiting takes no time.
import sockets { FakeSignals }
import system { FakeDisk, FakeEnv, FakeLog, FakeStdin, FakeStdout }
import unix { FakeStderr, FakeTerminal }

fn disk_with_outline() -> FakeDisk {
  var disk = FakeDisk.new()
  disk.files["section.txt"] = copy "(a) Definitions\n(b) Grants\n(c) Reports\n".bytes
  disk
}

with Env = FakeEnv { vars: Map(), arguments: ["section.txt"] },
  Fs, Disk = disk_with_outline(),
  Log = FakeLog.new(),
  Signals = FakeSignals.new(),
  Stderr = FakeStderr {},
  Stdin = FakeStdin { input: [], stays_open: true },
  Stdout, Console = FakeStdout.new(),
  Terminal = FakeTerminal.new()

pub fn has_logged(message: Str) -> Bool { Log.lines.any(line => line.contains(message)) }

// Types these keys and Ctrl-D. Returns what's printed after the screen is put back.
pub fn printed_after(keys: Str, text: Str, conforms: Bool = false) -> Text {
  run_as_written()
  Env.arguments = if conforms { ["--conform", "section.txt"] } else { ["section.txt"] }
  Fs.files["section.txt"] = copy text.bytes
  Stdin.after(1s, "{keys}\x04")
  expect main() == 0 and Log.lines.is_empty()

  // The screen's output ends with an escape sequence, and that ends with a letter.
  last = Stdout.out.utf8_lossy().cut_last('\x1b').1 else panic("nothing was drawn")
  end = last.bytes.find_where(byte => byte.is_letter()) else panic("the sequence doesn't end")
  printed = last[end + 1..]
  expect not printed.starts_with("\n")
  printed.trim_suffix("\n")
}

// Returns just the conforming instructions. It checks that they come first, and that the rest are
// what the same keys print for the bare headings, without --conform.
pub fn edits_after(keys: Str, text: Str) -> Text {
  plain = printed_after(keys, text.lines().map(line => line.cut_text(".—").0).join("\n"))
  printed = printed_after(keys, text, conforms: true)
  (lines, others) = (printed.lines(), plain.lines())
  count = lines.size - others.size
  expect lines[count..].join("\n") == others.map(line => renumbered(line, count)).join("\n")
  lines[..count].join("\n")
}

// Adds to the number that an instruction starts with. A line that quotes a new provision has none.
fn renumbered(line: Str, added: Int) -> Text {
  opened = line.strip_prefix("(") else return line
  (digits, some(rest)) = opened.cut(')') else panic("the number doesn't end")
  number = digits.to_int() else panic("it isn't a number")
  "({number + added}){rest}"
}

pub fn flags() -> List<Text> { Stderr.bytes.utf8_lossy().lines().map(line => Text(line)) }

// Runs the program on an outline that it should refuse at this line.
pub fn expect_refused(text: Str, line_number: Int) {
  run_as_written()
  if each(false, true) { Env.arguments = ["--conform", "section.txt"] }
  Fs.files["section.txt"] = copy text.bytes
  Stdin.after(1s, "\x04")
  expect main() == 1 and has_logged("line {line_number}: ")
}
