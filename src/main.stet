// redesignate [--conform] OUTLINE
//
// Loads a section's outline, lets the drafter mark it on the terminal, and prints the instructions.
must be proved

import cli
import io
import screen_io { ScreenIo }
import terminal
import extra/term_ui as ui
import ./app { App }
import ./outline { Outline }
import ./view

// Composes the redesignation instructions for an amendment to the section in OUTLINE. That file has
// a line for each provision, such as "(a) In general", indented below its parent.
data Options {
  file: cli.File,
  conform: Bool,  // amend the cross-references too, in headings and in text that follows ".—"
}

Options is cli.Cli { file as "OUTLINE" }

// How long the program has to finish after a signal such as SIGTERM.
const time_to_stop = 5s

type Failure { message: LogLine }

fn load(path: Path, conforms: Bool) -> Outline {
  text = io.read_text(path) catch e { fail Failure { message: "can't read the outline: {e}" } }
  outline.parse(text, conforms) catch e {
    message: LogLine = match e {
      outline.InvalidLine(line) => "line {line.line_number}: {line.problem.message}"
      outline.NoProvisions(_) => "the outline has no provisions"
    }

    fail Failure { message }
  }
}

// Takes over the terminal, runs the view until it ends, and then puts the terminal back. Standard
// output may be a file or a pipe, which gets nothing of the screen.
fn run_on_screen(edit app: App) -> ui.Ending {
  (ending, received) = terminal.take_over_output(() => {
    terminal.full_screen(time_to_stop, screen => with ScreenIo = screen.io() {
      ui.run(edit app, (edit running_app, edit provider) => with ui.View = edit provider {
        view.show(edit running_app)
      })
    })
  }) catch e {
    fail Failure { message: "can't use the terminal: {e}" }
  }

  // If a signal stopped the program, it exits by that signal once main has returned.
  if received is some(signal) { Signals.exit_with_signal(signal) }
  ending
}

fn run(options: Options) -> u8 {
  var app = App.new(load(options.file.path(), options.conform))
  if run_on_screen(edit app) is :interrupted { return 130 }  // as a shell reports Ctrl-C
  for instruction in app.review.instructions { Console.print(instruction) }
  for flag in app.review.flags { io.print_error(flag) }
  0
}

fn main() -> u8 {
  options = cli.read<Options>("redesignate") catch e { return cli.report(e) }
  run(options) catch failure { io.report(1, "redesignate: {failure.message}") }
}
