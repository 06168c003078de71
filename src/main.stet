// rollcheck [--step N] FILE...
//
// Checks a database release plan. README.md describes the language and the exit codes.
import cli
import io
import system
import ./parse { Declaration, parse }
import ./release { Release, assemble }
import ./report
import ./review { Review }

// Checks every query of every live version at every step of a database release plan.
data Options {
  files: Files,  // the tables, the versions and one plan, in any order (- is standard input)
  step: Int?,    // show the columns after step N, and the way back from it
}

type Files = List<cli.FileOrDash> where it.size > 0

Options is cli.Cli { files as "FILE" }

fn read_release(files: [cli.FileOrDash]) -> Release {
  var declarations = List<Declaration>()
  for file in files {
    contents = io.reader_or_stdin(file.path()).read_all()

    // Only a comment may hold anything but ASCII, so its encoding doesn't matter.
    declarations += parse(file.text(), contents.utf8_lossy())
  }

  assemble(declarations)
}

fn report_error(exit_code: u8, message: Str) -> u8 {
  io.report(exit_code, "rollcheck: {system.unquoted_line(message)}")
}

fn main() -> u8 {
  // 0 and 1 are verdicts on the release that was read, unless --help was all that was asked for.
  claim if result <= 1 {
    cli.read failed _ or any read_release(_) returned given {
      any Review.of(judged) returned review {
        identical(judged, given) and (result == 0) == review.is_safe()
      }
    }
  }

  // No verdict is given unless its report was printed.
  claim if result <= 1 { cli.read failed _ or io.write_stdout returned _ }

  options = cli.read<Options>("rollcheck") catch e { return cli.report(e) }
  planned = read_release(options.files) catch e { return report_error(2, "{e}") }
  if options.step is some(number) and not (0 <= number <= planned.steps.size) {
    return report_error(2, "--step has to be from 0 to {planned.steps.size}")
  }

  reviewed = Review.of(planned)
  output = match options.step {
    some(number) => report.close_up(planned, reviewed, number)
    none => report.overview(planned, reviewed)
  }

  io.write_stdout(output) catch e { return report_error(3, "the output is incomplete: {e}") }

  if reviewed.is_safe() { 0 } else { 1 }
}
