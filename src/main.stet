import cli
import io
import system
import ./inputs { BadInput }
import ./omissions
import ./report { Report }
import ./survey

// Checks that every source file in FOLDER carries the license notice that's expected of it, and
// that the notices file credits each copyright holder and library. Exits with 0 if all is in order,
// 1 if it found a problem, and 2 if it couldn't check everything.
data Options {
  top: cli.File,
  licenses: cli.File,  // a folder of reference texts, with {year}, {holder} and {name} for blanks
  policy: cli.File,    // the license that's expected in each folder
  notices: cli.File,   // the credits that ship with the product
  shows_all: Bool,     // also list the files that pass or are skipped
}

Options is cli.Cli {
  top as "FOLDER",
  licenses as "--licenses FOLDER",
  policy as "--policy FILE",
  notices as "--notices FILE",
  shows_all as "-a --all"
}

fn check(options: Options) -> u8 {
  supplied = inputs.read(options.licenses.path(), options.policy.path(), options.notices.path())
  findings = survey.survey(options.top.path(), supplied)
  if findings.all(finding => finding.outcome is :skipped(_)) {
    fail BadInput { message: "{options.top.path()}: there are no source files to check" }
  }

  found = Report {
    findings,
    omissions: omissions.find(findings, supplied.policy, supplied.notices),
  }

  io.with_stdout(print => print(found.text(supplied.policy, options.shows_all)))
  found.exit_code()
}

fn main() -> u8 {
  options = cli.read<Options>("noticecheck") catch e { return cli.report(e) }
  check(options) catch e {
    message = match e {
      BadInput(bad) => bad.message
      io.Error(error) => error.unquoted()
    }

    io.report(2, "noticecheck: {system.unquoted_line(message)}")
  }
}
