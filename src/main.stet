import cli
import io
import system
import ./acceptance
import ./inputs { BadInput, Inputs }
import ./omissions
import ./report { Report }
import ./survey { Finding }

// Checks that every source file in FOLDER carries the license notice that's expected of it, and
// that the notices file credits each copyright holder and library. Exits with 0 if all is in order,
// 1 if it found a problem, and 2 if it couldn't check everything.
data Options {
  top: cli.File,
  licenses: cli.File,  // a folder of reference texts, with {year}, {holder} and {name} for blanks
  policy: cli.File,    // the license that's expected in each folder
  notices: cli.File,   // the credits that ship with the product
  shows_all: Bool,     // also list the files that pass or are skipped
  is_review: Bool,     // in place of the report, print entries that would accept what was found
}

Options is cli.Cli {
  top as "FOLDER",
  licenses as "--licenses FOLDER",
  policy as "--policy FILE",
  notices as "--notices FILE",
  shows_all as "-a --all",
  is_review as "--review"
}

// The check never changes a file.
claim never uses files except [files.read]

fn check(options: Options) -> u8 {
  // What's printed, and the exit code, are the report on the tree and the inputs that were named.
  claim if succeeds {
    any inputs.read(licenses, policy, notices) returned supplied {
      licenses == options.licenses.path()
        and policy == options.policy.path()
        and notices == options.notices.path()
        and any survey.survey(top, used) returned surveyed {
          findings = acceptance.apply(surveyed, supplied.policy)
          left_out = omissions.find(findings, supplied.policy, supplied.notices)
          found = Report { findings, omissions: left_out }
          page = if options.is_review {
            found.review_text(supplied.policy, supplied.references)
          } else {
            found.text(supplied.policy, options.shows_all)
          }

          top == options.top.path()
            and identical(used, supplied)
            and io.printed() == page.bytes
            and result == found.exit_code()
        }
    }
  }

  // It only passes if each file in the tree may be skipped, is exact for its own folder, or
  // is let through by the policy's entries.
  claim if succeeds and result == 0 {
    any inputs.read returned supplied {
      any io.walk returned entries {
        any survey.survey returned findings {
          every entry in entries {
            entry.stat.kind is :folder or passes(entry, findings, supplied)
          }
        }
      }
    }
  }

  supplied = inputs.read(options.licenses.path(), options.policy.path(), options.notices.path())
  findings = acceptance.apply(survey.survey(options.top.path(), supplied), supplied.policy)
  if findings.all(finding => finding.outcome is :skipped(_)) {
    fail BadInput { message: "{options.top.path()}: there are no source files to check" }
  }

  found = Report {
    findings,
    omissions: omissions.find(findings, supplied.policy, supplied.notices),
  }

  io.with_stdout(print => print(page_of(found, supplied, options)))
  found.exit_code()
}

fn page_of(found: Report, supplied: Inputs, options: Options) -> Text {
  if options.is_review {
    return found.review_text(supplied.policy, supplied.references)
  }

  found.text(supplied.policy, options.shows_all)
}

spec fn passes(entry: io.WalkEntry, findings: [Finding], supplied: Inputs) -> Bool {
  any finding in findings {
    survey.is_finding_of(finding, entry, supplied)
      and (finding.outcome is :checked(:exact(_)) | :skipped(_)
        or acceptance.may_accept(finding, supplied.policy)
        or acceptance.may_cover(finding, findings, supplied.policy))
  }
}

fn main() -> u8 {
  claim cli.read<Options> failed _
    or check failed _ and result == 2
    or any check returned code { result == code }

  options = cli.read<Options>("noticecheck") catch e { return cli.report(e) }
  check(options) catch e {
    message = match e {
      BadInput(bad) => bad.message
      io.Error(error) => error.unquoted()
    }

    io.report(2, "noticecheck: {system.unquoted_line(message)}")
  }
}
