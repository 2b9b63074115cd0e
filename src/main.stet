// permission-survey DRIVE
//
// Reads the metadata of a hiring drive, and prints the report.
import cli
import io
import ./drive { Drive }
import ./policy { Policy }
import ./policy_report
import ./scan

// Finds the fewest rules that describe a hiring drive's groups and modes.
data Options { drive: cli.File }

Options is cli.Cli { drive as "DRIVE" }

table Outcome | exit_code: u8 {
  clear       | 0
  failed      | 2
  incomplete  | 3
}

fn summary(drive: Drive, policy: Policy) -> Text {
  entries = drive.entries.size.with_noun("entry", "entries")
  rules = policy.rules.count(rule => rule is not none).with_noun("rule")
  var text = "Surveyed {entries}. The policy has {rules}.\n"
  if not drive.gaps.is_empty() {
    text.add("The survey is incomplete: {drive.gaps.size.with_noun("place")} couldn't be read.\n")
  }

  text
}

fn survey(options: Options) -> Outcome {
  drive = scan.scan(options.drive.path())
  rules = policy.infer(drive)
  io.with_stdout(print => {
    print(summary(drive, rules))
    print(policy_report.gaps_text(drive))
    print(policy_report.policy_text(drive, rules))
  })

  if drive.gaps.is_empty() { :clear } else { :incomplete }
}

fn main() -> u8 {
  options = cli.read<Options>("permission-survey") catch e { return cli.report(e) }
  outcome = survey(options) catch e {
    return io.report(Outcome.failed.exit_code, "permission-survey: {e}")
  }

  outcome.exit_code
}
