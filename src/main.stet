// permission-survey [OPTIONS] DRIVE
//
// Reads the metadata of a hiring drive, and prints the report.
import cli
import io
import ./drive { Drive }
import ./groups { GroupNames }
import ./legend
import ./policy { Policy }
import ./policy_report
import ./scan

// Finds the fewest rules that describe a hiring drive's groups and modes.
data Options {
  drive: cli.File,
  groups: cli.File?,  // read the groups' names from FILE, and not from /etc/group
}

Options is cli.Cli { drive as "DRIVE", groups as "--groups FILE" }

table Outcome | exit_code: u8 {
  clear       | 0
  failed      | 2
  incomplete  | 3
}

fn summary(drive: Drive, policy: Policy) -> Text {
  entries = drive.entries.size.with_noun("entry", "entries")
  rules = policy.rules.count(rule => rule is not none).with_noun("rule")
  var text = "Surveyed {entries}. The policy has {rules}.\n"
  if not drive.gaps.is_empty() {
    text.add("The survey is incomplete: {drive.gaps.size.with_noun("place")} couldn't be read.\n")
  }

  text
}

fn read_group_names(file: Path?) -> GroupNames {
  contents = if file is some(path) {
    io.read(path)
  } else {
    io.read("/etc/group") catch io.Error { reason: :missing, .. } { [] }
  }

  GroupNames.parse(contents.utf8_lossy())
}

fn survey(options: Options) -> Outcome {
  names = read_group_names(options.groups?.path())
  drive = scan.scan(options.drive.path())
  rules = policy.infer(drive)
  io.with_stdout(print => {
    print(summary(drive, rules))
    print(policy_report.gaps_text(drive))
    print(policy_report.policy_text(drive, rules, names))
    print(legend.legend_text(rules))
  })

  if drive.gaps.is_empty() { :clear } else { :incomplete }
}

fn main() -> u8 {
  options = cli.read<Options>("permission-survey") catch e { return cli.report(e) }
  outcome = survey(options) catch e {
    return io.report(Outcome.failed.exit_code, "permission-survey: {e}")
  }

  outcome.exit_code
}
