// permission-survey [OPTIONS] DRIVE
//
// Reads the metadata of a hiring drive, and prints the report.
import cli
import io
import ./exposure { has_public_document }
import ./groups { GroupNames }
import ./policy_report
import ./report { Outcome }
import ./scan

// Apart from the scan, the program only reads the group names, before it knows of any document.
claim never uses files except [scan.scan, read_group_names]
claim before read_group_names(_) { scan.scan never called }

type Depth = Int where it >= 1, "has to be at least 1"

// Finds the fewest rules that describe a hiring drive's groups and modes, and the places where
// applications are more exposed than at other stores.
data Options {
  drive: cli.File,
  groups: cli.File?,       // read the groups' names from FILE, and not from /etc/group
  store_depth: Depth = 1,  // the stores' folders are N levels below DRIVE
  all: Bool,               // name every exposed document, and not just three for each place
}

Options is cli.Cli { drive as "DRIVE", groups as "--groups FILE" }

fn read_group_names(file: Path?) -> GroupNames {
  claim never uses files except [io.read]
  claim io.read.calls.size <= 1

  contents = if file is some(path) {
    io.read(path)
  } else {
    io.read("/etc/group") catch io.Error { reason: :missing, .. } { [] }
  }

  GroupNames.parse(contents.utf8_lossy())
}

fn survey(options: Options) -> Outcome {
  names = read_group_names(options.groups?.path())
  drive = scan.scan(options.drive.path())
  found = report.report_on(drive, names, options.store_depth, lists_all: options.all)
  io.with_stdout(print => print(found.text))
  found.outcome
}

fn main() -> u8 {
  // Unless the command line stops it or the survey fails, it reports on the drive that it scanned.
  claim cli.read failed _ or (survey failed _ and result == 2) or any scan.scan(_) returned drive {
    any report.report_on(reported) returned _ { identical(reported, drive) }
  }

  // It never says that all is well of a drive with a document that needs no group.
  claim every scan.scan(_) returned drive {
    if has_public_document(drive.entries) { result != 0 }
  }

  // If a read failed, it prints the gaps and exits with 3, unless it can't print at all.
  claim every scan.scan(_) returned drive {
    if not drive.gaps.is_empty() and io.with_stdout never failed {
      result == 3 and io.printed() is some(out) and out.contains(policy_report.gaps_text(drive))
    }
  }

  // It prints the report and nothing else, and exits with the code that README.md gives.
  claim every report.report_on(_) returned found {
    if io.with_stdout never failed {
      io.printed() == found.text.bytes
        and result == match found.outcome {
          :clear => 0
          :exposed => 1
          :failed => 2
          :incomplete => 3
        }
    }
  }

  options = cli.read<Options>("permission-survey") catch e { return cli.report(e) }
  outcome = survey(options) catch e {
    return io.report(Outcome.failed.exit_code, "permission-survey: {e}")
  }

  outcome.exit_code
}
