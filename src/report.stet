// Puts the whole report together, and decides the exit code.
import ./drive { Drive }
import ./exposure { are_all_safe, has_public_document }
import ./exposure_report
import ./groups { GroupNames }
import ./legend
import ./matching
import ./places
import ./policy
import ./policy_report
import ./summary

pub table Outcome | exit_code: u8 {
  clear           | 0
  exposed         | 1
  failed          | 2
  incomplete      | 3
}

pub data Report { text: Text, outcome: Outcome }

pub fn report_on(drive: Drive, names: GroupNames, store_depth: Int, lists_all: Bool) -> Report {
  // The outcome is incomplete just when something couldn't be read. Otherwise it's clear just when
  // every finding is behind a closed folder.
  claim (result.outcome == :incomplete) == not drive.gaps.is_empty()
  claim any exposure.find_exposures(judged, _) returned findings {
    identical(judged, drive)
      and if drive.gaps.is_empty() {
        result.outcome == if are_all_safe(findings) { Outcome.clear } else { Outcome.exposed }
      }
  }

  claim if has_public_document(drive.entries) { result.outcome is :exposed | :incomplete }

  claim result.text.contains(policy_report.gaps_text(drive))

  rules = policy.infer(drive)
  matches = matching.match_stores(drive, store_depth)
  exposed = places.gather(drive, matches, exposure.find_exposures(drive, matches))

  head = summary.summary_text(drive, rules, matches, exposed)
  gaps = policy_report.gaps_text(drive)
  spec start = head.size
  var text = head + gaps
  text.add(policy_report.acls_text(drive))
  text.add(exposure_report.places_text(drive, exposed, names, lists_all))
  text.add(policy_report.policy_text(drive, rules, names))
  text.add(legend.legend_text(rules))
  prove appears_at(text, gaps, start)  // Without this, the search is long.

  outcome: Outcome = if not drive.gaps.is_empty() {
    :incomplete
  } else if exposed.all(place => place.urgency == :behind) {
    :clear
  } else {
    :exposed
  }

  Report { text, outcome }
}
