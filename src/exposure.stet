// Finds the documents that are more exposed than their peers.
import ./access { Audience, Routes, Way, audience_by_mode }
import ./drive { Drive, Group }
import ./matching { Matches, Placement }
import ./norms { Protection, find_norms }

pub type Verdict =
  | reachable(lacks: Protection)  // more people have access than at most other stores
  | behind(folder: Size)          // the mode is looser than theirs, but this folder makes up for it
  | unsure(Doubt)                 // the same, but there may be a way past the folder
  | public                        // it needs no group, though it's no worse than its peers

pub type Doubt = other_names | acl(folder: Size)

// For a document that's behind a folder, or may be, `audience` is who its mode alone would let in.
pub data Finding { way: Way, verdict: Verdict, audience: Audience }

// What most other stores do, both in effect and by the mode alone.
type Norm { real: [Protection], by_mode: [Protection], own_group: Group? }

// Returns the findings for each of the drive's entries, in the order of the ways.
pub fn find_exposures(drive: Drive, matches: Matches) -> List<List<Finding>> {
  routes = Routes.of(drive)
  var part_of = List.filled<Size?>(drive.entries.size, none)
  for placement in matches.placements { part_of[placement.document] = placement.part }

  var findings = List.filled(drive.entries.size, List<Finding>())
  for way in Way.all {
    real = find_norms(matches, each => {
      routes.audience(drive.entries[way.subject(drive, each.document)], way.right)
    })

    by_mode = find_norms(matches, each => {
      audience_by_mode(drive.entries[way.subject(drive, each.document)], way.right)
    })

    for index, entry in drive.entries {
      if entry.kind != :file { continue }
      norm = if part_of[index] is some(part) {
        own_group = matches.stores[matches.parts[part].store].own_group
        Norm { real: real[part], by_mode: by_mode[part], own_group }
      } else {
        Norm { real: [], by_mode: [], own_group: none }
      }

      if judge(drive, routes, index, way, norm) is some(finding) { findings[index].push(finding) }
    }
  }

  findings
}

fn judge(drive: Drive, routes: Routes, document: Size, way: Way, norm: Norm) -> Finding? {
  subject = way.subject(drive, document)
  real = routes.audience(drive.entries[subject], way.right)
  if first_lacking(norm.real, real, norm.own_group) is some(lacks) {
    return Finding { way, verdict: :reachable(lacks), audience: real }
  }

  if real.is_public() { return Finding { way, verdict: :public, audience: real } }

  by_mode = audience_by_mode(drive.entries[subject], way.right)
  lacks = try first_lacking(norm.by_mode, by_mode, norm.own_group)
  folder = closing_folder(drive, subject, by_mode, lacks, norm.own_group, heeds_acls: false)
    else panic("folders only add protection, so what most modes have is in the real norm too")

  verdict: Verdict = if drive.entries[subject].has_other_names {
    :unsure(:other_names)
  } else if closing_folder(drive, subject, by_mode, lacks, norm.own_group, heeds_acls: true)
      is some(sure) {
    :behind(sure)
  } else {
    :unsure(:acl(folder))
  }

  Finding { way, verdict, audience: by_mode }
}

// With an access control list, a mode's group bits are the most that the list may grant to anyone.
fn may_admit_others(drive: Drive, folder: Size) -> Bool {
  drive.acl_folders.has(folder) and (drive.entries[folder].mode & 0o010) != 0
}

fn first_lacking(norm: [Protection], audience: Audience, own_group: Group?) -> Protection? {
  norm.first_where(protection => not protection.is_kept_by(audience, own_group))
}

// Returns the nearest folder above an entry at which its audience comes within the limit. With
// `heeds_acls`, a folder that may admit more people than its mode says is taken to be open.
fn closing_folder(
  drive: Drive,
  subject: Size,
  by_mode: Audience,
  limit: Protection,
  own_group: Group?,
  heeds_acls: Bool,
) -> Size? {
  var at = subject, audience = by_mode
  loop {
    at = try drive.entries[at].parent
    if heeds_acls and may_admit_others(drive, at) { continue }
    audience = audience.narrowed(drive.entries[at], :enter)
    if limit.is_kept_by(audience, own_group) { return at }
  }
}
