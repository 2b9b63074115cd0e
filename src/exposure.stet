// Finds the documents that are more exposed than their peers.
import ./access { Audience, Right, Routes, Way, audience_by_mode, can_get_to, has_right, permits }
import ./drive { Drive, Entry, Group, is_below }
import ./matching { Matches, Placement }
import ./norms { Protection, find_norms }

pub type Verdict =
  | reachable(lacks: Protection)  // more people have access than at most other stores
  | behind(folder: Size)          // the mode is loose, but this folder makes up for it
  | unsure(Doubt)                 // the same, but there may be a way past the folder
  | public                        // it needs no group, though it's no worse than its peers

pub type Doubt = other_names | acl(folder: Size)

// For a document that's behind a folder, or may be, `audience` is who its mode alone would let in.
pub data Finding { way: Way, verdict: Verdict, audience: Audience }

// A mode that lets anyone in counts as loose, unless most other stores have such modes too.
const least_by_mode: List<Protection> = [:some_group]

// What most other stores do: in effect, if every list and hard link let people in, and by the mode
// alone.
type Norm { real: [Protection], possible: [Protection], by_mode: [Protection], own_group: Group? }

// Whether an account in these groups has this way to a document.
spec fn can(entries: [Entry], groups: [Group], way: Way, document: Int) -> Bool {
  has_right(entries, groups, subject_of(entries, way, document), way.right)
}

spec fn subject_of(entries: [Entry], way: Way, document: Int) -> Int {
  if way is :read | :change { document } else { entries.get(document)?.parent else -1 }
}

spec fn is_true(entries: [Entry], document: Int, finding: Finding) -> Bool {
  // The account that has only the groups that the finding names.
  example = finding.audience.inside
  if finding.verdict is :reachable(_) | :public {
    can(entries, example, finding.way, document) and every groups: List<Group> {
      finding.audience.admits(groups) == can(entries, groups, finding.way, document)
    }
  } else {
    entries.get(subject_of(entries, finding.way, document)) is some(subject)
      and permits(subject, example, finding.way.right)
      and not can(entries, example, finding.way, document)
      and every groups: List<Group> {
        finding.audience.admits(groups) == permits(subject, groups, finding.way.right)
      }
  }
}

// Whether a folder has an access control list that could let any account in.
spec fn has_live_acl(drive: Drive, folder: Size) -> Bool {
  drive.acl_folders.has(folder)
    and drive.entries.get(folder) is some(entry)
    and entry.mode / 8 % 2 == 1
}

// Whether an account could get from just outside `top` down to an entry, if every list let it in.
spec fn may_get_down(drive: Drive, groups: [Group], top: Size, index: Int) -> Bool {
  every folder in top..drive.entries.size {
    if is_below(drive.entries, index, folder) {
      has_live_acl(drive, folder) or permits(drive.entries[folder], groups, :enter)
    }
  }
}

// Whether an account would have a right on an entry, if every list and every hard link led it
// there.
spec fn may_have(drive: Drive, groups: [Group], index: Int, right: Right) -> Bool {
  drive.entries.get(index) is some(entry)
    and permits(entry, groups, right)
    and (entry.has_other_names or may_get_down(drive, groups, 0, index))
}

// Whether what a finding says is in the way, or may lead around it, is really there.
spec fn has_true_cause(drive: Drive, document: Int, finding: Finding) -> Bool {
  subject = subject_of(drive.entries, finding.way, document)
  entry = drive.entries.get(subject) else return false
  match finding.verdict {
    :behind(folder) => {
      is_below(drive.entries, subject, folder)
        and not entry.has_other_names
        and not has_live_acl(drive, folder)
        and turns_away(drive.entries[folder], finding.audience)
        and not (finding.audience.admits([]) and may_get_down(drive, [], folder, subject))
    }
    :unsure(:acl(folder)) =>
      is_below(drive.entries, subject, folder) and has_live_acl(drive, folder)
    :unsure(:other_names) => entry.has_other_names
    :public => finding.audience.admits([])
    :reachable(_) => true
  }
}

spec fn turns_away(folder: Entry, audience: Audience) -> Bool {
  any groups: List<Group> {
    audience.admits(groups) and not permits(folder, groups, :enter)
  }
}

spec fn is_within(norm: [Protection], groups: [Group], own_group: Group?) -> Bool {
  every limit in norm { limit.allows(groups, own_group) }
}

spec fn warns_of(finding: Finding, way: Way) -> Bool {
  finding.way == way and finding.verdict is :reachable(_) | :public
}

spec fn suspects(finding: Finding, way: Way) -> Bool {
  finding.way == way and finding.verdict is not :behind(_)
}

// Whether an account without groups would have this way, if a hard link were in an open folder.
spec fn is_public_by_link(entries: [Entry], way: Way, document: Int) -> Bool {
  entries.get(subject_of(entries, way, document)) is some(subject)
    and subject.has_other_names
    and permits(subject, [], way.right)
}

// Whether the drive has a document that needs no group, by its own name or perhaps by another.
pub spec fn has_public_document(entries: [Entry]) -> Bool {
  any index in 0..entries.size {
    entries[index].kind == :file and any way: Way {
      can(entries, [], way, index) or is_public_by_link(entries, way, index)
    }
  }
}

pub spec fn are_all_safe(findings: [List<Finding>]) -> Bool {
  every each in findings {
    every finding in each { finding.verdict is :behind(_) }
  }
}

spec fn warns_if_public(entries: [Entry], index: Int, way: Way, findings: [Finding]) -> Bool {
  if entries.get(index)?.kind != :file { return true }
  (not can(entries, [], way, index) or findings.any(finding => warns_of(finding, way)))
    and (not is_public_by_link(entries, way, index) or findings.any(each => suspects(each, way)))
}

// Returns the findings for each of the drive's entries, in the order of the ways.
pub fn find_exposures(drive: Drive, matches: Matches) -> List<List<Finding>> {
  claim result.size == drive.entries.size

  // What's called reachable is, by exactly the accounts that are named. What's called loose has a
  // mode that lets in an account which the folders above it keep out.
  claim every index in 0..result.size {
    every finding in result[index] { is_true(drive.entries, index, finding) }
  }

  // A file that's called safe has no hard link. The folder that's named is above it, has no list
  // that could open it, and turns away someone whom the mode lets in. No account gets from there to
  // the file without a group, whatever the lists in between say.
  claim every index in 0..result.size {
    every finding in result[index] { has_true_cause(drive, index, finding) }
  }

  // Whatever its peers are like, a document that needs no group is reported. So is one that would
  // need none by another name, and it isn't called safe.
  claim every index in 0..result.size {
    every way: Way { warns_if_public(drive.entries, index, way, result[index]) }
  }

  claim if has_public_document(drive.entries) { not are_all_safe(result) }

  routes = Routes.of(drive)
  var part_of = List.filled<Size?>(drive.entries.size, none)
  for placement in matches.placements { part_of[placement.document] = placement.part }

  var findings = List.filled(drive.entries.size, List<Finding>())
  for done, way in Way.all {
    real = find_norms(matches, [], each => {
      routes.audience(drive, way.subject(drive, each.document), way.right)
    })

    possible = find_norms(matches, [], each => {
      possible_audience(drive, way.subject(drive, each.document), way.right)
    })

    by_mode = find_norms(matches, least_by_mode, each => {
      audience_by_mode(drive.entries[way.subject(drive, each.document)], way.right)
    })

    for index, entry in drive.entries {
      invariant every at in 0..findings.size {
        every earlier in 0..done {
          warns_if_public(drive.entries, at, Way.all[earlier], findings[at])
        }
      }

      invariant every at in 0..index { warns_if_public(drive.entries, at, way, findings[at]) }

      if entry.kind != :file { continue }
      norm = if part_of[index] is some(part) {
        own_group = matches.stores[matches.parts[part].store].own_group
        Norm { real: real[part], possible: possible[part], by_mode: by_mode[part], own_group }
      } else {
        Norm { real: [], possible: [], by_mode: least_by_mode, own_group: none }
      }

      if judge(drive, routes, index, way, norm) is some(finding) { findings[index].push(finding) }
    }
  }

  findings
}

fn judge(drive: Drive, routes: Routes, document: Size, way: Way, norm: Norm) -> Finding? {
  proved require routes.are_for(drive.entries)
  claim if result is some(finding) { is_true(drive.entries, document, finding) }
  claim if result is some(finding) { has_true_cause(drive, document, finding) }
  claim if can(drive.entries, [], way, document) {
    result is some(finding) and warns_of(finding, way)
  }

  claim if is_public_by_link(drive.entries, way, document) {
    result is some(finding) and suspects(finding, way)
  }

  // It's called reachable just when an account that the norm shuts out can get at it.
  claim if result is some(finding) and finding.verdict is :reachable(lacks) {
    norm.real.has(lacks) and not lacks.allows(finding.audience.inside, norm.own_group)
  } else {
    every groups: List<Group> {
      if can(drive.entries, groups, way, document) { is_within(norm.real, groups, norm.own_group) }
    }
  }

  // Nothing is found only if the mode keeps to the peers' modes. A file is called safe only if all
  // whom those would shut out are stopped by the named folder or below it, whatever any list says.
  claim every groups: List<Group> {
    subject = subject_of(drive.entries, way, document)
    is_unhindered = match result?.verdict {
      none => true
      some(:behind(folder)) => may_get_down(drive, groups, folder, subject)
      else => false
    }

    if is_unhindered and permits(drive.entries[subject], groups, way.right) {
      is_within(norm.by_mode, groups, norm.own_group)
    }
  }

  // Either way, no hard link or list could let in an account that most other stores are sure to
  // shut out.
  claim every groups: List<Group> {
    subject = subject_of(drive.entries, way, document)
    if result?.verdict is none | some(:behind(_)) and may_have(drive, groups, subject, way.right) {
      is_within(norm.possible, groups, norm.own_group)
    }
  }

  subject = way.subject(drive, document)
  real = routes.audience(drive, subject, way.right)
  if first_lacking(norm.real, real, norm.own_group) is some(lacks) {
    return Finding { way, verdict: :reachable(lacks), audience: real }
  }

  if real.is_public() { return Finding { way, verdict: :public, audience: real } }

  // The peers' modes are no excuse here, since the other name may have no closed folder above it.
  by_mode = audience_by_mode(drive.entries[subject], way.right)
  if drive.entries[subject].has_other_names and by_mode.is_public() {
    return Finding { way, verdict: :unsure(:other_names), audience: by_mode }
  }

  // A mode that's just like its peers' may still depend on folders, as theirs do.
  if judge_folders(drive, subject, by_mode, norm.possible, norm.own_group) is some(:unsure(doubt)) {
    return Finding { way, verdict: :unsure(doubt), audience: by_mode }
  }

  verdict = try judge_folders(drive, subject, by_mode, norm.by_mode, norm.own_group)
  Finding { way, verdict, audience: by_mode }
}

// Returns how sure it is that an entry's folders keep it within some limits, or none if its mode
// does that alone. Its real audience has to be within them.
fn judge_folders(
  drive: Drive,
  subject: Size,
  by_mode: Audience,
  limits: [Protection],
  own_group: Group?,
) -> Verdict? {
  if first_lacking(limits, by_mode, own_group) is none { return none }
  folder = closing_folder(drive, subject, by_mode, limits, own_group, heeds_acls: false)
    else panic("it isn't public and meets the real norm, so the folders give what its mode lacks")

  if drive.entries[subject].has_other_names {
    :unsure(:other_names)
  } else if closing_folder(drive, subject, by_mode, limits, own_group, heeds_acls: true)
      is some(sure) {
    :behind(sure)
  } else {
    :unsure(:acl(highest_acl(drive, subject, folder) else panic("only a list made the difference")))
  }
}

// Returns who would have a right on an entry, if every list and every hard link led them there.
fn possible_audience(drive: Drive, subject: Size, right: Right) -> Audience {
  var at = subject, audience = audience_by_mode(drive.entries[subject], right)
  if drive.entries[subject].has_other_names { return audience }
  while drive.entries[at].parent is some(parent) {
    at = parent
    if not may_admit_others(drive, at) { audience = audience.narrowed(drive.entries[at], :enter) }
  }

  audience
}

// With an access control list, a mode's group bits are the most that the list may grant to anyone.
fn may_admit_others(drive: Drive, folder: Size) -> Bool {
  drive.acl_folders.has(folder) and (drive.entries[folder].mode & 0o010) != 0
}

fn first_lacking(norm: [Protection], audience: Audience, own_group: Group?) -> Protection? {
  norm.first_where(protection => not protection.is_kept_by(audience, own_group))
}

// Returns the nearest folder above an entry at which its audience comes within some limits.
// With `heeds_acls`, a folder that may admit more people than its mode says is taken to be open.
fn closing_folder(
  drive: Drive,
  subject: Size,
  by_mode: Audience,
  limits: [Protection],
  own_group: Group?,
  heeds_acls: Bool,
) -> Size? {
  proved require first_lacking(limits, by_mode, own_group) is not none
  claim if result is some(folder) {
    is_below(drive.entries, subject, folder)
      and turns_away(drive.entries[folder], by_mode)
      and not (heeds_acls and has_live_acl(drive, folder))
  }

  claim every groups: List<Group> {
    if result is some(folder) and by_mode.admits(groups) {
      gets_in = if heeds_acls {
        may_get_down(drive, groups, folder, subject)
      } else {
        can_get_to(drive.entries, groups, subject)
      }

      if gets_in { is_within(limits, groups, own_group) }
    }
  }

  var at = subject, audience = by_mode
  loop {
    invariant every folder in 0..at {
      is_below(drive.entries, subject, folder) == is_below(drive.entries, at, folder)
    }

    invariant not audience.is_nobody and not is_within(limits, audience.inside, own_group)
    invariant every groups: List<Group> {
      if audience.admits(groups) { by_mode.admits(groups) }
    }

    invariant every groups: List<Group> {
      if by_mode.admits(groups) and can_get_to(drive.entries, groups, subject) {
        audience.admits(groups) and can_get_to(drive.entries, groups, at)
      }
    }

    invariant every groups: List<Group> {
      if heeds_acls and by_mode.admits(groups) and may_get_down(drive, groups, at, subject) {
        audience.admits(groups)
      }
    }

    at = try drive.entries[at].parent
    if heeds_acls and may_admit_others(drive, at) { continue }
    spec intruder = audience.inside
    prove by_mode.admits(intruder) and audience.admits(intruder)
    audience = audience.narrowed(drive.entries[at], :enter)
    if first_lacking(limits, audience, own_group) is none {
      prove not permits(drive.entries[at], intruder, :enter)
      return at
    }
  }
}

// Returns the highest folder above an entry, up to `top`, that may admit more than its mode says.
fn highest_acl(drive: Drive, subject: Size, top: Size) -> Size? {
  claim if result is some(folder) {
    is_below(drive.entries, subject, folder) and has_live_acl(drive, folder)
  }

  var at = subject, found: Size? = none
  while drive.entries[at].parent is some(parent) and parent >= top {
    invariant every folder in 0..at {
      is_below(drive.entries, subject, folder) == is_below(drive.entries, at, folder)
    }

    at = parent
    if may_admit_others(drive, at) { found = at }
  }

  found
}
