// Gathers documents that are exposed in the same way into places, so that one wrong folder is one
// item in the report.
import ./access { Audience, Way, audience_by_mode }
import ./drive { Drive }
import ./exposure { Finding, Verdict }
import ./matching { Matches }

// The report's sections, most urgent first.
pub type Urgency = reachable | public | unsure | behind

pub table urgency_of(verdict: Verdict) -> Urgency {
  :reachable(_) => :reachable
  :public       => :public
  :unsure(_)    => :unsure
  :behind(_)    => :behind
}

// `top` is the deepest entry whose branch has all the documents. The findings are the first one's.
pub data Place { urgency: Urgency, top: Size, documents: List<Size>, findings: List<Finding> }

// Within an urgency, those that need no group come first, and then those with the most documents.
pub fn gather(drive: Drive, matches: Matches, findings: [List<Finding>]) -> List<Place> {
  matched_folders = Map.of(matches.placements, each => (each.document, each.folder))
  var places = Map<(Urgency, Size?, List<Likeness>), Place>()
  for document, all in findings {
    if all.is_empty() { continue }
    folder = matched_folders.get(document) else drive.entries[document].parent
    for urgency in Urgency.all {
      here = all.filter(finding => urgency_of(finding.verdict) == urgency)
      if here.is_empty() { continue }
      key = (urgency, folder, here.map(each => likeness(drive, each)))
      empty = Place { urgency, top: document, documents: [], findings: here }
      edit place = places.get_or_insert(key, empty)
      place.top = common_ancestor(drive, place.top, document)
      place.documents.push(document)
    }
  }

  places.values().sorted_by(place => {
    is_public = place.findings.any(finding => finding.audience.is_public())
    (Int(place.urgency), not is_public, -place.documents.size)
  })
}

// Folders that let the same people in count as one, since each applicant may have their own.
type Likeness = same(Finding) | behind(way: Way, audience: Audience, entrants: Audience)

fn likeness(drive: Drive, finding: Finding) -> Likeness {
  match finding.verdict {
    :behind(folder) | :unsure(:acl(folder)) => {
      :behind(finding.way, finding.audience, audience_by_mode(drive.entries[folder], :enter))
    }
    :reachable(_) | :public | :unsure(:other_names) => :same(finding)
  }
}

fn common_ancestor(drive: Drive, first: Size, second: Size) -> Size {
  var a = first, b = second
  while a != b {
    (a, b) = (min(a, b), drive.entries[max(a, b)].parent else panic("the drive is one tree"))
  }

  a
}
