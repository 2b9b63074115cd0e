// Gathers documents that are exposed in the same way into places, so that one wrong folder is one
// item in the report.
import ./access { Audience, Way, audience_by_mode }
import ./drive { Drive }
import ./exposure { Finding, Verdict, are_all_safe }
import ./matching { Matches }

// The report's sections, most urgent first.
pub type Urgency = reachable | public | unsure | behind

pub table urgency_of(verdict: Verdict) -> Urgency {
  :reachable(_) => :reachable
  :public       => :public
  :unsure(_)    => :unsure
  :behind(_)    => :behind
}

// `top` is the deepest entry whose branch has all the documents. The findings are the first one's.
pub data Place { urgency: Urgency, top: Size, documents: List<Size>, findings: List<Finding> }

// How many times a document is listed in the places of one urgency.
spec fn times_listed(places: [Place], urgency: Urgency, document: Size) -> Int {
  places.sum(place => if place.urgency == urgency { place.documents.count_of(document) } else { 0 })
}

spec fn calls_for(findings: [Finding], urgency: Urgency) -> Bool {
  findings.any(finding => match finding.verdict {
    :reachable(_) => urgency == :reachable
    :public => urgency == :public
    :unsure(_) => urgency == :unsure
    :behind(_) => urgency == :behind
  })
}

spec fn times_due(findings: [List<Finding>], urgency: Urgency, document: Size) -> Int {
  if document < findings.size and calls_for(findings[document], urgency) { 1 } else { 0 }
}

// Within an urgency, those that need no group come first, and then those with the most documents.
pub fn gather(drive: Drive, matches: Matches, findings: [List<Finding>]) -> List<Place> {
  // A document is listed once for each urgency that its findings have, and for no other.
  claim every urgency: Urgency {
    every document: Size {
      times_listed(result, urgency, document) == times_due(findings, urgency, document)
    }
  }

  claim every place in result { not place.documents.is_empty() }
  claim result.all(place => place.urgency == :behind) == are_all_safe(findings)

  matched_folders = Map.of(matches.placements, each => (each.document, each.folder))
  var places = Map<(Urgency, Size?, List<Likeness>), Place>()
  for document, all in findings {
    invariant every urgency: Urgency {
      every each: Size {
        times_listed(places.values(), urgency, each)
          == if each < document { times_due(findings, urgency, each) } else { 0 }
      }
    }

    if all.is_empty() { continue }
    folder = matched_folders.get(document) else drive.entries[document].parent
    for done, urgency in Urgency.all {
      invariant every key, place in places {
        place.urgency == key.0 and not place.documents.is_empty()
      }

      invariant every other: Urgency {
        every each: Size {
          is_done = each < document or (each == document and Int(other) < done)
          times_listed(places.values(), other, each)
            == if is_done { times_due(findings, other, each) } else { 0 }
        }
      }

      here = all.filter(finding => urgency_of(finding.verdict) == urgency)
      if here.is_empty() { continue }
      key = (urgency, folder, here.map(each => likeness(drive, each)))
      empty = Place { urgency, top: document, documents: [], findings: here }
      edit place = places.get_or_insert(key, empty)
      place.top = common_ancestor(drive, place.top, document)
      place.documents.push(document)
    }
  }

  sorted = places.values().sorted_by(place => {
    is_public = place.findings.any(finding => finding.audience.is_public())
    (Int(place.urgency), not is_public, -place.documents.size)
  })

  proof only_safe_places(sorted, findings)
  sorted
}

proof fn only_safe_places(places: [Place], findings: [List<Finding>]) {
  require findings.size <= 1 << 48, every place in places { not place.documents.is_empty() }
  require every urgency: Urgency {
    every document: Size {
      times_listed(places, urgency, document) == times_due(findings, urgency, document)
    }
  }

  claim places.all(place => place.urgency == :behind) == are_all_safe(findings)

  prove every place in places { times_listed(places, place.urgency, place.documents[0]) > 0 }
}

// Folders that let the same people in count as one, since each applicant may have their own.
type Likeness = same(Finding) | behind(way: Way, audience: Audience, entrants: Audience)

fn likeness(drive: Drive, finding: Finding) -> Likeness {
  match finding.verdict {
    :behind(folder) | :unsure(:acl(folder)) => {
      :behind(finding.way, finding.audience, audience_by_mode(drive.entries[folder], :enter))
    }
    :reachable(_) | :public | :unsure(:other_names) => :same(finding)
  }
}

fn common_ancestor(drive: Drive, first: Size, second: Size) -> Size {
  var a = first, b = second
  while a != b {
    (a, b) = (min(a, b), drive.entries[max(a, b)].parent else panic("the drive is one tree"))
  }

  a
}
