// How most other stores protect the documents in a branch. Each store has one vote, however many
// documents it has, so a big careless store can't make itself the norm.
import ./access { Audience }
import ./drive { Group }
import ./matching { Matches, Placement }

// A limit on who has access, strongest first. `store_group` lets stores that each have a group of
// their own be compared. `group_or_own` is what the store that owns a group has in common with
// others that use it.
pub type Protection = owner_only | store_group | group(Group) | group_or_own(Group) | some_group

// Whether an account in these groups is within the limit, in a store with this group of its own.
pub spec fn Protection.allows(self, groups: [Group], own_group: Group?) -> Bool {
  match self {
    :owner_only => false
    :store_group => own_group is some(group) and groups.has(group)
    :group(group) => groups.has(group)
    :group_or_own(group) => groups.has(group) or (own_group is some(own) and groups.has(own))
    :some_group => groups.size > 0
  }
}

// Whether everyone in the audience is within the limit.
pub fn Protection.is_kept_by(self, audience: Audience, own_group: Group?) -> Bool {
  claim result or (audience.admits(audience.inside) and not @allows(audience.inside, own_group))
  claim every groups: List<Group> {
    if result and audience.admits(groups) { @allows(groups, own_group) }
  }

  audience.is_nobody or match self {
    :owner_only => false
    :store_group => own_group is some(group) and audience.inside.has(group)
    :group(group) => audience.inside.has(group)
    :group_or_own(group) => audience.inside.any(each => each == group or each == own_group)
    :some_group => not audience.inside.is_empty()
  }
}

fn Protection.weakness(self) -> Int {
  match self {
    :owner_only => 0
    :store_group => 1
    :group(_) => 2
    :group_or_own(_) => 3
    :some_group => 4
  }
}

// `owner_only` implies all the others, so it stands alone.
fn protections_of(audience: Audience, own_group: Group?) -> List<Protection> {
  if audience.is_nobody { return [:owner_only] }
  var found = List<Protection>()
  for group in audience.inside {
    found.push(if group == own_group { :store_group } else { :group(group) })
    found.push(:group_or_own(group))
  }

  if not found.is_empty() { found.push(:some_group) }
  found
}

// Counts the protections that some voters have. The voters are documents, or stores.
type Tally { voters: Int = 0, counts: Map<Protection, Int> = Map() }

fn Tally.add(edit self, vote: [Protection]) {
  @voters += 1
  for protection in vote { @counts.increment(protection) }
}

fn Tally.merge(edit self, other: Tally) {
  @voters += other.voters
  for protection, count in other.counts { @counts.get_or_insert(protection, 0) += count }
}

fn Tally.count(self, protection: Protection) -> Int { @counts.get(protection) else 0 }

// Forgets what can't have a majority, whichever vote is left out. Otherwise stores that each have
// a different group would take quadratic time.
fn Tally.drop_minorities(edit self) {
  needed = @voters.ceil_div(2) - @count(:owner_only)
  @counts.retain((protection, count) => protection is :owner_only | :some_group or count >= needed)
}

// Forgets `group_or_own` unless a group is one store's own and others use it too, since a stronger
// protection then has all of its votes. Otherwise it could be in a norm once for every store.
fn Tally.drop_implied(edit self) {
  all = copy self
  @counts.retain((protection, count) => {
    :group_or_own(group) = protection else return true
    0 < all.count(:group(group)) < count
  })
}

// Returns what more than half of the voters have, strongest first, leaving out one vote if given.
fn Tally.majority(self, without: [Protection]? = none) -> List<Protection> {
  voters = if without is none { @voters } else { @voters - 1 }
  left_out = without else []
  closed = @count(:owner_only) - left_out.count(each => each == :owner_only)
  if closed * 2 > voters { return [:owner_only] }

  var found = List<Protection>()
  for protection, count in @counts {
    holders = closed + count - left_out.count(each => each == protection)
    if protection != :owner_only and holders * 2 > voters { found.push(protection) }
  }

  found.sorted_by(protection => protection.weakness())
}

// Whether more than half of the other voters have no protection at all.
fn Tally.is_mostly_public(self, without: [Protection]) -> Bool {
  public = @voters
    - @count(:owner_only)
    - @count(:some_group)
    - if without.is_empty() { 1 } else { 0 }
  public * 2 > @voters - 1
}

// Returns, for each part, the protections that most other stores have in that branch. If they're
// evenly split or there are none, it's `undecided`.
pub fn find_norms(
  matches: Matches,
  undecided: [Protection],
  audience_of: fn(Placement) -> Audience,
) -> List<List<Protection>> {
  votes = store_votes(matches, audience_of)
  var tallies = List.filled(matches.branch_count, Tally {})
  for index, part in matches.parts { tallies[part.branch].add(votes[index]) }
  for edit tally in tallies {
    tally.drop_implied()
    tally.drop_minorities()
  }

  List.filled_by(votes.size, index => {
    tally = tallies[matches.parts[index].branch]
    norm = tally.majority(without: votes[index])
    if norm.is_empty() and not tally.is_mostly_public(votes[index]) { copy undecided } else { norm }
  })
}

// A part votes for what most of its documents have. The matched parts below it count only if it has
// no documents of its own, since they may be kept differently on purpose.
fn store_votes(matches: Matches, audience_of: fn(Placement) -> Audience) -> List<List<Protection>> {
  var tallies = List.filled(matches.parts.size, Tally {})
  for placement in matches.placements {
    store = matches.stores[matches.parts[placement.part].store]
    tallies[placement.part].add(protections_of(audience_of(placement), store.own_group))
  }

  has_own = tallies.map(tally => tally.voters > 0)
  for index, part in reverse matches.parts {
    if part.parent is some(parent) and not has_own[parent] {
      tallies.edit_two(parent, index, (above, below) => above.merge(below))
    }
  }

  tallies.map(tally => tally.majority())
}
