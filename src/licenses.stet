// Which documents a license allows, and when.
import bytes { Bytes }
import json { Json }
import time { Date }
import ./documents { Name, Version }
import ./instants { Instant, seconds_per_day }

// The courts or the subjects that a grant covers. In JSON it's "all", or a list of names.
pub type Scope = unlimited(All) | only(List<Name>)
pub type All = | all

pub Scope is Json { tag = :untagged }
pub Scope is Bytes

// One slice of the collection. A license is a list of these, and allows what any of them allows.
pub data Grant {
  courts: Scope,
  subjects: Scope,
  from: Date? = none,
  to: Date? = none,
  delay_days: u32 = 0,
} where is_in_order(from, to), "`from` is after `to`"

pub Grant is Json

// A license as it stands at one moment.
pub data Entitlement { grants: List<Grant>, cutoff: Instant }

// A missing date is an open end, which is in order with any other.
pub fn is_in_order(earlier: Date?, later: Date?) -> Bool {
  if earlier is some(first) and later is some(last) { first <= last } else { true }
}

pub fn Scope.has(self, name: Name) -> Bool {
  if self is :only(names) { names.has(name) } else { true }
}

pub fn Scope.has_any(self, candidates: [Name]) -> Bool {
  self is :unlimited(_) or candidates.any(name => @has(name))
}

// The latest release whose delay is over at the cutoff, in seconds.
pub fn Grant.horizon(self, cutoff: Instant) -> Int {
  cutoff.seconds - Int(@delay_days) * seconds_per_day
}

pub fn Grant.allows(self, version: Version, cutoff: Instant) -> Bool {
  spec classified = version.classification
  spec is_other_court = @courts is :only(names) and not names.has(classified.court)
  spec is_other_subject = @subjects is :only(names)
    and every subject in classified.subjects { not names.has(subject) }
  spec is_other_date = (@from is some(first) and classified.decided < first)
    or (@to is some(last) and classified.decided > last)
  spec is_too_soon = cutoff.seconds - version.released.seconds < @delay_days * 86_400

  // Each of these holds a document back, and nothing else does.
  claim result == not (is_other_court or is_other_subject or is_other_date or is_too_soon)

  @courts.has(version.classification.court)
    and @subjects.has_any(version.classification.subjects)
    and @allows_dates(version, cutoff)
}

pub fn Grant.allows_dates(self, version: Version, cutoff: Instant) -> Bool {
  is_in_order(@from, version.classification.decided)
    and is_in_order(version.classification.decided, @to)
    and version.released.seconds <= @horizon(cutoff)
}

pub fn Entitlement.allows(self, version: Version) -> Bool {
  claim result == any grant in @grants { grant.allows(version, @cutoff) }

  @grants.any(grant => grant.allows(version, @cutoff))
}

// What a customer with this entitlement holds of a document.
pub fn Entitlement.view(self, version: Version?) -> Version? {
  claim if result is some(shown) { version == shown and @allows(shown) }
  claim if result is none and version is some(hidden) { not @allows(hidden) }

  if version is some(present) and @allows(present) { present } else { none }
}

pub proof fn waiting_takes_nothing_away(
  earlier: Entitlement,
  later: Entitlement,
  version: Version,
) {
  require earlier.grants == later.grants, earlier.cutoff.seconds <= later.cutoff.seconds
  claim if earlier.allows(version) { later.allows(version) }
}
