// Which segments a cut is sure to skip. This is said of a segment's own documents and not of its
// summary, so a summary that was wider than it had to be would break the claims.
part of summaries

// The versions on either side of the entries' revisions.
spec fn versions_touched_by(entries: [Entry]) -> [Version] {
  last = entries.last() else return []
  earlier = versions_touched_by(entries[..entries.size - 1])
  :revised(revision) = last.event else return earlier
  earlier + listed(revision.before) + listed(revision.after)
}

spec fn listed(version: Version?) -> [Version] {
  if version is some(present) { [present] } else { [] }
}

// Every name and every limit in the summary comes from one of the versions.
spec fn Summary.is_tight_around(self, versions: [Version]) -> Bool {
  bounds = @bounds else return true
  (every court in bounds.courts {
    any version in versions { version.classification.court == court }
  })
    and (every subject in bounds.subjects {
      any version in versions { version.classification.subjects.has(subject) }
    })
    and (any version in versions { version.classification.decided == bounds.first_decided })
    and (any version in versions { version.classification.decided == bounds.last_decided })
    and (any version in versions { version.released.seconds == bounds.first_released })
    and (any version in versions { version.released.seconds == bounds.last_released })
}

spec fn has_served(version: Version, grant: Grant, cutoff: Instant) -> Bool {
  cutoff.seconds - version.released.seconds >= grant.delay_days * 86_400
}

// The versions are all from other courts, all on other subjects, all decided too early, all decided
// too late, or all still within the delay.
spec fn misses(grant: Grant, cutoff: Instant, versions: [Version]) -> Bool {
  (every version in versions { not grant.courts.has(version.classification.court) })
    or (every version in versions { not grant.subjects.has_any(version.classification.subjects) })
    or (every version in versions {
      grant.from is some(first) and version.classification.decided < first
    })
    or (every version in versions {
      grant.to is some(last) and version.classification.decided > last
    })
    or (every version in versions { not has_served(version, grant, cutoff) })
}

// The grant is in both licenses, and its delay for these versions is over at both cutoffs.
spec fn is_unchanged(grant: Grant, span: Span, versions: [Version]) -> Bool {
  span.then.grants.has(grant) and span.now.grants.has(grant) and every version in versions {
    has_served(version, grant, span.then.cutoff) and has_served(version, grant, span.now.cutoff)
  }
}

// Each grant of either license misses these entries, which come before the position `end`. If the
// last delivery has dealt with them, a grant may be unchanged instead.
pub spec fn are_beside_the_point(entries: [Entry], end: Int, span: Span) -> Bool {
  versions = versions_touched_by(entries)
  every entitlement in [span.then, span.now] {
    every grant in entitlement.grants {
      misses(grant, entitlement.cutoff, versions)
        or (end <= span.since and is_unchanged(grant, span, versions))
    }
  }
}
