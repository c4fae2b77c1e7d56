// What the brief's rules mean, in terms of paths. None of this runs. It's what the claims in the
// other files are measured against, so it's written to be obvious and not to be fast.
import ./town { Section, Switch }

// Whether `path` is an unbroken run of closed switches that leads from `start` to `end`.
pub spec fn leads(closed: Set<Switch>, start: Section, path: [Switch], end: Section) -> Bool {
  last = path.last() else return start == end
  closed.has(last)
    and last.touches(end)
    and leads(closed, start, path[..path.size - 1], last.across(end))
}

pub spec fn feeds(closed: Set<Switch>, source: Section, section: Section) -> Bool {
  source.is_source() and any path: List<Switch> { leads(closed, source, path, section) }
}

// A customer has power exactly when an unbroken path of closed switches reaches a source.
pub spec fn has_power(closed: Set<Switch>, section: Section) -> Bool {
  any source: Section { feeds(closed, source, section) }
}
