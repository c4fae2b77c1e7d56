// What the brief's rules mean, in terms of paths. None of this runs. It's what the claims in the
// other files are measured against, so it's written to be obvious and not to be fast.
import ./town { Section, Switch }

// Whether `path` is an unbroken run of closed switches that leads from `start` to `end`.
pub spec fn leads(closed: Set<Switch>, start: Section, path: [Switch], end: Section) -> Bool {
  last = path.last() else return start == end
  closed.has(last)
    and last.touches(end)
    and leads(closed, start, path[..path.size - 1], last.across(end))
}

pub spec fn feeds(closed: Set<Switch>, source: Section, section: Section) -> Bool {
  source.is_source() and any path: List<Switch> { leads(closed, source, path, section) }
}

// A customer has power exactly when an unbroken path of closed switches reaches a source.
pub spec fn has_power(closed: Set<Switch>, section: Section) -> Bool {
  any source: Section { feeds(closed, source, section) }
}

// Whether a section has power, and all of it comes through this switch.
pub spec fn depends_on(closed: Set<Switch>, section: Section, switch: Switch) -> Bool {
  has_power(closed, section) and every source: Section {
    every path: List<Switch> {
      if source.is_source() and leads(closed, source, path, section) { path.has(switch) }
    }
  }
}

// The amps that the line through a switch carries.
pub spec fn load_on(closed: Set<Switch>, switch: Switch) -> Int {
  Section.all.sum(section => if depends_on(closed, section, switch) {
    Int(section.amps)
  } else {
    0
  })
}

// No section is fed by two sources.
pub spec fn keeps_sources_apart(closed: Set<Switch>) -> Bool {
  every section: Section {
    every one: Section {
      every other: Section {
        if feeds(closed, one, section) and feeds(closed, other, section) { one == other }
      }
    }
  }
}

// Whether a switch is closed and live, and yet both of its sides could get power without it.
pub spec fn is_in_loop(closed: Set<Switch>, switch: Switch) -> Bool {
  closed.has(switch)
    and has_power(closed, switch.near)
    and not depends_on(closed, switch.near, switch)
    and not depends_on(closed, switch.far, switch)
}

// Whether one source reaches both sides of a closed switch without it, so that it completes a ring.
pub spec fn completes_ring(closed: Set<Switch>, switch: Switch) -> Bool {
  closed.has(switch) and any source: Section {
    source.is_source()
      and (any path: List<Switch> {
        leads(closed, source, path, switch.near) and not path.has(switch)
      })
      and any path: List<Switch> {
        leads(closed, source, path, switch.far) and not path.has(switch)
      }
  }
}

// `tagged` has the sections where crews are working. Loops are ruled out too, since the load on a
// line means little if power can go round it.
pub spec fn is_safe(closed: Set<Switch>, tagged: Set<Section>) -> Bool {
  keeps_sources_apart(closed)
    and (every switch: Switch { not is_in_loop(closed, switch) })
    and (every switch: Switch { load_on(closed, switch) <= switch.rating })
    and every section in tagged { not has_power(closed, section) }
}
