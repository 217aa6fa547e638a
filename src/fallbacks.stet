// The builds that a service can go back to in a ring.
import ./state { State }
import ./versions { is_in_range, is_older, Range, Version }

// Whether `version` is one that the service can go back to from the build `from`.
pub spec fn is_fallback(
  state: State,
  ring: Text,
  service: Text,
  version: Version,
  from: Version,
) -> Bool {
  is_older(version, from)
    and state.has_run.row((ring, service, version)) is not none
    and state.recalls.row((service, version)) is none
}

// Whether the build `from` has a fallback, and the newest one is in the range.
pub spec fn takes_newest(
  range: Range,
  state: State,
  ring: Text,
  service: Text,
  from: Version,
) -> Bool {
  opaque
  any version: Version {
    is_fallback(state, ring, service, version, from)
      and is_in_range(version, range)
      and every other: Version {
        if is_fallback(state, ring, service, other, from) { not is_older(version, other) }
      }
  }
}

pub fn has_newest_in(range: Range, state: State, ring: Text, service: Text, from: Version) -> Bool {
  claim result == takes_newest(range, state, ring, service, from)

  newest(state, ring, service, from) is some(version) and range.allows(version)
}

// A way out has its own search, which skips to a range of versions. The prover can't follow that
// far enough to show that it finds the newest.
fn newest(state: State, ring: Text, service: Text, from: Version) -> Version? {
  claim if result is some(version) { is_fallback(state, ring, service, version, from) }
  claim every other: Version {
    if is_fallback(state, ring, service, other, from) {
      result is some(version) and not is_older(version, other)
    }
  }

  for row in state.has_run.all().under((ring, service)).reversed() {
    invariant every other: Version {
      if is_fallback(state, ring, service, other, from) {
        _rest.rows_left().get((ring, service, other)) is not none
      }
    }

    (_, _, version) = row.key()
    if version < from and not state.recalls.has((service, version)) { return version }
  }

  none
}
