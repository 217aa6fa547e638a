// The builds that a service can go back to in a ring.
import ./state { State }
import ./versions { is_in_range, is_older, Range, Version }

// Whether `version` is one that the service can go back to from the build `from`.
pub spec fn is_fallback(
  state: State,
  ring: Text,
  service: Text,
  version: Version,
  from: Version,
) -> Bool {
  is_older(version, from)
    and state.has_run.row((ring, service, version)) is not none
    and state.recalls.row((service, version)) is none
}

// Whether the build `from` has a fallback, and the newest one is in the range.
pub spec fn takes_newest(
  range: Range,
  state: State,
  ring: Text,
  service: Text,
  from: Version,
) -> Bool {
  any newest: Version {
    is_fallback(state, ring, service, newest, from)
      and is_in_range(newest, range)
      and every other: Version {
        if is_fallback(state, ring, service, other, from) { not is_older(newest, other) }
      }
  }
}
