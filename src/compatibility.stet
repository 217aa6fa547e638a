// Whether the services in a ring can use each other.
import json { Json }
import ./gate { Obstacle }
import ./rings { Running }
import ./services { Builds }
import ./versions { is_in_range, Range, Version }

// This version of `service` needs `needs` in `range`, but would find it at `found`, or not at all.
pub data Conflict { service: Text, version: Version, needs: Text, range: Range, found: Version? }
pub Conflict is Json { writes_null = true }

pub spec fn is_compatible(builds: Builds, running: Running) -> Bool {
  every service, version in running {
    builds.row((service, version)) is some(build) and every needed, range in build.needs {
      running.get(needed) is some(found) and is_in_range(found, range)
    }
  }
}

// This looks at the whole ring, so it finds both a moved service that lacks something, and one that
// stayed where it was and has lost something.
pub fn obstacles(builds: Builds, running: Running) -> List<Obstacle> {
  claim result.is_empty() == is_compatible(builds, running)

  var conflicts = List<Obstacle>()
  for service, version in running {
    build = builds.get((service, version)) else panic("a rollout only names builds that exist")
    for needs, range in build.needs {
      found = running.get(needs)
      if found is some(actual) and range.allows(actual) { continue }
      conflicts.push(:incompatible(Conflict { service, version, needs, range, found }))
    }
  }

  conflicts
}
