// What stays for good: people, services, builds, and a build's being stable.
part of state

fn people_stay(before: State, after: State) -> Bool {
  after.people.all_changes(before.people, (_, _, now) => now is not none)
}

fn services_and_builds_stay(before: State, after: State) -> Bool {
  after.services.all_old_rows(before.services, _ => false)
    and after.builds.all_old_rows(before.builds, _ => false)
}

fn stable_builds_stay(before: State, after: State) -> Bool {
  after.stable.all_old_rows(before.stable, _ => false)
}

fn no_recalled_build_turns_stable(before: State, after: State) -> Bool {
  after.stable.all_changes(before.stable, (key, _, _) => not before.recalls.has(key))
}
