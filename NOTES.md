# Notes

## Rules that must always hold
1. No ring ever runs a service without the services that it needs, at versions that it can use,
   even when requests race.
2. Builds that are requested together all move, or none does, and a refusal says what's in the way.
3. A build is promoted to a ring only while it runs in the ring before. Having run there isn't
   enough, so a build that was rolled back there goes no further. Without a promotion, a ring gains
   a service only by getting back the stable build that was last removed from it.
4. Nothing is promoted to a ring while it's frozen. A freeze that began as it was declared holds
   even if the clock is set back.
5. The share of users on builds that aren't stable is never over the cap. So the cap also stops a
   rollback to an unstable build, but never one to a stable build, or to none. It stops a rise in a
   ring's share too.
6. Only a release manager declares a build stable, since a team that could do it would be outside
   the cap. That can't be taken back.
7. No two rings have the same share, and they never change their order. Only a release manager
   changes a share, and that moves no build. A ring that a pending or applied rollout names is never
   removed.
8. A promotion has enough approvals at the moment that it takes effect, and its requester's own is
   never one of them. An approval is given and withdrawn only by its approver, and never counts for
   a team that they joined after giving it.
9. Once the token that requested a rollout is replaced or revoked, the rollout needs at least one
   approval from each of its teams.
10. An old request never undoes what has happened since. A rollback or a removal only takes out the
    build that was running when it was requested, and a promotion never brings back a build that was
    taken out of its ring after it was requested.
11. A team's own rollback, requested with a token that's still good, waits for no approval or freeze,
    and isn't refused for lack of room within its daily 100. README.md says how much room is kept,
    which is less for a larger rollback. Large requests never use up the room that a team needs to
    roll one service back, or that the deployer needs to read the rings.
12. While a build is recalled, no ring starts running it, whenever the rollout was requested or
    approved, and even when requests race. No promotion makes a build rely on it by leaving out its
    newest fallback. Only a release manager lifts a recall.
13. If nothing has changed since a way out was shown, its moves take the build out of that ring, and
    meet no obstacle but approvals and the cap.
14. Every change is in the history, as it happened and with who made it, and the history is never
    rewritten.

## Other rules that a user would notice

### People
- Admins take no part in releases, but they're trusted, since they can act as anyone. The service
  can't tell if one human has two names.
- One person may have any roles. So a developer who's also a release manager can release alone, by
  setting the rings' approvals to 0 and declaring their own build stable.
- A team is just a name that people and services share. An approver who's on two of a rollout's teams
  counts for both.

### Builds and recalls
- A build can't need its own service, an unknown service, or a range that ends where it starts or
  before.
- A build can be declared stable or recalled before it has run, and a recall's reason may be empty.
  On the paths for recalls, an unknown build gets 404 before the caller's role is looked at.
- `needs_recalled` is judged for every `promote` move, even of a build that's already running, or
  beside the recalled build's own promotion. It looks only at the promoted build's own needs, and one
  that the recalled build doesn't meet gets only `incompatible`.
- A way out never adds a service to a ring or moves one forward, even where that would change fewer.

### Rings, the cap and freezes
- A ring can be added between others, and promotions then have to go through it.
- A change to a ring gets 400 if its `share` or `approvals` is null. A share that's both out of order
  and over the cap gets `out_of_order`. A change that repeats the present values still adds an event.
- The cap can't be set below the present exposure. To stop promotions, declare a freeze.
- A freeze includes its start and not its end, and one that's dated in the past starts now. It has
  no exceptions: a release manager has to lift it.
- A freeze outlasts the removal of its ring, and covers a new ring of that name.

### Rollouts and the history
- Several rollouts may be pending for one service, and none expires, though its approvals do. One
  that got `moved_on` can be applied once the version in its `from` runs again.
- `taken_back` is only said of the build that was running, and not of those that its rollback passed
  over.
- A refused request changes nothing, so it isn't in the history.
- `?about=` finds nothing for a name that's misspelled, and everything if it's empty. `ring:NAME`
  leaves out the freezes on all rings, and `person:NAME` finds changes to that person, and not those
  that they made.
- Rollouts are listed with the latest request first, services by name, and freezes with the soonest
  end first. A page has up to 200 items, and a `from` that can't be read gives the first page.

### Limits
- A name has 1 to 64 lower-case letters, digits, hyphens or underscores. A version has no leading
  zeros and no suffix, and up to 15 digits in each part.
- There can be 2,000 services, 20 rings and 1,000 freezes that haven't ended. A build can have 100
  needs with 20 exceptions each, a person 100 teams, a ring 10 approvals, and a reason 1,000 bytes.
  Builds, rollouts and the history are kept for good, with no quota.
- The daily 100 are counted against whoever makes the write, even while there's room. A refusal or
  a repeat under an `Idempotency-Key` isn't counted, and a restart resets the count. A recall or a
  lift that changes nothing isn't counted either, and gets 200 even once they're used up. When
  memory is full, its `Idempotency-Key` isn't kept, so a repeat is judged afresh.

### Data from older releases
- It all opens, but an older release may then refuse to open it.
- An approval that was saved before its giver's teams were recorded is still listed, but counts for no
  team until it's given again.
- A rollout that was saved before `from` was recorded has null for each version in it, so its rollback
  of a running service gets `moved_on`. It counts as requested with a token that has since been
  replaced.
- A removal that was applied before removals were recorded can't be undone.
- A rollback or a removal that was applied before `taken_back` was added never causes it. A later one
  does, even for a promotion that was already pending.
