# Notes

## Open questions about the spec
None.

## Rules that must always hold
1. No ring ever runs a service without the services that it needs, at versions that it can use,
   even when requests race.
2. Builds that are requested together all move, or none does, and a refusal says what's in the way.
3. A build is promoted to a ring only while it runs in the ring before. Having run there isn't
   enough, so a build that was rolled back there goes no further. Without a promotion, a ring gains
   a service only by getting back the stable build that was last removed from it.
4. Nothing is promoted to a ring while it's frozen. A freeze that began as it was declared holds
   even if the clock is set back.
5. The share of users on builds that aren't stable is never over the cap. So the cap also stops a
   rollback to an unstable build, but never one to a stable build, or to none. It stops a rise in a
   ring's share too.
6. A promotion has enough approvals at the moment that it takes effect, and its requester's own is
   never one of them.
7. Every change is in the history, as it happened and with who made it, and the history is never
   rewritten.
8. Only a release manager declares a build stable, since a team that could do it would be outside
   the cap. That can't be taken back.
9. No two rings have the same share, and a ring that a pending or applied rollout names is never
   removed.
10. An approval is given and withdrawn only by its approver, and never counts for a team that they
    joined after giving it.
11. A rollback or a removal only ever takes out the build that was running when it was requested.
12. Once the token that requested a rollout is replaced or revoked, the rollout needs at least one
    approval from each of its teams.
13. A team's own rollback, requested with a token that's still good, waits for no approval or freeze,
    and isn't refused for lack of room within its daily 100. README.md says how much room is kept,
    which is less for a larger rollback.
14. While a build is recalled, no ring starts running it, whenever the rollout was requested or
    approved, and even when requests race.
15. Only a release manager lifts a recall.
16. If nothing has changed since a way out was shown, its moves take the build out of that ring, and
    meet no obstacle but approvals and the cap.
17. Changing a share moves no build, and never changes the order of the rings.
18. Only a release manager changes a share, and each change is in the history.
19. Large requests never use up the room that a team needs to roll one service back, or that the
    deployer needs to read the rings.
20. No promotion ties a build to a recalled one by leaving out its newest fallback.
21. A promotion never brings back a build that was taken out of its ring after it was requested.

## Other rules that a user would notice
- Admins manage people and take no part in releases. They're trusted, since they can issue anyone's
  token. The service can't tell if one human has two names.
- One person may have any roles, even developer and release manager together.
- People and services are never removed or renamed, and a service stays with its team. A team is
  just a name that people and services share.
- A name has 1 to 64 lower-case letters, digits, hyphens or underscores. A version has no leading
  zeros and no suffix, and up to 15 digits in each part.
- A build can't need its own service, an unknown service, or a range that ends where it starts or
  before.
- Any build that isn't recalled can be declared stable, even before it has run.
- Any build can be recalled, even one that's stable or has never run, and the reason may be empty.
  On the paths for recalls, an unknown build gets 404 before the caller's role is looked at.
- A way out never adds a service to a ring or moves one forward, even where that would change fewer.
- `needs_recalled` is judged for every `promote` move, even of a build that's already running, or
  beside the recalled build's own promotion. A need that the recalled build doesn't meet gets only
  `incompatible`. A rollback can still tie a build to a recalled one, and so can recalling its
  fallback later.
- The cap can't be set below the present exposure. To stop promotions, declare a freeze.
- A ring can be added between others, and promotions then have to go through it.
- A change to a ring gets 400 if its `share` or `approvals` is null. A share that's both out of order
  and over the cap gets `out_of_order`. A change that repeats the present values still adds an event.
- A rollback affects one ring. The build stays in any wider ring that it has reached, and can go on
  from there unless it's recalled, since a promotion looks only at the ring just before.
- A removal that was applied before removals were recorded can't be undone.
- Only the build that was running is taken back, and not those that its rollback passes over. It
  can still be rolled back to or put back, and be a way out's target, unless it's recalled.
- A rollback or a removal that was applied before `taken_back` was added never causes it. A later one
  does, even for a promotion that was already pending.
- Several rollouts may be pending for one service, and none expires, though its approvals do. One
  that got `moved_on` can be applied once the version in its `from` runs again.
- A rollout that was saved before `from` was recorded has null for each version in it, and counts as
  requested with a token that has since been replaced.
- An approver who's on two of a rollout's teams counts for both.
- A freeze includes its start and not its end, and one that's dated in the past starts now. It has
  no exceptions: a release manager has to lift it. It has to end before the year 10000 in UTC.
- A freeze outlasts the removal of its ring, and covers a new ring of that name.
- A refused request changes nothing, so it isn't in the history.
- `?about=` finds nothing for a name that's misspelled, and everything if it's empty. `ring:NAME`
  leaves out the freezes on all rings, and `person:NAME` finds changes to that person, and not those
  that they made.
- The daily 100 are counted against whoever makes the write, even while there's room. A refusal or
  a repeat under an `Idempotency-Key` isn't counted, and a restart resets the count. A recall or a
  lift that changes nothing isn't counted either, and gets 200 even once they're used up. When
  memory is full, its `Idempotency-Key` isn't kept, so a repeat is judged afresh.
- When memory is full, no rollout can be canceled, nor an approval withdrawn, nor a ring changed.
  Freezes can still be lifted, unused rings removed, and people managed. Those use the room that's
  kept for rollbacks, as do freezes, the cap and stable builds, so release managers and admins are
  trusted with it.
- There can be 2,000 services, 20 rings and 1,000 freezes that haven't ended. A build can have 100
  needs with 20 exceptions each, a person 100 teams, a ring 10 approvals, and a reason 1,000 bytes.
  Builds, rollouts and the history are kept for good, with no quota.
