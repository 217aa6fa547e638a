# Notes

## Open questions about the spec
- **Does the cap stop a rollback?** The spec limits "the total share of users exposed", but lists
  the cap only among a promotion's obstacles. Here it stops both, or a rollback to an unstable build
  would be a way around it. A rollback to a stable build, or to none, never meets it.
- **Who declares a build stable?** A release manager. A team that could declare its own builds
  stable would be outside the cap.
- **Does a build that has left a ring count as having been through it?** No. It has to be running in
  the ring before, so that a build that was rolled back there goes no further.

## Rules that must always hold
1. No ring ever runs a service without the services that it needs, at versions that it can use,
   even when requests race.
2. Builds that are requested together all move, or none does, and a refusal says what's in the way.
3. A build is promoted to a ring only while it runs in the ring before.
4. Nothing is promoted to a ring while it's frozen.
5. The share of users on builds that aren't stable is never over the cap.
6. A promotion has enough approvals at the moment that it takes effect, and its requester's own is
   never one of them.
7. Every change is in the history, with who made it, and the history is never rewritten.
