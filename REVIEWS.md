# Reviews

## 2027-01-07, the second review, of f4edb9d

**One bug found.** This review looked where the one below didn't.

### Bug: with large rings, a rollback of one service is refused while there's still room for it
**Input,** on the built server, with `STET_MEMORY=100M`:
1. Add 20 rings, r0 to r19, with the shares 0 to 19 and no approvals. Add 2,000 services of ann's team,
   service-0000 to service-1999, with no needs. Promote a stable 1.0.0 of each through all the rings,
   and then a stable 2.0.0 of the first 100.
2. Fill the server, by renewing an approval of 100 moves until that gets 507 (about 2,080 times).
3. Have other developers, each within their daily 100, request 225 rollouts in r0. Each removes 100
   services, and has a reason of 1,000 bytes.
4. ann requests `{"ring":"r19","moves":{"service-0009":{"roll_back":"1.0.0"}}}`, which gets 201, and
   applies it. She has made 19 of her daily 100, having rolled one service back after every 25 above.

**The right answer** is 200. It's her team's own rollback, which rule 13 in NOTES.md says isn't refused
for lack of room. README.md gives such writes the room up to 75%, and those of a few moves up to 77%.

**What it did,** in each of three runs:
- Applying it got 503, "the service is low on memory right now", as did five more tries. So did its
  obstacles, and a build's way out. The bad build stayed in the ring, and `/healthz` said ok.
- The room wasn't used up: about 175 more requests of 100 moves were then saved.
- After those, applying it got 507, even after a restart whose log said that 68 or 69 MB of the 100
  were in use. With `STET_MEMORY=1G` it got 200.

So nearly half of the room that's kept could take requests for rollbacks, but not apply one. Other
sizes fail later, and there a retry or a restart sometimes gets through:

| Memory | Services | Rings | Large requests saved when one move first failed | Saved in all |
|-|-|-|-|-|
| 400 MB | 2,000, with the longest names | 20 | 1,000 | 1,087 |
| 200 MB | 2,000 | 20 | 625 | 748 to 860 |
| 64 MB | 2,000 | 5 | 175 | 240 |
| 64 MB | 1,000 | 5 | 225 | about 260 |
| 64 MB | 500 | 4 | It didn't fail | 259 |

At 400 MB, `GET /rings`, which the deployer reads, also got 503 from then on until a restart, and at
times so did `/recalls` and `/exposure`. README.md doesn't say that a full server refuses any read.

### For the owner to decide
These follow README.md or NOTES.md, or aren't covered there, but could hurt a user. The worst is first.

1. **Another team can block the way out of a recalled build, even after the recall.** api 1.2.0 was
   recalled in canary. The team ads then promoted pixel there, which needs api 1.2.0 or later, with
   nobody's approval. api's rollback now got `incompatible`, and its way out needed an approval from
   ads, which had no approver. A release manager could neither approve it nor apply it without one.
2. **A build that was rolled back comes back easily, unless it's recalled.** api 1.1.0 was rolled back
   in canary. A duplicate request from before that then promoted it again. Later, the way out of 1.2.0
   led to 1.1.0, and not to 1.0.0.
3. **An approval that had stopped counting can count again.** bo lost their role and team, and got them
   back, and their old approval counted again. So did an expired one, once the clock was set back ten
   minutes. A rollout also lists an approval that no longer counts just as it lists one that does.
4. **Setting the clock back can get a promotion past a scheduled freeze.** A freeze from 10:00 to 12:00
   had begun, the clock was set back to 9:55, and a promotion got 200. And when a clock that was a
   minute fast was put right, a promotion got 200 while `GET /freezes` listed a freeze with 50 s to go.
5. **Once the room for rollbacks is gone, a freeze can't be declared.** It got 507, while lifting one
   or lifting a recall still worked. On a full disk, a rollback and a recall each got 507.
6. **Upgrading from the first release (e5cc920) voids its pending approvals and rollbacks.** An approval
   still showed, unexpired, but counted for no team until it was given again. NOTES.md mentions only
   the rollbacks, which got `moved_on`.

### Tried
- The clock and a full disk, in scenes that run the real main: an approval's expiry through a power
  failure, a freeze's start and end, steps back of 1 s to two days, and a fast clock put right. All the
  rest was on the built server, where a scheduled freeze also began and ended on time.
- Servers of 64 to 400 MB, filled to 60%, 75% and 77%, with reads, urgent writes and restarts.
- The first release's data, left by a kill. It opened and read the same, and that release then refused
  to open the newer data.
- 2,000 services with up to 100 needs of 20 exceptions each: a rollout took 0.1 s. A rollout of 100
  teams with 1,000 approvals, each from a person on 100 teams, took 0.8 s to apply.
- 300 rounds on four cores of reading just after a write, eight twins under one idempotency key, and
  using a token just after it was revoked. No answer was stale, and no write was done twice.
- Misspelled and doubled fields, malformed moves, leap seconds, and very long ids and searches. No
  token was in the data or the log, and a repeated request doesn't show one again.

## 2027-01-07, of e2c6be2

**No bug found.** Everything below was tried on the built server.

### For the owner to decide
Each of these follows README.md or NOTES.md, or is at the far end of their limits, but could hurt a
user. The worst is first. The examples start from the rings of the ticket on shares: canary at 1,
early at 10 and prod at 100, with api unstable in canary, web unstable in early, and a cap of 25.

1. **A share that has really risen can be refused, and the gate goes on with the old one.** This is
   the open question in NOTES.md. `{"share":30}` for early got a 409 `over_cap`, and exposure still
   read 11, where it would be 31. Promoting api to early then got 200, and exposure read 20, where it
   would be 60. After that, a share of 60 was refused even with the cap at 100. Should the share be
   saved anyway, and promotions stop until exposure is back under the cap?
2. **The cap can block the way out of a recalled build.** web 1.1.0 was stable, early's share was 30,
   and 1.1.0 was recalled. Its way out, back to the unstable 1.0.0, got `over_cap` (31 against 25).
   On a full server nobody can clear that obstacle: raising the cap, lowering the share and declaring
   1.0.0 stable each got 507. Should those three work when memory is full?
3. **Removing a build that isn't stable takes no approval, and can't be undone in a freeze.** ann
   removed web from a frozen prod. Putting it back got `not_running`, and promoting it got `frozen`.
4. **A build that was taken out of canary can still reach prod,** unless it's recalled. web 1.0.0 was
   removed from canary, and then promoted from early to prod.
5. **One person can release with nobody else's approval.** A developer who was also a release manager
   set the rings' approvals to 0, declared their own build stable, and promoted it to prod. An admin
   who replaced bo's token approved a rollout as bo.
6. **On a full server, a rollback can be applied but not called off.** Canceling one and withdrawing
   its approval each got 507.
7. **Past 75% of memory, a recall with a long reason gets 507,** though it's within the daily 100. At
   64 MB, a reason of 800 bytes was refused and one of 600 was saved. The reply doesn't say that a
   shorter one would do.
8. **The very largest refusal names no obstacle in 400 MB.** With 1,900 services each needing the same
   100, and 20 exceptions in each need, removing those 100 got a 507 `over_memory`, as did asking for
   its obstacles. In 600 MB it got the 409, with a count of 190,000.

### Tried
- 48,000 random steps against a separate model of README.md, with restarts: rollouts and each kind of
  obstacle, changes of share, approvals, tokens, teams, freezes, recalls, ways out, the history and
  paging. Every answer agreed.
- Odd shares, versions, times, cursors and JSON. Strangers, wrong roles and repeated idempotency keys.
- 16 callers racing changes of share against rollouts, through five kills. No acknowledged write was
  lost, and a replay of the 22,512 events never broke the order or the cap.
- 2,000 services in 20 full rings, with the longest names. A change of share took under 0.1 s, and a
  rollout about 0.2 s. A way out of five rings, through 90 services of 1,000 builds each, took 4 s,
  and held up no write.
- Full servers of 32 to 400 MB. The room for rollbacks was about what README.md says.
- Data from before shares could change, and data behind a link, both open. A damaged journal, one cut
  short after a clean stop, and a second server on the same data are each refused at the start.

Not tried: moving the clock, so neither an approval's expiry nor a freeze's end.
