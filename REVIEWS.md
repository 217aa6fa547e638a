# Reviews

## 2027-01-07, of e2c6be2

**No bug found.** Everything below was tried on the built server.

### For the owner to decide
Each of these follows README.md or NOTES.md, or is at the far end of their limits, but could hurt a
user. The worst is first. The examples start from the rings of the ticket on shares: canary at 1,
early at 10 and prod at 100, with api unstable in canary, web unstable in early, and a cap of 25.

1. **A share that has really risen can be refused, and the gate goes on with the old one.** This is
   the open question in NOTES.md. `{"share":30}` for early got a 409 `over_cap`, and exposure still
   read 11, where it would be 31. Promoting api to early then got 200, and exposure read 20, where it
   would be 60. After that, a share of 60 was refused even with the cap at 100. Should the share be
   saved anyway, and promotions stop until exposure is back under the cap?
2. **The cap can block the way out of a recalled build.** web 1.1.0 was stable, early's share was 30,
   and 1.1.0 was recalled. Its way out, back to the unstable 1.0.0, got `over_cap` (31 against 25).
   On a full server nobody can clear that obstacle: raising the cap, lowering the share and declaring
   1.0.0 stable each got 507. Should those three work when memory is full?
3. **Removing a build that isn't stable takes no approval, and can't be undone in a freeze.** ann
   removed web from a frozen prod. Putting it back got `not_running`, and promoting it got `frozen`.
4. **A build that was taken out of canary can still reach prod,** unless it's recalled. web 1.0.0 was
   removed from canary, and then promoted from early to prod.
5. **One person can release with nobody else's approval.** A developer who was also a release manager
   set the rings' approvals to 0, declared their own build stable, and promoted it to prod. An admin
   who replaced bo's token approved a rollout as bo.
6. **On a full server, a rollback can be applied but not called off.** Canceling one and withdrawing
   its approval each got 507.
7. **Past 75% of memory, a recall with a long reason gets 507,** though it's within the daily 100. At
   64 MB, a reason of 800 bytes was refused and one of 600 was saved. The reply doesn't say that a
   shorter one would do.
8. **The very largest refusal names no obstacle in 400 MB.** With 1,900 services each needing the same
   100, and 20 exceptions in each need, removing those 100 got a 507 `over_memory`, as did asking for
   its obstacles. In 600 MB it got the 409, with a count of 190,000.

### Tried
- 48,000 random steps against a separate model of README.md, with restarts: rollouts and each kind of
  obstacle, changes of share, approvals, tokens, teams, freezes, recalls, ways out, the history and
  paging. Every answer agreed.
- Odd shares, versions, times, cursors and JSON. Strangers, wrong roles and repeated idempotency keys.
- 16 callers racing changes of share against rollouts, through five kills. No acknowledged write was
  lost, and a replay of the 22,512 events never broke the order or the cap.
- 2,000 services in 20 full rings, with the longest names. A change of share took under 0.1 s, and a
  rollout about 0.2 s. A way out of five rings, through 90 services of 1,000 builds each, took 4 s,
  and held up no write.
- Full servers of 32 to 400 MB. The room for rollbacks was about what README.md says.
- Data from before shares could change, and data behind a link, both open. A damaged journal, one cut
  short after a clean stop, and a second server on the same data are each refused at the start.

Not tried: moving the clock, so neither an approval's expiry nor a freeze's end.
