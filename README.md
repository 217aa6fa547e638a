# Staged Rollout Gatekeeper

This is an HTTP service for engineering teams that release software in stages. Each stage is a
**ring**: an environment that reaches a share of the users, such as a canary that reaches 1% of them.
A **build** is one version of a service. It's promoted through the rings in order, from the narrowest
to the widest, and can be rolled back.

The server decides whether each of those moves may happen, and records what runs in each ring. Its
main job is to refuse a move that would leave a service without another that it needs, at a version
that it can use. It also enforces the order of the rings, approvals, freezes that pause promotions,
and a cap on the share of users who are on builds that haven't been declared stable. It deploys
nothing itself. Whatever does the deploying reads `GET /rings`.

## Running it

Build the server, start it with a token for an admin, and wait until it's listening:

    stet build
    export ADMIN_TOKEN=$(head -c 24 /dev/urandom | base64)
    ADMIN_TOKENS=root:$ADMIN_TOKEN tmp/main 2>tmp/log &
    until curl -s 127.0.0.1:8080/healthz; do sleep 1; done

`ADMIN_TOKENS` is a comma-separated list of `name:token` pairs. The server listens on `HOST` and
`PORT` (127.0.0.1:8080), and saves each change in the folder `DATA` (data) before it replies. Only one
server can use that folder at a time. All of its data is also kept in memory. It speaks plain HTTP, so
put TLS in front of it, and list its host names in `HOSTS`.

## A first release

In the same shell, the admin adds a release manager, a developer and an approver. The release manager
adds two rings, and the second needs an approval. The developer adds two services, and a build of api
that needs db 2.0.0 or later.

    call() { curl -s -X "$2" "127.0.0.1:8080$3" -H "Authorization: Bearer $1" --json "${4-}"; echo; }
    field() { grep -o "\"$1\":\"[^\"]*" | cut -d '"' -f 4; }

    MO=$(call $ADMIN_TOKEN POST /people '{"name":"mo","roles":["release_manager"]}' | field token)
    ANN=$(call $ADMIN_TOKEN POST /people '{"name":"ann","roles":["developer"],"teams":["shop"]}' | field token)
    BO=$(call $ADMIN_TOKEN POST /people '{"name":"bo","roles":["approver"],"teams":["shop"]}' | field token)

    call $MO POST /rings '{"name":"canary","share":1,"approvals":0}'
    call $MO POST /rings '{"name":"early","share":10,"approvals":1}'
    call $ANN POST /services '{"name":"api","team":"shop"}'
    call $ANN POST /services '{"name":"db","team":"shop"}'
    call $ANN POST /services/db/builds '{"version":"2.0.0"}'
    call $ANN POST /services/api/builds '{"version":"1.0.0","needs":{"db":{"at_least":"2.0.0"}}}'

A request to move builds is called a **rollout**, and nothing moves until it's applied. The developer
first tries to promote api by itself:

    ID=$(call $ANN POST /rollouts '{"ring":"canary","moves":{"api":{"promote":"1.0.0"}}}' | field id)
    call $ANN POST /rollouts/$ID/apply

That's refused, because db isn't running in canary. The reply is a 409, which counts every obstacle
and lists up to 100:

    {"error":"blocked","message":"nothing was changed","count":1,"obstacles":[{"type":"incompatible","service":"api","version":"1.0.0","needs":"db","range":{"at_least":"2.0.0","except":[]},"found":null}]}

Promoted together, the two builds go through to canary, and then with an approval to early:

    BOTH='{"api":{"promote":"1.0.0"},"db":{"promote":"2.0.0"}}'
    ID=$(call $ANN POST /rollouts '{"ring":"canary","moves":'$BOTH'}' | field id)
    call $ANN POST /rollouts/$ID/apply

    ID=$(call $ANN POST /rollouts '{"ring":"early","moves":'$BOTH'}' | field id)
    call $BO PUT /rollouts/$ID/approval
    call $ANN POST /rollouts/$ID/apply
    call $ANN GET /rings/early

The last reply shows what now runs there:

    {"name":"early","share":10.00,"approvals":1,"running":{"api":"1.0.0","db":"2.0.0"}}

## How it decides

A rollout asks for up to 100 moves in one ring, which happen together or not at all. Each
service's move is `{"promote":"2.0.0"}`, `{"roll_back":"1.0.0"}`, or `"remove"`, which rolls it back
to nothing. A rollout that promotes anything is a promotion. It waits until someone applies it, and
is judged at that moment. If it's refused, it can be tried again. Its `from` has the version that
each service that it rolls back or removes ran at when it was requested, or null for none.

| Obstacle | The rule |
|-|-|
| `incompatible` | Afterward, every build in the ring has each service that it needs, at a version in its range |
| `not_newer`, `skips_ring` | A promoted build is newer than the one that it replaces, and is running in the ring before |
| `moved_on` | A service that's rolled back or removed is still at the version in `from`. If it isn't, this takes the place of the next three |
| `not_running`, `not_older`, `never_ran` | A rollback is of a running service, to an older build that has run in this ring. Where the service isn't running, it can only put back the build that its latest removal took out of this ring, if that's stable |
| `taken_back` | No build is promoted that a rollback or a removal took out of this ring after the promotion was requested, by the order of the history. It never clears, so make a new request |
| `recalled` | No move promotes, rolls back to or puts back a build that's recalled |
| `needs_recalled` | If a recalled build would meet a promoted build's need, the need's range also takes that recalled build's newest fallback in the ring (see the way out, below). There has to be one |
| `frozen` | No promotion happens during a freeze on its ring. Rollbacks do |
| `needs_approval` | A promotion has the ring's number of approvals from each team whose service moves. Any rollout has at least one from each such team whose own it isn't |
| `over_cap` | Afterward, exposure is within the cap |

- **Versions** are three numbers, as in 1.10.0. A build's `needs` give a range for each service, as
  in `{"db":{"at_least":"1.2.0","below":"2.0.0","except":["1.5.0"]}}`, where `below` and `except`
  are optional. A build never changes.
- **Rings** are ordered by `share`, the percentage of users that a build has reached once it's
  there, including those of earlier rings. A share can be changed, and counts at once for what runs
  there. It has to stay between those of the rings before and after, or the reply is a 409
  `out_of_order`. A rise that would put exposure over the cap gets a 409 `over_cap`.
- **Exposure** counts each service once, for the share of the widest ring where it runs a build that
  isn't stable, and adds the services up, as if they had no users in common. The cap starts at 25%.
- **A rollout is a team's own** while its requester is a developer on that team, and has the token
  that they requested it with.
- **An approval** counts for the teams that its giver was on when they gave it. It lasts 24 hours,
  while they're still an approver on that team and have the token that they gave it with. The
  requester's own never counts. All of that is judged when the rollout is applied, so an approval that
  stopped counting can count again, if its giver gets their role or team back, or the clock is set
  back. A rollout lists its approvals whether or not they count.
- **A freeze** covers one ring or all of them. One that begins as it's declared holds even if the
  clock is set back. A scheduled one goes by the clock, so setting the clock back to before its start
  lets promotions through.
- **The history** has a numbered event for each change, with who made it and when.

## Getting rid of a bad build

**A rollback or a removal doesn't mark a build as bad.** It affects one ring, so the build stays in any
wider ring that it has reached, and can go on from there. A later rollback or a way out can also lead
back to it. And take care with a removal: a team removes its own build with no approval, but if that
build isn't stable, only a promotion brings it back, which a freeze stops.

**Recall it,** and no ring starts running it, nor can it be declared stable, until a release manager
lifts the recall. A build shows its `recall`, as null or `{"by","at","reason"}`. A recall moves
nothing: a stable build stays stable, and one that's running still meets others' needs. But a build
that needs it is only promoted if it can also use its newest fallback. Recalling it again, or lifting
where there's no recall, changes nothing.

**Ask for its way out,** which any build has, recalled or not. There's an item for each ring where it
runs, widest first, to post to `/rollouts` as it stands:

    {"items":[{"ring":"canary","moves":{"api":{"roll_back":"1.0.0"},"web":"remove"}}]}

The moves are worked out on paper, for each ring alone. A service's fallbacks are its builds that
have run in that ring, aren't recalled, and are older than the one that it has reached on paper. A
removed service has none. Stepping back moves it to its newest fallback, or removes it if it has none.

1. Step this build's service back.
2. Take the first unmet need, by the name of the service that has it and then of the one needed. If
   the needed service has a fallback in that range, move it to the newest such. Otherwise step back
   the service that has the need.
3. Repeat step 2 until every need is met.

`moves` is null if more than 100 services changed. Approvals and the cap are judged as usual, when
it's applied. So if another team's service relies on the build, the way out waits for an approver on
that team, and a release manager can't waive that. A service can come to rely on it even after the
recall, by being rolled back, or because the fallback is recalled too.

## API

Send `Authorization: Bearer TOKEN`. Anyone who's signed in may read everything. A write that repeats
an `Idempotency-Key` within a day isn't done again. An error is `{"error":CODE,"message":TEXT}`, and
times are RFC 3339. Lists other than the rings come in pages: pass `limit`, and a page's `next` as
`from`.

| Write | Who | Body (`?` is optional) |
|-|-|-|
| `POST /people` | admin | `name`, `roles`, `teams?`. The reply has their token, this once |
| `PUT /people/:name` | admin | `roles` (`developer`, `approver`, `release_manager`), `teams` |
| `POST`, `DELETE /people/:name/token` | admin | None. It replaces or revokes their token |
| `POST /services` | developer on the team | `name`, `team` |
| `POST /services/:service/builds` | developer on the team | `version`, `needs?` |
| `PUT /services/:service/builds/:version/recall` | developer on the team, or a release manager | `reason` |
| `DELETE /services/:service/builds/:version/recall` | release manager | None |
| `POST /rollouts` | developer on one of its teams | `ring`, `moves`, `reason?` |
| `PUT /rollouts/:id/approval` | approver on one of its teams | None. It gives or renews their approval |
| `DELETE /rollouts/:id/approval` | whoever gave it | None. It withdraws their approval |
| `POST /rollouts/:id/apply`, `/cancel` | its requester while still a developer, or a release manager | None |
| `POST /rings` | release manager | `name`, `share`, `approvals` |
| `PATCH /rings/:ring` | release manager | `share`, `approvals` or both |
| `DELETE /rings/:ring` | release manager | None |
| `POST /freezes` | release manager | `ends`, `reason`, `starts?` (now), `ring?` (all) |
| `DELETE /freezes/:id` | release manager | None |
| `PUT /services/:service/builds/:version/stable` | release manager | None |
| `PATCH /exposure` | release manager | `cap` |

| Read | Shows |
|-|-|
| `GET /people`, `/services`, `/services/:service/builds`, `/services/:service/builds/:version` | What's stored |
| `GET /rings`, `/rings/:ring` | What runs where |
| `GET /rollouts?status=pending`, `/rollouts/:id` | Rollouts, which are `pending`, `applied` or `canceled` |
| `GET /rollouts/:id/obstacles` | What would stop it now |
| `GET /recalls` | The recalled builds that still run, by service and then oldest first, each with its `rings`, widest first |
| `GET /services/:service/builds/:version/way-out` | The moves that take it out of each ring |
| `GET /freezes` | The freezes that haven't ended |
| `GET /exposure` | The cap, the total and each service's part |
| `GET /history?about=service:api` | Events, newest first. `about` is optional, and may also be `ring:NAME`, `rollout:ID`, `person:NAME`, `freezes` or `cap`. Any other form gets 400 |
| `GET /healthz` | That it's up, with no token |

## When memory is full

The server counts as full once its data, plus 8 MB for the program, takes 55% of its memory limit
(`STET_MEMORY`). Most writes then get a 507, but each person can still make 100 **urgent writes** in a
UTC day. Those are recalling a build, lifting a recall, and requesting, approving or applying a
rollout that promotes nothing. Canceling a rollback, withdrawing an approval and changing a ring
aren't urgent, so they get 507.

Outside their 100, a release manager can also change the cap, declare a build stable, declare or lift
a freeze, and remove an unused ring, and an admin can manage people. Those writes use the room that's
kept for rollbacks, so release managers and admins are trusted with it.

The larger a rollout is, the sooner it gets 507 too:

| Writes | Stop at | The room after the row above holds, for each 100 MB of the limit |
|-|-|-|
| Most | 55% | |
| For a rollout of 11 to 100 moves | 65% | About 200 requests of 100 moves |
| For a rollout of 2 to 10 moves | 67% | About 270 requests of 10 moves |
| For a rollout of one move, and those other writes | About 75% | Over 4,000 requests of one move |

Those counts are for the longest names and reasons. An approval takes less than its request, and
applying takes about as much. Memory use wavers, so each of the first three stops lasts until it's a
point lower. Requests that arrive together can pass a stop by a few points.

So larger rollouts can't take the room for rolling one service back, or for reading the rings. Only
small writes can. As they near 75%, a large ring can't be changed, and `GET /rings` may get 503. Past
that, a recall with a long reason may get 507 where a shorter one is saved. A caller who has used 1,000
idempotency keys in a day may get 507 from 70%, for writes with a key. The history is kept for good, so
room doesn't come back: when the 507s begin, give the server more memory.

No room is kept on the disk. When that's full, even a rollback or a recall gets 507.

**The largest fleet needs at least 400 MB.** That's 2,000 services with the longest names and
versions, each released once through 20 rings, with 100 needs of 20 exceptions in a build. With no
needs, it takes 120 MB. Either is then nearly full, so allow more for later releases. The very
largest refusal, with 190,000 obstacles, needs more too. In 400 MB it gets a 507 `over_memory` that
names none of them, and in 600 MB it gets its 409.

## What's proved, and what's only tested

`stet prove` proves each statement in this list. Those about what can be saved hold for every route.
The rest are about the code that a route asks, to judge a rollout, a share or the room, or to work out
a way out.

**What runs in a ring**
- No ring ever runs a build without the services that it needs, at versions in its ranges.
- What runs in a ring changes only by all the moves of one pending rollout, which then counts as
  applied, and can't be applied again. At that moment, it meets every rule in the table of obstacles.
- No obstacle is found for a rollout that meets all of those rules, and it needs just the approvals
  that the table gives. So a team's own rollback, if it moves no other team's service, waits for no
  approval or freeze. The cap stops it only if it goes back to a build that isn't stable.
- A ring gets a new service or a newer build only if that build is running in the ring just before,
  where there is one. The one exception is that a ring which lacks a service can get back the build
  that was last removed, if it's stable.
- A rollback or a removal only takes out the build that was running when it was requested.
- A promotion never brings back a build that was rolled back or removed in its ring after the request.
  That leaves out rollbacks and removals that were applied before `taken_back` was added.
- A ring never forgets a build that has run in it, so a rollback to one never gets `never_ran`. The
  other obstacles can still stop it.

**Shares, the cap and freezes**
- Exposure is within the cap after every change.
- No two rings have the same share, and they never change their order. Changing a share moves no
  build.
- A new share is found to be out of order only if it reaches or passes another ring's, and over the
  cap only if exposure would be.
- A freeze that began as it was declared stops promotions until it ends or is lifted, even if the
  clock is set back. No freeze is edited or backdated, or saved with an end in the year 10000 or later.

**Bad builds**
- While a build is recalled, no ring starts running it, and it doesn't become stable. A recall stays
  as it is until a release manager lifts it.
- When a build is promoted, it relies on no recalled one, unless it can also use that one's newest
  fallback.
- A way out has items for just the rings where the build runs. If an item has moves, and nothing has
  changed, they take the build out of that ring, and meet no obstacle but approvals and the cap.

**People and records**
- Each kind of change is made only by those whom the table of writes lists for it. Nobody approves
  their own rollout, or gives, changes or withdraws another's approval. An approval never counts
  for a team that its giver wasn't on when they gave it.
- A rollout is a team's own only while its requester has the token that they had at the request.
- A ring that a pending or applied rollout names is never removed, and nor is a person. A stable build
  stays stable. Services, builds, and a rollout's ring, moves, `from` and requester never change.
- Each change adds one event, with the next number, its caller and its time. The event says what
  happened, and nothing else was changed with it. No event is edited or removed.

**A full server**
- A person's daily 100 are spent one at a time, and only by their own urgent writes.
- When memory is full, the check for room lets an urgent write through until its caller's daily 100
  are spent, unless that's for a rollout with too many moves for how full memory is. One move is never
  too many. It refuses to request, approve or apply a promotion. While there's room, it refuses nothing.

Most of the rules about what's saved, including the cap, are also checked at each change, which gets a
500 if it breaks one. That a replaced token differs from the old one is checked each time, and isn't
proved.

### Where the proofs stop
- They take the store's word that changes are made one at a time, and are saved whole or not at all.
  They take the time from the machine's clock, and the caller from their token. An admin can issue
  anyone's token, and so act as them.
- They're about what's saved, and see neither the request nor the reply. A route that refused
  everything, or saved some other allowed change than the one asked for, would pass.
- They say nothing of a request that panics, or runs out of time or room. Such a change saves
  nothing, and the caller gets an error in place of the obstacles or the way out.
- A rule about all of the data, such as compatibility, the cap or distinct shares, is proved of a new
  store and kept by each change. Nothing tests it of a data folder that was edited by other means,
  or of data that was saved before the rule was added.
- Exposure goes by the saved shares. If traffic has moved and the new share was refused, more users
  than the cap allows may really be on builds that aren't stable.

### What's only tested
- People can sign in, and are refused once their token is revoked, even in the middle of a request.
- Requests and versions are read rightly. A valid request, such as one for a new share, is accepted,
  and saves what it asked for. The limits on services, rings and freezes hold.
- Replies and obstacles say the right things. `GET /recalls` lists the right builds, and `?about=`
  takes the right forms and finds the right events.
- A way out's moves follow the three steps, they're null only past 100 services, and the widest ring
  comes first.
- Each route makes the right check for room, every urgent write is counted, memory is measured rightly,
  and the room is really there, for rollbacks and for reads.

The tests include races, crashes and disk faults, comparisons with plain models of the obstacles and of
the way out, a ring of the largest size, and full servers with large rings. They also try each route
with each role, and search with generated requests, which have to get rollouts applied. The counts and
sizes under "When memory is full" were measured by hand.
