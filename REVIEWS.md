# Reviews

Each describes the commit that it names. Bugs 1 to 5 have since been fixed.

## 2027-01-08, at fac2c73

I tried the built server with malformed and oversized datagrams, the extremes of each field and of the config, racing questions and copies, 30,000 saves at once, kills, a second server on the same data, a journal cut short, data removed while in use, and a config that was edited, renamed over or swapped by a link. None of that showed a bug. I also played whole centers through a drain, and set the date with `main` on the tests' simulated clock.

Unless it's said otherwise, the config is the tickets': 1000 MB/s of storage, 100 MB/s a node, and one period of 100 nodes, 10 days and 99 failures. Times are seconds from the start, and `@60` is the Unix time at 60.

### Bugs, worst first

**1. A job that stays paused in line is told that its final save is `early`, and can lose it.** With a shutdown at 1835 and the default drain:

| Time | Request | Reply |
|-|-|-|
| 0 | `ask a 1 10 90000 60000` | `save a 1 1000 85` |
| 0 | `ask b 1 10 50 20000` | `wait b 1 60 busy` |
| 60 | `done a 1` | `ok a 1` |
| 60 | `ask b 2 10 50 20000` | `wait b 2 900 early` |

- *Right:* `save b 2 1000 35`. README.md says that a save is due as the center drains, and that a paused job may keep sending the same figure and keeps its priority. An earlier ticket has "due" go by `UNSAVED` as sent, but this very figure was due at 0, b hasn't saved, and the storage is idle.
- *Seen:* b loses its place, and isn't called again until the last safe moment, along with every job like it. It's the same with `0 @1835` in place of the shutdown. It happens once the drain has lasted as long as the job's `UNSAVED`.
- *Harm:* I ran ten jobs of 10 nodes and 6,000 MB, with 25 s unsaved, a drain of 180 s, a shutdown at 199 and one period of 100,000 nodes, 1,000 days and 9 failures. Four never saved, and the storage was in use for 42 s. If they count paused time, all ten save. In a simulation with the default drain, 60,000 MB each and 190 s unsaved, six of ten never saved.

**2. With short saves, a drain of the length that README.md advises leaves a third of the jobs unsaved, on mostly idle storage.** Take 60 jobs of 10 nodes and 1,000 MB, so that one save from each takes 60 s in all. Set `drain_seconds` to three times that, with a shutdown at 201 and the failure history of bug 1's ten jobs. They first ask within 10 s, with 100 to 3,000 s unsaved, which they count on. They give no `NEXT_PAUSE`, ask just when they're told to, and send `done` after 1 s.

- *Right:* all 60 save. The drain is as advised, and the center isn't overloaded.
- *Seen:* 21 never saved. They were told `wait … 5 busy` until they were `too_late`, while the storage took only 43 saves of 1 s. With 100 jobs and a drain of 300 s, 39 never saved, and in a simulation with 600 jobs and the default drain, 237. With saves of 2 s or more, every job saved.

**3. `more` runs minutes past a deadline if the date is set forward *after* a restart,** as when a machine reboots and then corrects its clock. Seen on the simulated clock:

| Time | Event | Reply |
|-|-|-|
| 0 | `ask a 1 10 900000 1000000 0 @2000` | `save a 1 1000 1260` |
| 1000 | `ask c 1 1 0 1000` | `wait c 1 900 early` |
| 1000 | The server is killed, and started again at once | |
| 1010 | The date is set forward by 600 s | |
| 1015 | `more a 1 1990` | `save a 1 1000 1990` |

- *Right:* `warn a 1 900 too_late 384 limit`, which is the reply without the restart. Rule 11 requires it, and README.md and NOTES.md except only a step that comes *before* a restart.
- *Seen:* the job may write for 975 s more, with 385 s left to its limit.

**4. After the date is set back by up to a minute, jobs that have time are told `too_late`.** Seen on the simulated clock. At 0, `ask a 1 10 90000 20000 0 @60` gets `save a 1 1000 35`. At 10, `ask c 1 1 0 1000` is answered, and the date is set back by 50 s. At 20, when the date leaves 90 s to that limit, send `more a 1 100`, `done a 1` and `ask b 1 10 90000 60000 0 @60`.

- *Right:* `save a 1 1000 100` and `save b 1 1000 85`, which are the replies after a step of 120 s. A limit goes by the server's date, and README.md promises `more` to within a second or two.
- *Seen:* `warn a 1 900 too_late 49 limit` and `warn b 1 900 too_late 49 limit`. Both jobs would give up a save that fits.

### For the owner to decide
README.md or NOTES.md names each of these gaps. I saw each on the built server, and each can hurt a job.

- **A repeated wait can cost a job its place.** At 0, a is given 60 s of writing, and `ask b 1 10 900000 20000` gets `wait b 1 60 busy`, which is lost. A copy at 40 is told 60 s again, but the place still expects b at 60. At 92, a job with a tenth as much at risk gets the storage. At 100, just when it was told to ask, b gets `wait b 2 192 busy`.
- **A reply can repeat a length that runs past a new shutdown.** With 100 s given and a shutdown then announced for 50, `more a 1 40` gets `save a 1 1000 100`. With one announced for 32, a copy of the question gets `save a 1 1000 35`. Neither warns.
- **A lengthened save can cost a closing waiter its final save.** In the ticket's case 8, with `more a 1 105`, b goes from a plain `wait` to `too_late`.
- **So can a save that only uses its slack.** `ask big 1 10 900000 20000 60 @85` gets a plain `wait`, and a job with less at risk that isn't closing then gets `save s 1 1000 85` for a write of 60 s. If it's 6 s slow, big is `too_late`. An earlier ticket kept this rule, before there were closing jobs.
- **A restart revives a dead booking.** On a quiet server, a permission of 35 s is held again after a restart at 100. `ask b 1 10 90000 20000 0 @140` is told `busy` on idle storage, and `more a 1 60` gets `save`, where the ticket says `stale`.
- **The 30 s for `more` are no promise.** If another job is approved at 37, `more a 1 80` at 40 is `stale`, and a loses what it wrote.
- **There's no sign-in.** A stranger's `done` ended a's save, one question booked all the bandwidth for 39 years, and the largest serial locked a's name out.

## 2027-01-08, again, at 8318405

I looked where the review above didn't, with its config and its way of giving times. I played centers whose jobs give a `NEXT_PAUSE`, pause a little off it, differ in size, have their own limits, or write slowly and ask for `more`, on the real state with a simulated clock. That found one bug, which I then saw on the built server.

These showed none:
- Data written by four older builds, after a kill or a clean stop, and then going back to those builds.
- Shutdowns with time zones, leap seconds and the years 1 and 9999, a config that's removed, made a pipe, misspelt or mended after two minutes, and SIGHUP.
- IPv6, listening on every address, callers that close before the reply, and writes that fail and then recover.
- 100,000 saves at once, though booking them took six minutes, and forgetting 100,000 jobs in one request, in a build whose clock I moved on.
- Simulated drains of up to 3,000 jobs of mixed sizes, with pauses up to 30 s apart, and README.md's example.

### The bug

**5. Jobs that pause at about the same moments, as a job array does, get one save a pause, and most lose their final save on idle storage.** Take one period of 100,000 nodes, 1,000 days and 9 failures, a shutdown at 1835 and the default drain. Thirty jobs send `ask JOB 1 10 5000 20000 300` within the first second. Each counts its unsaved time on, asks at its first pause after a plain `wait`, stays paused when it's warned, and sends `done` after writing for 20 s. The last of them sees:

| Time | Request | Reply |
|-|-|-|
| 0 | `ask j29 1 10 5000 20000 300` | `wait j29 1 19 busy` |
| 300 to 1200 | A new question at each pause | The same wait |
| 1500 | `ask j29 6 10 6500 20000 300` | `wait j29 6 19 busy` |
| 1800 | `ask j29 7 10 6800 20000 300` | `warn j29 7 5 busy 34` |
| 1815 | `ask j29 11 10 6815 20000 300` | `warn j29 11 900 too_late 19` |

- *Right:* all 30 save. One save from each takes 600 s, so the drain is as README.md advises, and the center isn't overloaded. All 30 do save if their pauses are spread evenly, or if they give no `NEXT_PAUSE` and ask just when they're told to. README.md also says that a job is warned when its save may not finish. At 1500, 24 jobs with one pause left, and time for one save after it, were given no warning.
- *Seen:* 23 never saved, and the storage was in use for 240 s of 1,835. Five jobs saved a second time while those 23 were away. It's the same with `@1835` as every job's limit, in place of the shutdown.
- *In three minutes:* ten jobs that send `10 5000 6000 60`, with a drain of 180 s and a shutdown at 197. Five never saved, and the storage was in use for 30 s.
- *It doesn't need exact timing.* In ten simulated runs with the 30 jobs starting up to 10 s apart, 12 to 24 never saved. With each pause also up to 5% off, 1 to 14 didn't. With pauses spread at random, up to 4% of jobs didn't, mostly when pauses were 10 minutes or more apart.

Unlike bugs 1 and 2 above, these jobs count paused time, and their saves aren't short.

### For the owner to decide
Each of these follows from a ticket, README.md or NOTES.md, can hurt a job, and isn't listed above. I saw each on the built server, except the one that says it was simulated.

- **A routine save can take a job's whole limit drain.** With center.example.json, `ask ocean 1 4 41000 80000 0 @1870` gets `wait ocean 1 9 early`. Then `ask climate 1 2000 21000 200000000`, which has no deadline, gets all the bandwidth for a write of 2,000 s. At 9, ocean gets `warn ocean 2 900 busy 1860 limit`, so its 11 hours can't be saved. README.md gives no advice on `limit_drain_seconds`.
- **A pause that's slightly late loses the final save,** though `NEXT_PAUSE` is only "about" how long. Alone on the server, with bug 5's failure history, `ask a 1 10 40000 20000 1800 @1837` gets `wait a 1 1 early`. At 1817, under 1% late, it's `too_late`. A `busy` job has no margin at all: behind a save of 2 s, `ask b 1 10 90000 20000 60 @81` gets a plain `wait b 1 5 busy`, and is `too_late` at 61.
- **A restart can cost a closing waiter its final save,** even with no downtime. Behind a save of 40 s, `ask b 1 10 900000 20000 0 @75` is told to ask in 39 s. The server is killed and started at 35. At 39 that save is `done`, and `ask s 1 10 90000 30000` gets the storage until b is `too_late`. Without the restart, s waits and b saves.
- **Room that's kept for a waiter with no chance can cost another job its final save.** At 0, send `ask x 1 4 90000 12000` and `ask big 1 10 900000 70000 40 @111`. At 1, `more x 1 141` shuts big out. From 2 on, `ask s 1 6 90000 30000 0 @70` is told `busy` until it's `too_late`, with 600 MB/s idle, and big, back at 40, doesn't save either. Without big, s saves at once.
- **Asking for the most time idles the storage in a drain,** since waiters aren't called back before the new end. I simulated ten jobs whose writes of 60 s take 90 s, with the default drain. With `more … 1000000000`, two never saved, and the storage was in use for 720 s. With `more … 90` or `170`, all ten saved.
- **A moving limit still stalls the line while any save is booked.** With one long save using 100 MB/s, two waiters of 10 nodes and 20,000 MB were both told `busy` for all of the 90 s that I watched. The one with less at risk always gave a limit 1,837 s ahead. Without the long save, it saved after 11 s.
- **A full line or a full server shuts out a closing job.** Behind a save of 20 s and 1,000 waiters with more at risk and no deadline, `ask c 1 10 40000 20000 0 @100` gets a plain `wait`, and one of them then takes the storage past c's limit. With 999, c saves. And after 100,000 jobs have each asked once and said `done`, a new job with 600 s left gets `error … full`.
- **A bad edit of the config is ignored only until the next restart.** With `shutdown` for `shutdowns`, the server kept running, but after a kill it wouldn't start.
