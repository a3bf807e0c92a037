# Notes

## Rules that must always hold
1. The saves that are approved at any moment never add up to more than the storage's bandwidth, even across a crash.
2. Sending a request again never books a second save.
3. Having more unsaved work never puts my job further back.
4. If my save can no longer finish before a shutdown, or before a time limit that I give, I'm told so. I'm never told to start one that can't.
5. If my save is due, and there's room and time for it, I may save unless a waiter goes before me. A closing job goes before any that isn't, and otherwise the one with more at risk does. I'm never held up for any other waiter, or for one that will be too late when it's back.
6. Jobs that wait never keep each other off idle storage for good. If they ask when they're told to, one of them saves, whether or not they count paused time.
7. While I keep my priority in line, I'm never taken to have saved in the drain.
8. Asking for more time never shortens my permission or changes its rate, and time that I'm given stays mine across a crash.
9. I'm never given more time that runs past my deadline. The exception is a date that's set forward between my question and a restart, which README.md gives as a limit.
10. Setting the date while the server is up never makes it misjudge my deadline by more than a second or two. The exception is a date that's set either way between my question and a restart, which README.md gives as a limit.

## Other rules
README.md explains the terms.

### Saves
- The failure rate pools all the periods, and counts one more failure than they list.
- A permission first lasts for the write, plus a quarter, plus 10 s, but ends by the job's deadline.
- A job's *spare time* is the time until the next shutdown, or a limit that counts, less what a permission at its full rate would last. It's in that one's drain once this is no more than the drain's length, and at its last safe pause once this is no more than its `NEXT_PAUSE`. A shutdown's final saves are due even if the job's limit is sooner.
- Whether a save is due goes by `UNSAVED` as sent. A job has saved in the drain if that's no longer than it has been in the drain, unless rule 7 applies. No final save is due while `UNSAVED` is shorter than the write would take.
- During a shutdown, every question is answered `too_late`, with 0 seconds left.
- No permission is taken back, for a closing job or a change of the config. If the bandwidth is cut, the saves under way may exceed the new figure, and nothing is approved or lengthened until they fit.
- Each approval and each lengthening is logged with its job and serial, so the operator can end a dead job's save with `done`.

### The line
- A wait is 1 to 900 s. A `busy` job is called back when it would fit beside the saves still running and the waiters ahead of it that are still to come, or sooner for its deadline. That's after at least 5 s, or 1 s if it's closing.
- A closing job that's told `busy` is always warned if it gives a `NEXT_PAUSE`. A job that's warned is expected back in just the seconds that it's told.
- A job that's told `busy` gets a place, unless, once it's back, the saves under way leave it no chance before its deadline. It's *ready* from its first chance, which isn't judged again. The line holds the 1,000 jobs with the most at risk, closing or not, and on a tie for the last place, the job that has it keeps it.
- A place lasts until its job asks a new question, says `done`, is forgotten or is over 30 s later than its first reply expected. What it has built up is lost with it, unless a new question that keeps its priority brings a new place. That survives a move of the job's limit.
- Whether a waiter is closing, or will be too late when it's back, goes by the question that gave it its place, and by the date and the config when another job asks. One that's overdue counts as back now. It keeps its place either way.
- On a tie in priority, the job that's asking goes first.
- A job may go before a waiter that's ahead of it if its write should end before the waiter is ready, though its permission lasts longer. If it uses that time, or sends no `done`, the waiter is told `busy` again and loses a pause.
- A job *backs out* if its place is closing and its new question isn't. If it does so again before it has left the line, and no save is booked, it ranks as closing for that question.

### More time
- There's *room* for more time if the save's rate and those of all the other booked saves fit in the bandwidth, whoever is waiting. Without room, a permission that still holds is repeated at the length that it has.
- A lengthened save is expected to write until its new end, and may ask again until 30 s after that.
- A `more` for no longer than the permission already has gets that length, even if its own `SECONDS` have passed. Only its own `SECONDS`, up to three times the first length, are compared with the deadline.
- For that comparison, the time since the question includes the time that the server was down, and no step of the date since it last started.
- Neither `stale` nor a warning changes a booking.

### Retransmissions and the disk
- The serial alone makes a question a retransmission, and its deadline goes by the `ENDS` in that copy. It's `stale` if its first answer is a permission that has ended or is now too slow for the deadline, or an `early` or a `too_late` that's no longer true. A repeated wait or warning keeps its reason, and gives the time left now.
- A job that's too late is warned at once, whatever its serial, and even when the server is full or its writes fail or hang. So is a `more` that would run past its deadline, unless it's `stale`.
- Once a question has been told `too_late`, a `more` or a copy for a known job's older serial is `stale`, at once and whatever the disk does. If that question couldn't be saved, any booking is still held until it runs out, or the job's `done` or next question is saved, and a restart forgets the warning.
- Up to 1,024 requests wait for the disk. Any more get no reply, unless they're too late, or `stale` by the rule above.

### Restarts and older data
- The time from the last request before a restart until the server is up again doesn't count toward a booking, or the 30 s after it. So a restart may lengthen one, and on a quiet server, a dead job's booking that ran out hours before is held again in full.
- A place survives a restart, with its priority and its limit, but the line doesn't count that time either. It adds to a waiter's priority only if the job includes it in `UNSAVED`. A waiter is expected back that much later, also in judging whether it will be too late.
- A place that was saved before the server kept each waiter's question carries no priority over to that job's next question, is never closing, and has room kept for it even if it will be too late.
- A permission from a server that had no `more` is never lengthened, since its `ENDS` wasn't saved.

### Sizes
- The server knows up to 100,000 jobs, and tells any other `full`. It forgets one that has sent no request for a day, has no save under way and can't still ask for more time.
- A job has 1 to 10^7 nodes and 1 to 10^12 MB to write, and its durations are at most 10^9 s.
- A datagram that's over 512 bytes, or doesn't begin with `ask`, `more` or `done`, gets no reply.
