# Notes

## Rules that must always hold
1. The saves that are approved at any moment never add up to more than the storage's bandwidth, even across a crash.
2. Sending a request again never books a second save.
3. Having more unsaved work never puts my job further back.
4. If my save can no longer finish before a shutdown, or before a time limit that I give, I'm told so. I'm never told to start one that can't.
5. If my save is due, and there's room and time for it, I may save unless a waiter goes before me. A closing job goes before any that isn't, and otherwise the one with more at risk does. I'm never held up for any other waiter, or for one that will be too late when it's back.
6. Jobs that wait never keep each other off idle storage for good. If they ask when they're told to, one of them saves, whether or not they count paused time.
7. While I keep my priority in line, I'm never taken to have saved in the drain.
8. Asking for more time never shortens my permission or changes its rate, and time that I'm given stays mine across a crash.
9. I'm never given more time that runs past my deadline. The exception is a date that's set forward between my question and a restart, which README.md gives as a limit.
10. Setting the date while the server is up never makes it misjudge my deadline by more than a second or two. The exception is a date that's set either way between my question and a restart, which README.md gives as a limit.

## Other rules
- A job's time limit *counts* while it leaves fewer whole seconds than the next shutdown, or there's none. The job's *deadline* is a limit that counts, or else the next shutdown.
- A limit that counts brings final saves as a shutdown does, with a drain of its own. The shutdown's final saves are still due.
- A job is *closing* when its spare time before the next shutdown, or before a limit that counts, is no more than the greater of that one's drain and its `NEXT_PAUSE`. Spare time is the time left, less the write at its full rate, a quarter of that, and 10 s.
- A job's full rate is what its nodes can write, up to the whole bandwidth. It may be given as little as half of that, if it can still finish before its deadline.
- A permission first lasts for the write, plus a quarter, plus 10 s, but ends by the job's deadline.
- `more` lengthens it to at most three times that, counted from its question, until 30 s after the last second that it then has. The save is then expected to write until its new end.
- There's *room* for more time if the save's rate and those of all the other booked saves fit in the bandwidth, whoever is waiting. Without room, a permission that still holds is repeated at the length that it has, and one that has run out is `stale`. So rule 1 outranks the wish for more time. The same goes for a permission that an older server gave, since its `ENDS` wasn't saved.
- A `more` for no longer than the permission already has gets that length, even if its own `SECONDS` have passed. Only its own `SECONDS`, up to three times the first length, are compared with the deadline.
- For that comparison, the time since the question includes the time that the server was down, and no step of the date since it last started.
- Neither a closing job nor a change of the config ever takes a permission back. If the bandwidth is cut, the saves under way may exceed the new figure, and nothing more is approved until they fit.
- The failure rate pools all the periods, and counts one more failure than they list.
- A wait is 1 to 900 s. A `busy` job is called back when it would fit beside the saves still running and the waiters ahead of it that are still to come, or sooner for its deadline. That's after at least 5 s, unless it's closing or its deadline is too near for that.
- A closing job that's told `busy` is always warned if it gives a `NEXT_PAUSE`, so it's expected back in just the seconds that it's told.
- A job that's told `busy` gets a place in line, unless, once it's back, the saves under way leave it no chance before its deadline. It's *ready* from its first chance. It loses the place if it's over 30 s later than expected, or is forgotten. The line holds the 1,000 jobs with the most at risk, closing or not, and on a tie for the last place, the job that has it keeps it.
- A waiter's priority grows while it's away. On a tie, the job that's asking goes first.
- A job *backs out* if its place is closing and its new question isn't. If it does so again before it has left the line, and no save is booked, it ranks as closing for that question.
- A place keeps its job's limit, also across a restart. Whether a waiter is closing, or will be too late, goes by the question that gave it its place, and by the date and the config when another job asks.
- What a waiter has built up goes with its place, and survives a restart or a move of its limit. It's lost by `done`, by being over 30 s late, and by any answer to a new question that brings no new place.
- A place that was saved before the server kept each waiter's question carries no priority over to that job's next question, is never closing, and has room kept for it even if it will be too late.
- A job may go before a waiter that's ahead of it if its write should end before the waiter is ready, though its permission lasts longer. If it uses that time, or sends no `done`, the waiter is told `busy` again and loses a pause.
- A job isn't called for a final save while its unsaved time is shorter than the write would take.
- During a shutdown, every question is answered `too_late`, with 0 seconds left.
- A retransmission gets its first answer, unless the save can no longer finish (`too_late`). It's `stale` if that answer is a permission that has ended or is now too slow for the deadline, or an `early` or a `too_late` that's no longer true. A repeated wait or warning is brought up to date: it keeps its reason, is never longer, and gives the time left now. The serial alone makes it a retransmission, and its deadline goes by the `ENDS` in that copy.
- A job that's too late is warned at once, whatever its serial, and even when the server is full or its writes fail or hang. So is a `more` that would run past its deadline, unless it's `stale`.
- Once a question has been told `too_late`, a `more` or a copy for a known job's older serial is `stale`, at once and whatever the disk does. If that question couldn't be saved, any booking is still held until it runs out, or the job's `done` or next question is saved, and a restart forgets the warning.
- Up to 1,024 requests wait for the disk. Any more get no reply, unless they're too late, or `stale` by the rule above.
- The time from the last request before a restart until the server is up again doesn't count toward a booking, or the 30 s after it. So a restart may lengthen one, and on a quiet server, a dead job's booking that ran out hours before is held again in full.
- Nor does the line count that time. It adds to a waiter's priority only if the job includes it in `UNSAVED`. A waiter is expected back that much later, also in judging whether it will be too late.
- The server knows up to 100,000 jobs, and forgets one that has sent no request for a day, has no save under way and can't still ask for more time.
- A job has 1 to 10^7 nodes and 1 to 10^12 MB to write, and its durations are at most 10^9 s.
- A datagram that's over 512 bytes, or doesn't begin with `ask`, `more` or `done`, gets no reply.
- Each approval and each lengthening is logged with its job and serial, so the operator can end a dead job's save with `done`.
