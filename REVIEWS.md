# Reviews

## 2027-01-07, of 2b3276a
I found two bugs, both in how a gateway is retried. Neither gives a wrong balance.

I ran the built program against fake servers on real sockets:
- 200 generated runs of 3 days matched a model that I wrote apart from it, in every CSV cell, each
  `loss_wh`, the ranking and `unchecked`. They had clock changes, gaps at the limit and across
  midnight, ties, bad rows and 64-bit extremes. Havana differs from November 2026 on, where the
  program's zone data (2026f) keeps summer time and my older data (2025b) doesn't.
- Odd files: a byte-order mark, other line endings, the same content twice, a web page, and 150 files
  with junk lines among the rows. Odd dates, options and configs too.
- Gateways and uploads that stall, break off, redirect or ask for a wait, also in the middle of
  `--through`. Files cut off over https, an untrusted certificate, a full output and a stopped run.
- 60,000 meters, whole, patchy and all bad, 30,000 feeders, and 3,000 gateways. No day took over 8 s.

### Bugs
1. **After a long Retry-After, a gateway that answers within `timeout_seconds` is marked unreachable,
   and that setting is blamed.**
   - Input: the defaults (4 attempts, 30 s each, 1 s between requests). The gateway answers three
     requests with 429 and `Retry-After: 120`, and the fourth with a good file after 10 s.
   - Right answer: the file is fetched, and the exit code is 0. README.md calls `timeout_seconds` "the
     time for each attempt", and 10 s is within it. NOTES.md lets a Retry-After that's too long make
     a gateway unreachable, but these were all obeyed, and the attempt was made.
   - What it did: it sent the fourth request at 361 s and gave it up 8 s later. It uploaded the day
     with 96 incomplete intervals, printed `unreachable (no whole answer within timeout_seconds)`
     and exited with 1.
   - With `attempts` at 2, one `Retry-After: 180` does the same, and the attempt gets 4 s. With
     `Retry-After: 60` in place of 120, the file is fetched.
2. **A 507 is retried if it has a Retry-After.** This one is minor, and the rule may be what to change.
   - Input: the defaults, and a gateway that always answers with 507 and `Retry-After: 1`.
   - Right answer: one request. NOTES.md lists six statuses that are retried, and says that any other
     but 200 "marks a gateway unreachable at once".
   - What it did: four requests in 14 s. Without the header it makes one.

### For the owner to decide
README.md or NOTES.md allows each of these. I tried them, and each could hurt a user.
1. **Should a Retry-After hold into the next day of `--through`?** A gateway that answered 429 with
   `Retry-After: 3600` was asked again 1 s later, for the next day. A month would ask it 31 times.
2. **Should a day with no readings be uploaded?** With files that have only a header, as from a
   gateway that no longer keeps those days, `--through` uploaded an empty report for each day and
   exited with 0. The server is to keep the latest report, so one command can replace a month of good
   ones. A gateway that's down does the same, with exit code 1.
3. **Should a file with a line break in a quoted cell be used?** A note that held the line
   `M,2027-01-05T10:00:00Z,1,old`, where M had no row of its own, gave a false loss of 999 Wh. The
   exit code was 0, and the only sign was "2 rows rejected".
4. **Should a file with neither a length nor chunks be trusted over http?** One that was cut at a
   line's end was called fetched, with 51 incomplete intervals, no retry and exit code 0.
5. **Is 256 MiB enough for a file?** 60,000 meters fit with `max_gap_intervals` at 4. At 96 the file
   covers three days, and the gateway is unreachable with "its body is over the call's max_body",
   which names nothing that the analyst can set.
6. **Should runs that overlap be paced?** Two that began together polled a gateway at the same
   moment, though it asked for 2 s between requests. A long catch-up could meet the nightly run.
7. **Is a 2xx enough to confirm a small report?** A server that answered 201 and closed, having read
   only the start of the post, gave exit code 0.
