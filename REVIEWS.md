# Reviews

## 2027-01-07, of 2b3276a
I found two bugs, both in how a gateway is retried. Neither gives a wrong balance.

I ran the built program against fake servers on real sockets:
- 200 generated runs of 3 days matched a model that I wrote apart from it, in every CSV cell, each
  `loss_wh`, the ranking and `unchecked`. They had clock changes, gaps at the limit and across
  midnight, ties, bad rows and 64-bit extremes. Havana differs from November 2026 on, where the
  program's zone data (2026f) keeps summer time and my older data (2025b) doesn't.
- Odd files: a byte-order mark, other line endings, the same content twice, a web page, and 150 files
  with junk lines among the rows. Odd dates, options and configs too.
- Gateways and uploads that stall, break off, redirect or ask for a wait, also in the middle of
  `--through`. Files cut off over https, an untrusted certificate, a full output and a stopped run.
- 60,000 meters, whole, patchy and all bad, 30,000 feeders, and 3,000 gateways. No day took over 8 s.

### Bugs
1. **After a long Retry-After, a gateway that answers within `timeout_seconds` is marked unreachable,
   and that setting is blamed.**
   - Input: the defaults (4 attempts, 30 s each, 1 s between requests). The gateway answers three
     requests with 429 and `Retry-After: 120`, and the fourth with a good file after 10 s.
   - Right answer: the file is fetched, and the exit code is 0. README.md calls `timeout_seconds` "the
     time for each attempt", and 10 s is within it. NOTES.md lets a Retry-After that's too long make
     a gateway unreachable, but these were all obeyed, and the attempt was made.
   - What it did: it sent the fourth request at 361 s and gave it up 8 s later. It uploaded the day
     with 96 incomplete intervals, printed `unreachable (no whole answer within timeout_seconds)`
     and exited with 1.
   - With `attempts` at 2, one `Retry-After: 180` does the same, and the attempt gets 4 s. With
     `Retry-After: 60` in place of 120, the file is fetched.
2. **A 507 is retried if it has a Retry-After.** This one is minor, and the rule may be what to change.
   - Input: the defaults, and a gateway that always answers with 507 and `Retry-After: 1`.
   - Right answer: one request. NOTES.md lists six statuses that are retried, and says that any other
     but 200 "marks a gateway unreachable at once".
   - What it did: four requests in 14 s. Without the header it makes one.

### For the owner to decide
README.md or NOTES.md allows each of these. I tried them, and each could hurt a user.
1. **Should a Retry-After hold into the next day of `--through`?** A gateway that answered 429 with
   `Retry-After: 3600` was asked again 1 s later, for the next day. A month would ask it 31 times.
2. **Should a day with no readings be uploaded?** With files that have only a header, as from a
   gateway that no longer keeps those days, `--through` uploaded an empty report for each day and
   exited with 0. The server is to keep the latest report, so one command can replace a month of good
   ones. A gateway that's down does the same, with exit code 1.
3. **Should a file with a line break in a quoted cell be used?** A note that held the line
   `M,2027-01-05T10:00:00Z,1,old`, where M had no row of its own, gave a false loss of 999 Wh. The
   exit code was 0, and the only sign was "2 rows rejected".
4. **Should a file with neither a length nor chunks be trusted over http?** One that was cut at a
   line's end was called fetched, with 51 incomplete intervals, no retry and exit code 0.
5. **Is 256 MiB enough for a file?** 60,000 meters fit with `max_gap_intervals` at 4. At 96 the file
   covers three days, and the gateway is unreachable with "its body is over the call's max_body",
   which names nothing that the analyst can set.
6. **Should runs that overlap be paced?** Two that began together polled a gateway at the same
   moment, though it asked for 2 s between requests. A long catch-up could meet the nightly run.
7. **Is a 2xx enough to confirm a small report?** A server that answered 201 and closed, having read
   only the start of the post, gave exit code 0.

## 2027-01-07, of f0d25a2
I found two more bugs. The code is as it was for the review above, so its findings stand too.

I ran the built program against fake servers on real sockets, looking where that review didn't:
- Slow TLS handshakes, 200 https gateways, stalls of 100 s within a long timeout, and a suspended run.
- HTTP's corners: error pages that break off, damaged chunks, wrong lengths, 1xx, a Retry-After that's
  a date, and answers that come before the end of a large upload.
- Files with a second table, lines before the header, a comma in a damaged row, and hourly meters.
- Configs by a pipe or a link, cut short or with a key twice. Addresses with queries, and IPv6.
- With the released build, one feeder of 50,000 meters, 20,000 columns, 250 MiB of empty lines or
  commas, and 10,000 hosts. None took over 11 s.

### Bugs
1. **Over https, a server that takes over 10 s for its handshake is never reached, whatever
   `timeout_seconds` is.**
   - Input: `timeout_seconds` at 120, or the default of 30. An https gateway with a trusted
     certificate accepts each connection, waits 12 s before its handshake, and then sends a good file.
   - Right answer: the file is fetched on the first attempt, and the exit code is 0. README.md calls
     `timeout_seconds` "the time for each attempt, including the whole transfer".
   - What it did: it gave up each of four attempts after 10 s, and uploaded the day with 96 incomplete
     intervals. It printed `unreachable (no whole answer within timeout_seconds)` and exited with 1,
     though the whole run took 55 s. Standard error says that a handshake "gets at most 10 s", and
     names `Network.connect_timeout`, which the analyst can't set.
   - A reporting server that does the same gets no report, and the exit code is 3. A gateway that
     waits 8 s before the handshake, or 12 s after it, is fetched.
2. **A comma in an unused column keeps a damaged row from casting doubt, which gives a false loss.**
   This one needs a rare file.
   - Input: a feeder with head H and meter M. The header is `site,meter,start,wh`, and both read 1000
     all day, except that M has these two lines for 10:00:

         "Elm St, 4",M,2027-01-05T10:00:00Z,10
         "Elm St, 4",M,2027-01-05T10:00:00Z,"1000

   - Right answer: M has no reading there, so the interval is `estimated`, as it is when the site is
     `"Elm St 4"`. NOTES.md says that other columns are ignored, and that a line that isn't CSV takes
     the reading away if its meter and time can be read between its commas. Both are whole here.
   - What it did: it trusted the 10, printed `990 Wh lost in 1 interval` and `1 row rejected`, and
     exited with 0.

### For the owner to decide
README.md or NOTES.md allows each of these. The first four gave a false loss with exit code 0 and no
warning, on a feeder whose head and meter use 1000 Wh in every interval.
1. **Should a file with a second, different header be used?** That header passes for an unlisted
   meter's row, and the rows below it are read by the first. With `meter,start,wh,volts` for the
   morning and `meter,start,volts,wh` for the afternoon, volts were read as energy, and 516,960 Wh was
   lost. A `meter,start,varh` table after the readings turned a gap into a loss of 970 Wh.
2. **Should a last line with no line ending be trusted if the file has a length?** A file that ended
   in `…,10` for `…,1000`, as when it's served while being written, lost 990 Wh. So did a whole file
   whose Content-Length was 2 bytes short.
3. **Should a meter that reports hourly be noticed?** A head with 4000 Wh on each hour, and a gap limit
   of 4, lost 72,000 Wh in 24 intervals, with the other 72 estimated. A meter that reports every five
   minutes is caught.
4. **Should a gateway's own estimates be told from readings?** A row with `wh` at 0 and `E` in a
   `quality` column lost 1000 Wh.
5. **Should a file whose every row is rejected exit with 0?** It does with `1000.0` for `wh`, times
   with no offset, or a closing comma on each row. The summary counts the rows, but a scheduler sees
   success, and an empty report is uploaded.
6. **Should a gateway that's waiting to retry count among the 64?** 640 that refused every connection
   took 141 s, nearly all of it asleep, where one takes 15 s. `--through` would pay that each day.
7. **Whose clock should a Retry-After date go by?** A gateway whose clock and `Date` header were an
   hour fast asked for 15 s in that way. It got one attempt, and was unreachable with "status 503".
