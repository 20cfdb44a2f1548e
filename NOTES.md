# Notes

## Open questions
None.

## Rules that must always hold
1. An interval is flagged as a loss only when every meter, the head too, has a real reading there.
2. Only gaps no longer than the configured limit are filled, and each filled value lies between its
   two neighbors. Every other gap is marked.
3. A balance is exactly the head's energy minus the downstream meters', in whole watt-hours, and no
   sum overflows.
4. Expected energy can clear an interval, and can never accuse one. It's never negative, and it's 0
   for a feeder with neither `line_loss_percent` nor `unmetered`. Expected plus unexplained is
   exactly the balance, with no overflow.
5. Every feeder with a loss is ranked once, worst first, by real readings alone.
6. What's uploaded for a feeder is worked out from its own meters, each read from its own gateway.
7. No reading comes from a file that was seen to be cut off, or to have two different headers.
8. A gateway whose rows were all rejected is never called fetched.
9. The report is uploaded only after every gateway's file has been fetched or marked unreachable. A
   gateway that doesn't answer is retried, and then named in the report.
10. No gateway is polled faster than it tolerates, even from one day of a run to the next, or by a
    run that starts the moment that another ends. Within a run, none is asked again before its
    Retry-After has passed.
11. No report is dropped as a repeat of another day's or another run's.
12. A run that's refused sends nothing.
13. Days are uploaded oldest first, with none skipped or done twice. A run that exits with 0 or 1 has
    uploaded every day that was asked for.
14. Given the same files, each day's report and CSV are exactly those of a run for that day alone.

## Other rules
These are the ones that neither SPEC.md nor README.md gives.

### Gaps and balances
- A gap that crosses midnight is measured whole, but the report lists only the part inside the day.
  One with no reading on a side, as when the day isn't over, isn't filled.
- A filled value is rounded to the nearest watt-hour, and a half upward.
- In a feeder's `loss_wh`, a negative figure in another interval doesn't offset a loss.
- In an estimated interval, the line loss is a share of the head's energy even if that was
  interpolated.
- When the clocks go back, a load is on both times that the clock shows its hours. It isn't on in
  hours that the clock skips.
- A meter whose only readings are on the days before and after is silent, even if the whole day was
  filled from them. So is one whose rows in the day are all blank or bad, in a file that's fetched.

### A gateway's file
- A file's rows and columns may come in any order. Other columns, meters that no feeder lists and
  rows outside the requested time are ignored. A blank `wh` is no reading.
- A file is unreadable unless its first header has `meter`, `start` and `wh` once each, spelled just
  so. That's then its problem, whatever header follows. Those columns' cells are read as UTF-8.
- In finding and comparing later headers, spaces and quotes around a name don't count, and a header
  that isn't valid CSV is split at every comma. A file with two different headers counts no rejected
  rows.
- A bad row is left out and counted, and the first is explained. The exit code stays 0 if the file
  still gives a listed meter a reading, even one that was asked for from the day before or after.
- If a bad row's meter and time can be read, that meter has no reading in that interval, whatever
  other rows say. That covers a `wh` that isn't a 64-bit whole number, a time off the quarter hour,
  even with a blank `wh`, and two rows that disagree. A row that's simply repeated counts once.
- A line that isn't valid CSV, has too few or too many cells, or is over 1 MiB, is a bad row
  whichever meter it names. It takes away the reading of each listed meter that's named between its
  commas, at each time that's given there, in whichever columns. Quotes are ignored there, and an id
  may have commas of its own.

### Asking a gateway
- Silence, a broken connection and the statuses 408, 429, 500, 502, 503 and 504 are retried, after
  waits that double from about 2 seconds up to a minute. So is a 507 whose Retry-After asks for a
  wait. Any other status but 200 marks a gateway unreachable at once, as does an untrusted
  certificate, an error with `x-should-retry: false`, or a file of over 256 MiB. Redirects aren't
  followed.
- A gateway's time between requests counts from the end of one attempt to the start of the next. If
  it's above 2 seconds, the waits double from there, and if it's above a minute, every wait is that.
  On a run's later days, the first wait counts from the end of the day before, and runs side by side
  with what's left of any Retry-After.
- A Retry-After counts with any status, even 200, and one that's a date goes by this machine's clock.
  It's seen on an error whose body breaks off, and on a file that only lacks its last line ending,
  but not on any other file or redirect whose transfer fails. If it goes past the time that all of a
  day's attempts may take, the gateway is unreachable. A later day that doesn't ask the gateway
  doesn't wait for it either, and if the day before had no problem, its problem is "its Retry-After
  hasn't passed".
- A gateway's problem says "cut off" whenever its last attempt broke off in the file, even one that
  has a length or chunks. If its last attempts couldn't connect, and not for lack of time, its
  problem is that of the last one that did.
- Up to 64 gateways are polled at once. One that's waiting to make its first request isn't among
  them, but one that's waiting to retry is.

### The upload
- Each day of each run is uploaded under a new idempotency key, so the server should keep the latest
  report for a date.
- A server that accepts the upload but is seen to stop reading it hasn't confirmed it, so the exit
  code is 4. That can't be seen of a report that's small enough to wait in the network's buffers.
  A redirect also leaves the upload unconfirmed, and so does a 408 that no retry gets past.

### The command line and the config
- If `--through` has days that would be refused alone, the message ends with the first of them.
- The config is refused if it has an unknown setting, two gateways with one name or address, two
  feeders with one name, or a feeder with no downstream meter, with a meter twice or with an unknown
  gateway. A meter may be on several feeders, as the head of a branch is. A timeout or a time between
  requests is at most a day.
- Each address is one gateway, and is paced on its own, even if two lead to one machine. Two
  addresses are the same if they differ only in the host's case, a default port, escapes, a closing
  slash or a query.
- A load's `from` and `to` are spelled just as HH:MM, and its `wh` is at most 2^63 - 1. No setting of
  a feeder or a load may be null.
