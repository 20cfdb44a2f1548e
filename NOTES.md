# Notes

## Open questions
- **What do the gateways and the reporting server speak?** SPEC.md gives no formats, addresses or
  sign-in. The ones in README.md are this program's own, and it sends no credentials.
- **Is a reading an interval's energy, or a register's running total?** It's taken as the energy of
  the 15 minutes that begin at its time. Every reading in a file counts as real, so a gateway that
  makes its own estimates has to leave them out.
- **How large must a balance be to count as a loss?** Every line loses a little, but SPEC.md gives no
  tolerance. So any balance above 0 Wh is a loss, unless the config sets a threshold.

## Rules that must always hold
1. An interval is flagged as a loss only when every meter, the head too, has a real reading there.
2. Only gaps no longer than the configured limit are filled, and each filled value lies between its
   two neighbors. Every other gap is marked.
3. A balance is exactly the head's energy minus the downstream meters', in whole watt-hours, and no
   sum overflows.
4. The report is uploaded only after every gateway's file has been fetched or marked unreachable.
5. A gateway that doesn't answer is retried, and then named in the report.
6. No gateway is polled faster than it tolerates.
