# Notes

## Open questions
None.

## Rules that must always hold
1. My offset and delay are right to the nanosecond, for any timestamps in the protocol's range, and
   I'm never shown a negative delay.
2. No client is sent the time more often than its poll window allows. Each answer counts for the
   window that it was sent under, so no change of the limits file gives a fresh allowance.
3. If I come back when my latest kiss told me to, I'm sent the time, however the limits file has
   changed. Once I've been sent it, that kiss is settled, even if a release brought it early.
4. Every reply echoes my request's transmit timestamp exactly.
5. I'm only dropped for ignoring kisses, and only for a while.
6. A wait or a drop ends early only for a client whose limit is raised. So while the limits don't
   change, nobody is released.
7. A refused address is sent nothing, unless it's still under the limit of an earlier kiss.
8. The server never sends more bytes than it was sent, and never replies to a reply.
9. No datagram, bad limits file or SIGHUP ever stops a running server. Nor does a bad file or SIGHUP
   change any limit, allowance, wait or drop.
10. No option that I give, and no line of a limits file that's taken, is silently left out.
11. I'm never shown a sample that a later one conflicts with.
12. If neither clock is set, and their rates differ by less than a thousandth, no sample is left out
    for a conflict.
13. Short of a flood, `query` sends nothing during the wait of a kiss that has reached it.

## Other rules
These are the ones that neither SPEC.md nor README.md gives.

- A datagram that isn't a well-formed request doesn't count as a poll. Nor does a request that has
  no sender's address, as when that's forged as `[::]:0`, and it gets no reply.
- A drop's last kiss names its whole length. So the latest kiss is always true, though one that was
  ignored may not be.
- Ignored kisses are forgiven when a drop ends, or a whole window after the latest kiss's wait.
  That's the window that the kiss was sent under.
- If a released client has no room, its new kiss can end later than the old one did. A release from
  a drop is logged even then.
- A client keeps its place in the table while any of its answers count, and for one window after its
  wait or its release. It's then quiet, and once it's evicted, it's a newcomer like any other.
- Any rewrite of the limits file is a change, even one that says the same. So a bad file is logged
  again each time that it's rewritten.
- The limits file has to be a regular file, or a link to one. A pipe or a device is a bad file, for
  `explain` too.
- A comment can be in any encoding. A byte order mark at the start counts toward the 1 MiB, and any
  other is an error, unless it's in a comment.
- `explain` takes an IPv4-mapped `--address` as the IPv4 client that it stands for.
- With port 0 in `--listen`, the system picks a port, and the `listening on` line names it.
- `query`, like the server, stops with an error if it reads a clock that's set before 1970.
- A sample whose timestamps contradict each other is left out, and not reported with a delay of 0.
- `query` counts a kissed or unanswered request as one of its `--requests`, and doesn't repeat it.
- `query` obeys only the first kiss for each request. Its wait counts from when `query` reads it, so
  a stall can lengthen it, and it lasts a thousandth longer than the kiss says, in case this
  machine's clock runs fast.
