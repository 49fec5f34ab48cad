# Notes

## Open questions
None.

## Rules that must always hold
1. My offset and delay are right to the nanosecond, for any timestamps in the protocol's range.
2. I'm never shown a negative delay.
3. No client is sent the time more often than its poll window allows.
4. If I come back when my latest kiss told me to, I'm sent the time.
5. Every reply echoes my request's transmit timestamp exactly.
6. I'm only dropped for ignoring kisses, and only for a while.
7. The server never sends more bytes than it was sent, and never replies to a reply.
8. Nothing that anyone sends can stop the server.
9. I'm never shown a sample that a later one conflicts with.
10. If neither clock is set, and their rates differ by less than a thousandth, no sample is left out
    for a conflict.

## Other rules
- A client is one IP address, whatever the port. Machines behind one NAT share an allowance, and a
  machine with several addresses has several.
- Each client has its own window, but the options set one limit for all of them.
- A kiss names the time left until its client will be answered. A drop begins with a last kiss that
  names its whole length, so the latest kiss is always true, though one that was ignored may not be.
- A poll during a kiss's wait ignores that kiss, even if the kiss was lost or the network duplicated
  the poll. So a client that obeys every kiss that reaches it can still be dropped.
- Ignored kisses are forgiven when a drop ends, or a whole window after the latest kiss's wait.
- A drop never ends before the client's window opens, and polling during it doesn't extend it.
- A newcomer to a full table looks at 16 clients. If none of those is quiet, it gets no reply, not
  even a kiss, however many others are. So a flood from forged addresses can keep new clients out
  while it lasts, and for up to a drop and a window afterward.
- A kissed client keeps its place in the table for one window after its wait. If it comes back later
  than that and the table is full, it's a newcomer like any other.
- The table is only in memory, so a restart gives every client a fresh allowance.
- A datagram that isn't a well-formed request gets no reply, and doesn't count as a poll. The same
  goes for a request that has no sender's address, as when that's forged as `[::]:0`.
- With port 0 in `--listen`, the system picks a port, and the `listening on` line names it.
- Either command stops with an error if it reads a clock that's set before 1970.
- A sample whose timestamps contradict each other is left out, and not reported with a delay of 0.
- The real time between two samples is measured by this machine's time since boot, which can't be
  set, and counts any time that the machine spent asleep.
- `query` counts a kissed or unanswered request as one of its `--requests`, and doesn't repeat it.
- `query` obeys a kiss even if it comes after its request has timed out, but not a repeat of one.
- After a kiss, `query` waits a thousandth longer than it was told, in case its clock runs fast.
