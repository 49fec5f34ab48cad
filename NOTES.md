# Notes

## Open questions
- **What is a kiss's interval?** SPEC.md calls it both "the minimum poll interval" and "the minimum
  interval it must wait". We send the time left until this client will be answered, since the
  operator's average interval could be shorter than that wait.
- **How can a kiss be long enough, if the client may yet be dropped?** A kiss gives the wait for a
  client that obeys it. A drop begins with a last kiss that names its whole length, so the latest
  kiss is always true, though an earlier one that was ignored may not be.
- **What is one client?** We take it to be one IP address, whatever the port. Otherwise a new socket
  would get a new allowance. Machines behind one NAT therefore share an allowance, and a machine
  with several addresses has several.
- **Does each client have its own limit?** Each has its own window, but the operator sets one size
  for all of them.
- **What happens when the table is full and nobody in it is quiet?** Forgetting a client would give
  it a fresh allowance, so the newcomer gets no reply. It gets no kiss either, because no wait could
  be promised. A flood from forged addresses can thus keep new clients out while it lasts, and
  for up to a drop and a window afterward.
- **Should a newcomer always get a quiet client's place?** It looks at only 16 clients, to bound the
  work that one datagram can cause. So behind 100 dropped clients it has to ask seven times, even if
  the rest are quiet. An index by when each client turns quiet would cure that, for more memory.
- **Should a duplicated or lost packet count as ignoring a kiss?** It does, so a client that obeys
  every kiss can be dropped, and one that's kissed in every window is never forgiven. The server
  could let off a repeat of the same timestamp, but a rude client could then hide behind one.

## Rules that must always hold
1. My offset and delay are right to the nanosecond, for any timestamps in the protocol's range.
2. I'm never shown a negative delay.
3. No client is sent the time more often than its poll window allows.
4. If I come back when my latest kiss told me to, I'm sent the time.
5. Every reply echoes my request's transmit timestamp exactly.
6. I'm only dropped for ignoring kisses, and only for a while.
7. The server never sends more bytes than it was sent, and never replies to a reply.
8. Nothing that anyone sends can stop the server.
9. I'm never shown a sample that a later one conflicts with.
10. If neither clock is set, and their rates differ by less than a thousandth, no sample is left out
    for a conflict.

## Other rules
- A poll during a kiss's wait ignores that kiss, even if the kiss was lost or the network duplicated
  the poll.
- Ignored kisses are forgiven when a drop ends, or a whole window after the latest kiss's wait.
- A drop never ends before the client's window opens, and polling during it doesn't extend it.
- A kissed client keeps its place in the table for one window after its wait. If it comes back later
  than that and the table is full, it's a newcomer like any other.
- The table is only in memory, so a restart gives every client a fresh allowance.
- A datagram that isn't a well-formed request gets no reply, and doesn't count as a poll. The same
  goes for a request that has no sender's address, as when that's forged as `[::]:0`.
- With port 0 in `--listen`, the system picks a port, and the `listening on` line names it.
- Either command stops with an error if it reads a clock that's set before 1970.
- A sample whose timestamps contradict each other is left out, and not reported with a delay of 0.
- The real time between two samples is measured by this machine's time since boot, which can't be
  set, and counts any time that the machine spent asleep.
- `query` counts a kissed or unanswered request as one of its `--requests`, and doesn't repeat it.
- `query` obeys a kiss even if it comes after its request has timed out, but not a repeat of one.
- After a kiss, `query` waits a thousandth longer than it was told, in case its clock runs fast.
