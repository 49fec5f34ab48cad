# Notes

## Open questions
None.

## Rules that must always hold
1. My offset and delay are right to the nanosecond, for any timestamps in the protocol's range.
2. I'm never shown a negative delay.
3. No client is sent the time more often than its poll window allows. Each answer counts for the
   length of the window that it was sent under.
4. If I come back when my latest kiss told me to, I'm sent the time. Once I've been sent it, that
   kiss is settled, even if a release brought the answer early.
5. Every reply echoes my request's transmit timestamp exactly.
6. I'm only dropped for ignoring kisses, and only for a while.
7. The server never sends more bytes than it was sent, and never replies to a reply.
8. Nothing that anyone sends can stop the server.
9. I'm never shown a sample that a later one conflicts with.
10. If neither clock is set, and their rates differ by less than a thousandth, no sample is left out
    for a conflict.
11. A refused address is sent nothing, unless it's still under the limit of an earlier kiss.
12. No change of the limits file gives me a fresh allowance, or keeps the time from me if I come
    back when my kiss said.
13. A bad limits file never stops a running server, or changes any limit.
14. A wait or a drop ends early only for a client whose limit is raised. So while the limits don't
    change, nobody is released.
15. SIGHUP never ends a running server, or changes any allowance, wait or drop.
16. No option that I give, and no line of a limits file that's taken, is silently left out.
17. Short of a flood, `query` sends nothing during the wait of a kiss that has reached it.

## Other rules
- A client is one IP address, whatever the port. Machines behind one NAT share an allowance, and a
  machine with several addresses has several.
- Each client has its own allowance. Its limit comes from the smallest network in `--limits` that
  holds it, and from the options for whatever that line leaves out.
- A kissed client stays wholly under the limit that it was kissed under, even if it's now refused,
  up to and including its next answer with the time, or until a whole window after its wait.
  The one exception is a release.
- A client's limit is raised if its present one has more `polls` or a higher `drop-after` than the
  one that it was kissed under, even if the other is lower. A refusal is never a raise.
- A poll during a wait or a drop releases its client, if the limit is raised at that moment. The
  wait or the drop ends there, its ignored kisses are forgiven, and it goes by its present limit,
  starting with that poll.
- A released client with no room gets a kiss that names the wait until there's room, as rules 3 and
  12 require. That kiss can end later than the old one did.
- A release from a drop is logged, even if that poll gets a kiss, up to 20 times a minute.
- A refused request doesn't count, takes no place in the table, and does nothing to keep one.
- A good limits file is taken whole within 2 seconds of a change. A bad or missing one is logged
  once, until it changes again. Any rewrite is a change, even one that says the same.
- The limits file has to be a regular file, or a link to one. A pipe or a device is a bad file, for
  `explain` too. A comment can be in any encoding. One byte order mark at the very start is skipped,
  though it counts toward the 1 MiB. Any other is an error, unless it's in a comment.
- `explain` takes an IPv4-mapped `--address` as the IPv4 client that it stands for.
- A kiss names the time left until its client will be answered. A drop begins with a last kiss that
  names its whole length, so the latest kiss is always true, though one that was ignored may not be.
- Unless it releases its client, a poll during a kiss's wait ignores that kiss, even if the kiss
  was lost or the network duplicated the poll. So a client that obeys every kiss that reaches it
  can still be dropped.
- Ignored kisses are forgiven when a drop ends, or a whole window after the latest kiss's wait.
  That's the window that the kiss was sent under. They carry over a change of limits, and if they
  already reach a lowered `drop-after`, it's the next ignored kiss that drops the client.
- Only a release ends a drop before the client's window opens. Polling during it doesn't extend it.
- A newcomer to a full table looks at 16 clients. If none of those is quiet, it gets no reply, not
  even a kiss, however many others are. So a flood from forged addresses can keep new clients out
  while it lasts, and for up to a drop and a window afterward.
- A kissed client keeps its place in the table for one window after its wait or its release. If it
  comes back later than that and the table is full, it's a newcomer like any other.
- The table is only in memory, so a restart gives every client a fresh allowance.
- A datagram that isn't a well-formed request gets no reply, and doesn't count as a poll. The same
  goes for a request that has no sender's address, as when that's forged as `[::]:0`.
- With port 0 in `--listen`, the system picks a port, and the `listening on` line names it.
- Either command stops with an error if it reads a clock that's set before 1970.
- A sample whose timestamps contradict each other is left out, and not reported with a delay of 0.
- The real time between two samples is measured by this machine's time since boot, which can't be
  set, and counts any time that the machine spent asleep.
- `query` counts a kissed or unanswered request as one of its `--requests`, and doesn't repeat it.
- `query` obeys a kiss even if it comes after its request has timed out, but not a repeat of one.
- A kiss's wait counts from when `query` reads it, so a stall can lengthen it.
- After a kiss, `query` waits a thousandth longer than it was told, in case its clock runs fast.
