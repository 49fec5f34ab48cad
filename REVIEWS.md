# Reviews

## 2027-01-07, at 357bb95
Two small bugs. I found no wrong offset or delay, no answer over an allowance and no panic.

I ran the built program over loopback:
- **Packets:** wrong sizes, replies sent as requests, and timestamps at both ends of the range.
- **The server:** eight sockets at once on one address, releases, a restart, a closed log, and a
  full table (21 MB) with 20 reloads of a 1 MB file, each taken within 2 s.
- **The limits file:** about 70 odd, bad or 1 MiB files. While in use, it was half-written,
  deleted, reached through a link that was moved, and in a folder that was replaced.
- **`query`:** extreme options, and servers whose replies were late, repeated, reordered,
  contradictory or a flood of junk.

I didn't try a forged sender, a second interface, setting a real clock or a machine that sleeps.

### Bugs
1. **A limits file that starts with a byte order mark is taken, and a bare mark removes every limit.**
   - Input: serve with the limits `127.0.0.2 refuse`. Then run
     `printf '\xef\xbb\xbf' > new && mv new limits`, which is an empty file saved with a mark.
   - Right: an error is logged, and 127.0.0.2 stays refused. NOTES.md says that "a byte order mark
     is an error", and its rule 13 that a bad file changes no limit.
   - Seen: `limits reloaded`, and 127.0.0.2 is sent the time. `explain` passes that file too, with
     `no line` and exit code 0. A mark before a good first line is also taken, by `explain`, at the
     start and at a reload. That's harmless, so the owner may prefer to allow it.
2. **With `--interval 0s`, `query` sends a request although a kiss has already reached it.**
   - Input: `query --interval 0s --timeout 200ms`. A scripted server lets request 1 time out. When
     request 2 comes, it sends the time for that, and then a kiss of 60 s for request 1. To be sure
     that both have arrived, hold `query` with SIGSTOP while they're sent.
   - Right: no third request, since the wait is over `--max-wait`. NOTES.md says that `query`
     "obeys a kiss even if it comes after its request has timed out". With `--interval 1ms` it does.
   - Seen: request 3 is sent, in 5 runs of 5, and only then is the kiss reported. With a kiss of
     2 s, request 3 is sent at once, and request 4 waits. It needs reordered replies, and costs one
     request.

### Known gaps, for the owner to decide
README.md or NOTES.md allows each of these, but each could hurt a user. I saw them all.
1. **`query` can report an offset from before a clock was set, and exit with 0.** A server that was
   an hour fast was put right during request 4. `query` said that the timestamps contradicted each
   other, and still printed an offset of an hour, with a maximum error of 0.1 ms. It also printed
   the hour when the three replies after the correction came just too late.
2. **Clients that obey every kiss can get their address dropped.** Under `--polls 2 --window 500ms`,
   two runs of `query --requests 12` at once were dropped for 5 minutes by their eighth requests.
   With the defaults, so is the seventh `query` within 64 s. Machines behind a NAT would meet this.
3. **Tightening a dropped client's line can release it.** One was dropped under
   `polls=2 window=60s drop-after=1`, and given `polls=1 window=1h`. That leaves `drop-after` to
   the option's 4, which is a raise. Its 300 s drop became a 58 s wait, and the log said that its
   limit was raised.
4. **A release may not bring the time** (NOTES.md's open question). Raising only `drop-after` gave a
   kiss of 58 s, where the ticket says that the poll is sent the time.
5. **A mostly quiet table can turn a newcomer away.** With 900 of 1,000 clients quiet, and the 100
   oldest under `window=1h`, all four requests of a `query` went unanswered.
6. **A comment runs past a lone CR.** `# office\r127.0.0.3 refuse\r` is a good file with no lines,
   so it replaces the limits with none, and nothing warns of it.
7. **A half-written file is put in force.** A writer paused before its `0.0.0.0/0 refuse` line, and
   a stranger was sent the time meanwhile.
8. **A restart ends every drop,** and gives everyone a fresh allowance.

## 2027-01-07, second review, at 1e0c091
No new bug. The code hasn't changed since the review above, so its two bugs are still open, and the
second is wider than it says.

I ran the built program over loopback, where that review didn't look:
- **Pauses and signals:** a server or a `query` that's stopped and resumed, SIGHUP, SIGINT, a second
  server on the same port, a server that starts during a `query`, and output to a full disk.
- **Forged senders,** all within 127.0.0.0/8: port 0, the server's own address and port, a broadcast
  address, and 1.2 million addresses. None stopped the server.
- **Floods** of empty, short, oversized and good datagrams. None held up a reload or a shutdown, and
  oversized ones didn't hold up `query`'s timeout.
- **The rules:** 14,000 random polls in real time, while the limits changed. Each got what a model
  of NOTES.md said it should.
- **The limits file:** about 4,000 random IPv4 and IPv6 files and 4,000 damaged addresses, compared
  with Python's `ipaddress`. They differed only in that zones and a prefix such as `/010` are
  refused. Also UTF-16, NULs, terminal escapes, odd file names and million-digit values.
- **Memory:** 60 good and bad reloads leaked no memory or descriptors. README.md's figures hold for
  a table full of dropped clients (21 MB), and for clients that use 4,096 polls (37 KB each).
- **Options:** odd lengths of time, the forms of `--listen` and `--server`, and repeats.

I didn't try listening on every interface, setting a real clock or a machine that sleeps.

### More on bug 2 above
It doesn't need `--interval 0s`, or reordered replies.
- Input: `query --requests 2`, with the default interval. A scripted server lets request 1 time out.
  Stop `query` with SIGSTOP in the pause that follows. Send it the time for request 1 and then a
  kiss of 60 s for it, as a real server might if that request was duplicated. Resume it 0.5 s later.
- Right: no second request, since the kiss has reached it and is over `--max-wait`. If only the kiss
  is sent, there's none.
- Seen: request 2 is sent, in 5 runs of 5. README.md names only `--interval 0s` for this.

### More known gaps, for the owner to decide
README.md or NOTES.md allows each of these, or says nothing of it. I saw them all.
1. **A server that stalls drops a client that never asked too often.** With the default limits, I
   ran `query --requests 20 --interval 9s`, and stopped the server for 134 s. On resuming, it took
   the 13 waiting requests as a burst, logged that the client `keeps ignoring kisses`, and dropped
   it for 5 minutes. All 13 had arrived before the first kiss was sent, and `query` sent nothing
   after it. Under `--polls 1 --window 1s`, a stall of 12 s did the same. NOTES.md says that an
   obedient client can be dropped, but names only lost kisses and duplicated polls.
2. **A repeated option silently replaces the earlier one.** With `--limits a --limits b`, an address
   that `a` refuses is sent the time, and nothing warns of it. Likewise, `--listen` given for IPv4
   and again for IPv6 serves only the second. A setting that's repeated in the file is an error.
3. **Correcting a mistyped `window` doesn't help a client that has used it up.** Under
   `polls=1 window=64h`, put right to `64s`, the client was still told to wait 64 hours. It takes a
   higher `polls` or a restart. If a kissed client sits its wait out, its next answer counts for
   the old window too, so it waits that long twice (seen with 3 s put right to 100 ms).
4. **SIGHUP ends the server, with nothing logged.** An operator may send it to reload the limits,
   as with many daemons. The restart then gives everyone a fresh allowance.
5. **A flood of under a second keeps new clients out for a whole window.** After one request from
   each of 70,000 forged addresses, a `query` got no reply at 55 s, and got the time at 67 s. The
   forged addresses used up the log's 20 lines, so it never named the real client.
6. **`query` gives up over a wait that it would have sat out anyway.** With `--interval 15s`, a kiss
   of 12 s for request 1 made it exit with 1 at once, since that's over the default `--max-wait`.
