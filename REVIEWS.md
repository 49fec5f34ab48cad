# Reviews

## 2027-01-07, at 357bb95
Two small bugs. I found no wrong offset or delay, no answer over an allowance and no panic.

I ran the built program over loopback:
- **Packets:** wrong sizes, replies sent as requests, and timestamps at both ends of the range.
- **The server:** eight sockets at once on one address, releases, a restart, a closed log, and a
  full table (21 MB) with 20 reloads of a 1 MB file, each taken within 2 s.
- **The limits file:** about 70 odd, bad or 1 MiB files. While in use, it was half-written,
  deleted, reached through a link that was moved, and in a folder that was replaced.
- **`query`:** extreme options, and servers whose replies were late, repeated, reordered,
  contradictory or a flood of junk.

I didn't try a forged sender, a second interface, setting a real clock or a machine that sleeps.

### Bugs
1. **A limits file that starts with a byte order mark is taken, and a bare mark removes every limit.**
   - Input: serve with the limits `127.0.0.2 refuse`. Then run
     `printf '\xef\xbb\xbf' > new && mv new limits`, which is an empty file saved with a mark.
   - Right: an error is logged, and 127.0.0.2 stays refused. NOTES.md says that "a byte order mark
     is an error", and its rule 13 that a bad file changes no limit.
   - Seen: `limits reloaded`, and 127.0.0.2 is sent the time. `explain` passes that file too, with
     `no line` and exit code 0. A mark before a good first line is also taken, by `explain`, at the
     start and at a reload. That's harmless, so the owner may prefer to allow it.
2. **With `--interval 0s`, `query` sends a request although a kiss has already reached it.**
   - Input: `query --interval 0s --timeout 200ms`. A scripted server lets request 1 time out. When
     request 2 comes, it sends the time for that, and then a kiss of 60 s for request 1. To be sure
     that both have arrived, hold `query` with SIGSTOP while they're sent.
   - Right: no third request, since the wait is over `--max-wait`. NOTES.md says that `query`
     "obeys a kiss even if it comes after its request has timed out". With `--interval 1ms` it does.
   - Seen: request 3 is sent, in 5 runs of 5, and only then is the kiss reported. With a kiss of
     2 s, request 3 is sent at once, and request 4 waits. It needs reordered replies, and costs one
     request.

### Known gaps, for the owner to decide
README.md or NOTES.md allows each of these, but each could hurt a user. I saw them all.
1. **`query` can report an offset from before a clock was set, and exit with 0.** A server that was
   an hour fast was put right during request 4. `query` said that the timestamps contradicted each
   other, and still printed an offset of an hour, with a maximum error of 0.1 ms. It also printed
   the hour when the three replies after the correction came just too late.
2. **Clients that obey every kiss can get their address dropped.** Under `--polls 2 --window 500ms`,
   two runs of `query --requests 12` at once were dropped for 5 minutes by their eighth requests.
   With the defaults, so is the seventh `query` within 64 s. Machines behind a NAT would meet this.
3. **Tightening a dropped client's line can release it.** One was dropped under
   `polls=2 window=60s drop-after=1`, and given `polls=1 window=1h`. That leaves `drop-after` to
   the option's 4, which is a raise. Its 300 s drop became a 58 s wait, and the log said that its
   limit was raised.
4. **A release may not bring the time** (NOTES.md's open question). Raising only `drop-after` gave a
   kiss of 58 s, where the ticket says that the poll is sent the time.
5. **A mostly quiet table can turn a newcomer away.** With 900 of 1,000 clients quiet, and the 100
   oldest under `window=1h`, all four requests of a `query` went unanswered.
6. **A comment runs past a lone CR.** `# office\r127.0.0.3 refuse\r` is a good file with no lines,
   so it replaces the limits with none, and nothing warns of it.
7. **A half-written file is put in force.** A writer paused before its `0.0.0.0/0 refuse` line, and
   a stranger was sent the time meanwhile.
8. **A restart ends every drop,** and gives everyone a fresh allowance.
