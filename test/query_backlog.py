#!/usr/bin/env python3
"""Checks what the built `query` does with a backlog or a flood in a real socket."""
import contextlib
import os
import signal
import time

from harness import PACKET, packet, scripted_query, take_waiting


def test_a_kiss_behind_other_datagrams():
    """An oversized datagram is a case of its own, since the runtime may drop those in batches."""
    for size, copies in [(28, 1), (28, 100), (29, 200), (0, 200), (65_507, 2)]:
        options = ["--requests", "2", "--timeout", "100ms", "--interval", "1s"]
        with scripted_query(*options) as (process, sock, origin):
            assert process.stderr.readline() == "request 1: the server didn't reply\n"
            time.sleep(0.05)
            process.send_signal(signal.SIGSTOP)
            os.waitpid(process.pid, os.WUNTRACED)
            reply = packet(b"T", origin, origin, origin)
            sock.send(reply)
            for _ in range(copies - 1):
                sock.send(reply.ljust(size)[:size])
            sock.send(packet(b"K", origin, 60 * 10**9))
            time.sleep(2)
            process.send_signal(signal.SIGCONT)
            assert process.wait(10) == 1 and take_waiting(sock) is None, (size, copies)
            assert "asks for a wait of 60s" in process.stderr.read()


def test_a_flood_does_not_hold_a_request_back():
    for size in [28, 65_507]:
        options = ["--requests", "2", "--timeout", "200ms", "--interval", "0s"]
        with scripted_query(*options) as (process, sock, _):
            sock.setblocking(False)
            start, gap, junk = time.monotonic(), None, bytes(size)
            while process.poll() is None and time.monotonic() < start + 5:
                with contextlib.suppress(BlockingIOError, ConnectionRefusedError):
                    for _ in range(1000):
                        sock.send(junk)
                if len(take_waiting(sock) or b"") == PACKET.size:
                    gap = time.monotonic() - start
            assert process.poll() == 1 and gap is not None and gap < 1.5, (size, gap)


test_a_kiss_behind_other_datagrams()
test_a_flood_does_not_hold_a_request_back()
