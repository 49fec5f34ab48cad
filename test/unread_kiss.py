#!/usr/bin/env python3
"""Checks what the built `query` does with datagrams that are waiting in a real socket."""
import contextlib
import os
import signal
import socket
import struct
import subprocess
import time

PROGRAM = os.environ["PROGRAM"]
PACKET = struct.Struct(">3scQQQ")


@contextlib.contextmanager
def query(*options):
    """Yields the process, a socket that plays its server, and the timestamp of request 1."""
    with socket.socket(socket.AF_INET, socket.SOCK_DGRAM) as sock:
        sock.bind(("127.0.0.1", 0))
        sock.settimeout(10)
        command = [PROGRAM, "query", "--server", "%s:%d" % sock.getsockname(), *options]
        process = subprocess.Popen(command, stdout=subprocess.PIPE, stderr=subprocess.PIPE, text=True)
        try:
            datagram, peer = sock.recvfrom(100)
            sock.connect(peer)
            sock.setblocking(False)
            yield process, sock, PACKET.unpack(datagram)[2]
        finally:
            process.kill()


def has_request(sock):
    with contextlib.suppress(BlockingIOError, ConnectionRefusedError):
        return len(sock.recv(100)) == PACKET.size
    return False


def test_a_kiss_behind_other_datagrams():
    """An oversized datagram is a case of its own, since the runtime may drop those in batches."""
    for size, copies in [(28, 1), (28, 100), (29, 200), (0, 200), (65_507, 2)]:
        with query("--requests", "2", "--timeout", "100ms", "--interval", "1s") as started:
            process, sock, origin = started
            assert process.stderr.readline() == "request 1: the server didn't reply\n"
            time.sleep(0.05)
            process.send_signal(signal.SIGSTOP)
            os.waitpid(process.pid, os.WUNTRACED)
            reply = PACKET.pack(b"TS\x01", b"T", origin, origin, origin)
            sock.send(reply)
            for _ in range(copies - 1):
                sock.send(reply.ljust(size)[:size])
            sock.send(PACKET.pack(b"TS\x01", b"K", origin, 60 * 10**9, 0))
            time.sleep(2)
            process.send_signal(signal.SIGCONT)
            assert process.wait(10) == 1 and not has_request(sock), (size, copies)
            assert "asks for a wait of 60s" in process.stderr.read()


def test_a_flood_does_not_hold_a_request_back():
    for size in [28, 65_507]:
        with query("--requests", "2", "--timeout", "200ms", "--interval", "0s") as started:
            process, sock, _ = started
            start, gap, junk = time.monotonic(), None, bytes(size)
            while process.poll() is None and time.monotonic() < start + 5:
                with contextlib.suppress(BlockingIOError, ConnectionRefusedError):
                    for _ in range(1000):
                        sock.send(junk)
                if has_request(sock):
                    gap = time.monotonic() - start
            assert process.poll() == 1 and gap is not None and gap < 1.5, (size, gap)


test_a_kiss_behind_other_datagrams()
test_a_flood_does_not_hold_a_request_back()
