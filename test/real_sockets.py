#!/usr/bin/env python3
"""Checks the built program over real sockets, with packets written from README.md's layout."""
import contextlib
import os
import signal
import socket
import struct
import subprocess
import threading
import time

PROGRAM = os.environ["PROGRAM"]
SERVER = ("127.0.0.1", int(os.environ["PORT"]))
ADDRESS = "%s:%d" % SERVER
PACKET = struct.Struct(">3scQQQ")


@contextlib.contextmanager
def server(*options):
    command = [PROGRAM, "serve", "--listen", ADDRESS, *options]
    process = subprocess.Popen(command, stdout=subprocess.PIPE, text=True)
    try:
        assert process.stdout.readline() == f"listening on {ADDRESS}\n"
        yield process
        process.terminate()
        assert process.wait(10) == 0
    finally:
        process.kill()


def client(number):
    """Returns a socket with a loopback address of its own."""
    sock = socket.socket(socket.AF_INET, socket.SOCK_DGRAM)
    sock.bind((socket.inet_ntoa(struct.pack(">I", 0x7F010000 + number)), 0))
    sock.connect(SERVER)
    return sock


def request(origin):
    return PACKET.pack(b"TS\x01", b"Q", origin, 0, 0)


def ask(sock, origin=2**63 - 1, timeout=10):
    """Returns the reply's kind and its last two fields, or None if there's no reply."""
    sock.settimeout(timeout)
    sock.send(request(origin))
    try:
        magic, kind, echo, first, second = PACKET.unpack(sock.recv(100))
    except socket.timeout:
        return None
    assert (magic, echo) == (b"TS\x01", origin)
    return kind, first, second


def query(*options):
    """Returns the report's figures by name, and standard error."""
    command = [PROGRAM, "query", "--server", ADDRESS, *options]
    result = subprocess.run(command, capture_output=True, text=True, check=True)
    lines = map(str.split, result.stdout.splitlines())
    return {name: int(value) for name, value in lines}, result.stderr


def test_times_are_this_machines():
    with server(), client(0) as sock:
        for junk in [b"", request(1)[:-1], request(1) + bytes(65_507 - PACKET.size)]:
            sock.send(junk)
        before = time.time_ns()
        kind, received, transmitted = ask(sock)
        assert kind == b"T" and before <= received <= transmitted <= time.time_ns()

        # Both ends read the same clock, so the true offset is 0.
        report, _ = query()
        assert abs(report["offset_ns"]) <= report["max_error_ns"] <= report["delay_ns"]


def test_a_server_whose_clock_is_put_right():
    def answer(sock):
        for error in [3600 * 10**9, 0, 0, 0]:
            datagram, peer = sock.recvfrom(100)
            now = time.time_ns() + error
            sock.sendto(PACKET.pack(b"TS\x01", b"T", PACKET.unpack(datagram)[2], now, now), peer)

    with socket.socket(socket.AF_INET, socket.SOCK_DGRAM) as sock:
        sock.bind(SERVER)
        threading.Thread(target=answer, args=[sock], daemon=True).start()
        report, log = query("--interval", "20ms", "--timeout", "10s")
    assert abs(report["offset_ns"]) <= report["max_error_ns"] and report["samples"] == 3
    assert log == "request 2: a clock has been set, so the earlier samples are left out\n"


def test_a_long_run_keeps_every_sample():
    with server("--polls", "4096", "--window", "1ms"):
        report, log = query("--requests", "100000", "--interval", "0s", "--timeout", "10s")
    assert (report["samples"], log) == (100_000, "")


def test_a_kiss_is_long_enough():
    with server("--polls", "1", "--window", "100ms"), client(0) as sock:
        for _ in range(10):
            kind = b"T"
            while kind == b"T":
                kind, wait, _ = ask(sock)
            assert kind == b"K" and 0 < wait <= 100_000_000
            end = time.monotonic_ns() + wait
            while time.monotonic_ns() < end:  # A sleep would overshoot, and hide a short kiss.
                pass
            assert ask(sock)[0] == b"T"


def test_the_largest_window():
    with server("--polls", "4096", "--window", "8784h"), client(0) as sock:
        assert [ask(sock, n)[0] for n in range(4101)] == [b"T"] * 4096 + [b"K"] * 5
        assert ask(sock, timeout=0.3) is None


def test_a_full_table():
    with server("--polls", "1", "--window", "1h"):
        for number in range(65_536):
            with client(number) as sock:
                assert ask(sock, number)[0] == b"T"
        with client(65_536) as newcomer, client(0) as oldest:
            assert ask(newcomer, timeout=0.3) is None
            assert ask(oldest)[0] == b"K"


def test_a_flood_does_not_hold_up_a_shutdown():
    def flood(process):
        with client(0) as sock, contextlib.suppress(ConnectionRefusedError):
            end = time.monotonic() + 20
            while process.poll() is None and time.monotonic() < end:
                for _ in range(1000):
                    sock.send(request(1))

    with server() as process:
        threading.Thread(target=flood, args=[process]).start()
        time.sleep(0.5)


def test_sighup_is_ignored_from_the_ready_line_until_the_end():
    for stop in [signal.SIGTERM, signal.SIGINT]:
        with server("--polls", "1", "--drop-after", "1") as process, client(0) as sock:
            for kind in [b"T", b"K", b"K"]:
                process.send_signal(signal.SIGHUP)
                time.sleep(0.1)
                assert process.poll() is None and ask(sock)[0] == kind
            assert ask(sock, timeout=0.3) is None
            process.send_signal(stop)
            end = time.monotonic() + 10
            while process.poll() is None and time.monotonic() < end:
                process.send_signal(signal.SIGHUP)
            assert process.poll() == 0


test_times_are_this_machines()
test_a_server_whose_clock_is_put_right()
test_a_long_run_keeps_every_sample()
test_a_kiss_is_long_enough()
test_the_largest_window()
test_a_full_table()
test_a_flood_does_not_hold_up_a_shutdown()
test_sighup_is_ignored_from_the_ready_line_until_the_end()
