#!/usr/bin/env python3
"""Checks the built program's clocks, largest sizes and signals, over real sockets."""
import contextlib
import signal
import threading
import time

from harness import (
    PACKET, ask, has_ipv6, nth_address, packet, report_of, request, scripted_query, server,
)


def test_times_are_this_machines():
    with server() as s, s.client() as sock:
        for junk in [b"", request(1)[:-1], request(1) + bytes(65_507 - PACKET.size)]:
            sock.send(junk)
        before = time.time_ns()
        kind, received, transmitted = ask(sock)
        assert kind == b"T" and before <= received <= transmitted <= time.time_ns()

        # Both ends read the same clock, so the true offset is 0.
        report, _ = s.query()
        assert abs(report["offset_ns"]) <= report["max_error_ns"] <= report["delay_ns"]


def test_a_server_whose_clock_is_put_right():
    with scripted_query("--interval", "20ms", "--timeout", "10s") as (process, sock, origin):
        now = time.time_ns() + 3600 * 10**9
        sock.send(packet(b"T", origin, now, now))
        for _ in range(3):
            origin = PACKET.unpack(sock.recv(100))[2]
            now = time.time_ns()
            sock.send(packet(b"T", origin, now, now))
        report, log = report_of(process)
    assert abs(report["offset_ns"]) <= report["max_error_ns"] and report["samples"] == 3
    assert log == "request 2: a clock has been set, so the earlier samples are left out\n"


def test_a_query_over_ipv6():
    if not has_ipv6():
        return print("skipped the query over IPv6, since there's no ::1 here")
    with server("--polls", "2", host="[::1]", port=0) as s:
        report, log = s.query()
    assert report["samples"] == 2 and len(log.splitlines()) == 1, log
    assert log.startswith("request 3: the server asks for a wait of"), log


def test_a_long_run_keeps_every_sample():
    with server("--polls", "4096", "--window", "1ms") as s:
        report, log = s.query("--requests", "100000", "--interval", "0s", "--timeout", "10s")
    assert (report["samples"], log) == (100_000, "")


def test_a_kiss_is_long_enough():
    with server("--polls", "1", "--window", "100ms") as s, s.client() as sock:
        for _ in range(10):
            kind = b"T"
            while kind == b"T":
                kind, wait, _ = ask(sock)
            assert kind == b"K" and 0 < wait <= 100_000_000
            end = time.monotonic_ns() + wait
            while time.monotonic_ns() < end:  # A sleep would overshoot, and hide a short kiss.
                pass
            assert ask(sock)[0] == b"T"


def test_the_largest_window():
    with server("--polls", "4096", "--window", "8784h") as s, s.client() as sock:
        assert [ask(sock, n)[0] for n in range(4101)] == [b"T"] * 4096 + [b"K"] * 5
        assert ask(sock, timeout=0.3) is None


def test_a_full_table():
    with server("--polls", "1", "--window", "1h") as s:
        for number in range(65_536):
            with s.client(nth_address(number)) as sock:
                assert ask(sock, number)[0] == b"T"
        with s.client(nth_address(65_536)) as newcomer, s.client(nth_address(0)) as oldest:
            assert ask(newcomer, timeout=0.3) is None
            assert ask(oldest)[0] == b"K"


def test_a_flood_does_not_hold_up_a_shutdown():
    def flood(s):
        with s.client() as sock, contextlib.suppress(ConnectionRefusedError):
            end = time.monotonic() + 20
            while s.process.poll() is None and time.monotonic() < end:
                for _ in range(1000):
                    sock.send(request(1))

    with server() as s:
        threading.Thread(target=flood, args=[s]).start()
        time.sleep(0.5)


def test_sighup_is_ignored_from_the_ready_line_until_the_end():
    for stop in [signal.SIGTERM, signal.SIGINT]:
        with server("--polls", "1", "--drop-after", "1") as s, s.client() as sock:
            for kind in [b"T", b"K", b"K"]:
                s.process.send_signal(signal.SIGHUP)
                time.sleep(0.1)
                assert s.process.poll() is None and ask(sock)[0] == kind
            assert ask(sock, timeout=0.3) is None
            s.process.send_signal(stop)
            end = time.monotonic() + 10
            while s.process.poll() is None and time.monotonic() < end:
                s.process.send_signal(signal.SIGHUP)
            assert s.process.poll() == 0


test_times_are_this_machines()
test_a_server_whose_clock_is_put_right()
test_a_query_over_ipv6()
test_a_long_run_keeps_every_sample()
test_a_kiss_is_long_enough()
test_the_largest_window()
test_a_full_table()
test_a_flood_does_not_hold_up_a_shutdown()
test_sighup_is_ignored_from_the_ready_line_until_the_end()
