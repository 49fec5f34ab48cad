#!/usr/bin/env python3
"""Checks `--limits` on the built program, with a real file and real sockets."""
import os
import threading
import time

from harness import ask, has_ipv6, nth_address, request, server


def logged_after(s, make):
    """Replaces the limits with the file that `make` creates. Returns what's logged within 2 s."""
    s.replace_limits(make)
    return s.log.get(timeout=2)


def test_refusals_on_an_ipv6_socket():
    """An IPv4 client reaches such a socket by a mapped address, but goes by the IPv4 lines."""
    if not has_ipv6():
        return print("skipped the test of an IPv6 socket, since there's no ::1 here")
    limits = "::/0 refuse\n127.0.0.2 refuse\n"
    for host, refused, number in [("[::1]", "::1", 1), ("[::ffff:127.0.0.1]", "127.0.0.2", 2)]:
        with server("--max-clients", "1", limits=limits, host=host, port=0) as s:
            with s.client(refused) as sock:
                for _ in range(50):
                    sock.send(request())
                assert ask(sock, timeout=0.3) is None, "a refused address got a reply"
            if refused == "127.0.0.2":  # Loopback has no second IPv6 address.
                assert s.allowance("127.0.0.3") == 8
            assert {s.log.get(timeout=10) for _ in range(20)} == {
                f'"{refused}" is refused by line {number} of the limits\n',
            }
            assert logged_after(s, lambda new: new.write_text("#")) == "limits reloaded\n"


def test_bad_files_change_nothing():
    with server(limits="0.0.0.0/0 polls=1") as s:
        for number, (make, problem) in enumerate([
            (lambda new: new.write_text("0.0.0.0/0 polls=5\nbad"), "line 2"),
            (lambda new: new.write_text(""), "empty"),
            (lambda new: new.write_text("0.0.0.0/0 polls=5".ljust(2**20 + 1)), "over 1 MiB"),
            (lambda new: new.write_text("0.0.0.0/0 polls=6".ljust(2**20 + 1)), "over 1 MiB"),
            (os.mkfifo, "pipe"),
            (lambda new: new.symlink_to("nowhere"), "no such file"),
        ]):
            line = logged_after(s, make)
            assert str(s.file) in line and problem in line, line
            assert s.allowance(f"127.1.0.{number}") == 1
        time.sleep(1.5)
        line = logged_after(s, lambda new: new.write_text("0.0.0.0/0 polls=5"))
        assert line == "limits reloaded\n", line
        assert s.allowance("127.2.0.1") == 5


def test_a_rewrite_that_keeps_the_size_and_date():
    with server(limits="0.0.0.0/0 polls=1") as s:
        before = s.file.stat()
        with s.file.open("r+") as file:
            file.write("0.0.0.0/0 polls=2")
        os.utime(s.file, ns=(before.st_atime_ns, before.st_mtime_ns))
        assert s.log.get(timeout=2) == "limits reloaded\n"
        assert s.allowance("127.1.0.1") == 2


def test_a_link_that_is_pointed_at_another_file():
    with server(limits="0.0.0.0/0 polls=1") as s:
        s.file.with_name("other").write_text("0.0.0.0/0 polls=2")
        assert logged_after(s, lambda new: new.symlink_to("other")) == "limits reloaded\n"
        assert s.allowance("127.1.0.1") == 2


def test_a_full_table_of_dropped_clients_is_released():
    addresses = [nth_address(n) for n in range(65_536)]
    with server(limits="0.0.0.0/0 polls=1 window=1h drop-after=1 drop-for=2h") as s:
        for address in addresses:
            assert s.allowance(address) == 1
            assert s.allowance(address) == 0  # This ignores the kiss.
        s.replace_limits(lambda new: new.write_text("0.0.0.0/0 polls=3 window=1h"))
        while (line := s.log.get(timeout=2)) != "limits reloaded\n":
            assert "is dropped" in line, line
        for address in addresses:
            assert s.allowance(address) == 2
        for address in addresses[:20]:
            assert s.log.get(timeout=10).startswith(f'"{address}" is no longer dropped')


def test_the_largest_file_is_taken_in_time_during_a_flood():
    def flood(s, done):
        with s.client("127.0.0.2") as sock:
            end, datagram = time.monotonic() + 20, request()
            while not done.is_set() and time.monotonic() < end:
                sock.send(datagram)

    lines = "".join("%x::%x polls=1\n" % divmod(n, 256) for n in range(70_000))
    largest = (lines + "127.1.0.0/16 polls=3").ljust(2**20)
    assert len(largest) == 2**20
    with server(limits="#") as s:
        done = threading.Event()
        flooder = threading.Thread(target=flood, args=[s, done])
        flooder.start()
        try:
            assert "is dropped" in s.log.get(timeout=10)
            assert logged_after(s, lambda new: new.write_text(largest)) == "limits reloaded\n"
        finally:
            done.set()
            flooder.join()
        time.sleep(0.2)  # The flood may have filled the socket's buffer.
        assert s.allowance("127.1.0.1") == 3


test_refusals_on_an_ipv6_socket()
test_bad_files_change_nothing()
test_a_rewrite_that_keeps_the_size_and_date()
test_a_link_that_is_pointed_at_another_file()
test_a_full_table_of_dropped_clients_is_released()
test_the_largest_file_is_taken_in_time_during_a_flood()
