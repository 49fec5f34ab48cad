#!/usr/bin/env python3
"""Checks `--limits` on the built program, with a real file and real sockets."""
import contextlib
import os
import pathlib
import queue
import socket
import struct
import subprocess
import tempfile
import threading
import time

PROGRAM = os.environ["PROGRAM"]
REQUEST = struct.pack(">3scQQQ", b"TS\x01", b"Q", 7, 0, 0)


class Server:
    def __init__(self, file, port, stream):
        self.file, self.port, self.log = file, port, queue.Queue()
        threading.Thread(target=lambda: [self.log.put(line) for line in stream], daemon=True).start()

    def client(self, address):
        is_v6 = ":" in address
        sock = socket.socket(socket.AF_INET6 if is_v6 else socket.AF_INET, socket.SOCK_DGRAM)
        sock.bind((address, 0))
        sock.connect(("::1" if is_v6 else "127.0.0.1", self.port))
        return sock

    def allowance(self, address):
        """Returns how many times the address is sent the time, before a kiss."""
        with self.client(address) as sock:
            sock.settimeout(10)
            for count in range(5000):
                sock.send(REQUEST)
                if sock.recv(100)[3:4] == b"K":
                    return count

    def replace(self, make):
        """Renames a new file over the limits, and returns the line that's logged within 2 s."""
        new = self.file.with_name("new")
        make(new)
        new.rename(self.file)
        return self.log.get(timeout=2)


@contextlib.contextmanager
def server(contents, *options, listen="127.0.0.1:0"):
    with tempfile.TemporaryDirectory() as folder:
        file = pathlib.Path(folder, "limits")
        file.write_text(contents)
        command = [PROGRAM, "serve", "--listen", listen, "--limits", file, *options]
        process = subprocess.Popen(command, stdout=subprocess.PIPE, stderr=subprocess.PIPE, text=True)
        try:
            yield Server(file, int(process.stdout.readline().rsplit(":", 1)[1]), process.stderr)
            process.terminate()
            assert process.wait(10) == 0
        finally:
            process.kill()


def has_ipv6():
    with contextlib.suppress(OSError), socket.socket(socket.AF_INET6, socket.SOCK_DGRAM) as sock:
        sock.bind(("::1", 0))
        return True
    return False


def test_refusals_on_a_socket_for_both_families():
    if not has_ipv6():
        return print("skipped the test of an IPv6 socket, since there's no ::1 here")
    with server("::/0 refuse\n127.0.0.2 refuse\n", "--max-clients", "1", listen="[::]:0") as s:
        with s.client("::1") as v6, s.client("127.0.0.2") as v4:
            for sock in [v6, v4] * 50:
                sock.send(REQUEST)
            assert s.allowance("127.0.0.3") == 8
            for sock in [v6, v4]:
                with contextlib.suppress(BlockingIOError):
                    assert not sock.recv(100, socket.MSG_DONTWAIT), "a refused address got a reply"
        assert {s.log.get(timeout=10) for _ in range(20)} == {
            '"::1" is refused by line 1 of the limits\n',
            '"127.0.0.2" is refused by line 2 of the limits\n',
        }
        assert s.replace(lambda new: new.write_text("#")) == "limits reloaded\n"


def test_bad_files_change_nothing():
    with server("0.0.0.0/0 polls=1") as s:
        for number, (make, problem) in enumerate([
            (lambda new: new.write_text("0.0.0.0/0 polls=5\nbad"), "line 2"),
            (lambda new: new.write_text(""), "empty"),
            (lambda new: new.write_text("0.0.0.0/0 polls=5".ljust(2**20 + 1)), "over 1 MiB"),
            (lambda new: new.write_text("0.0.0.0/0 polls=6".ljust(2**20 + 1)), "over 1 MiB"),
            (os.mkfifo, "pipe"),
            (lambda new: new.symlink_to("nowhere"), "no such file"),
        ]):
            line = s.replace(make)
            assert str(s.file) in line and problem in line, line
            assert s.allowance(f"127.1.0.{number}") == 1
        time.sleep(1.5)
        assert s.replace(lambda new: new.write_text("0.0.0.0/0 polls=5")) == "limits reloaded\n"
        assert s.allowance("127.2.0.1") == 5


def test_a_rewrite_that_keeps_the_size_and_date():
    with server("0.0.0.0/0 polls=1") as s:
        before = s.file.stat()
        with s.file.open("r+") as file:
            file.write("0.0.0.0/0 polls=2")
        os.utime(s.file, ns=(before.st_atime_ns, before.st_mtime_ns))
        assert s.log.get(timeout=2) == "limits reloaded\n"
        assert s.allowance("127.1.0.1") == 2


def test_a_link_that_is_pointed_at_another_file():
    with server("0.0.0.0/0 polls=1") as s:
        s.file.with_name("other").write_text("0.0.0.0/0 polls=2")
        assert s.replace(lambda new: new.symlink_to("other")) == "limits reloaded\n"
        assert s.allowance("127.1.0.1") == 2


def test_a_full_table_of_dropped_clients_is_released():
    addresses = ["127.1.%d.%d" % divmod(n, 256) for n in range(65_536)]
    with server("0.0.0.0/0 polls=1 window=1h drop-after=1 drop-for=2h") as s:
        for address in addresses:
            assert s.allowance(address) == 1
            assert s.allowance(address) == 0  # This ignores the kiss.
        new = s.file.with_name("new")
        new.write_text("0.0.0.0/0 polls=3 window=1h")
        new.rename(s.file)
        while (line := s.log.get(timeout=2)) != "limits reloaded\n":
            assert "is dropped" in line, line
        for address in addresses:
            assert s.allowance(address) == 2
        for address in addresses[:20]:
            assert s.log.get(timeout=10).startswith(f'"{address}" is no longer dropped')


def test_the_largest_file_is_taken_in_time_during_a_flood():
    def flood(s, done):
        with s.client("127.0.0.2") as sock:
            end = time.monotonic() + 20
            while not done.is_set() and time.monotonic() < end:
                sock.send(REQUEST)

    lines = "".join("%x::%x polls=1\n" % divmod(n, 256) for n in range(70_000))
    largest = (lines + "127.1.0.0/16 polls=3").ljust(2**20)
    assert len(largest) == 2**20
    with server("#") as s:
        done = threading.Event()
        flooder = threading.Thread(target=flood, args=[s, done])
        flooder.start()
        try:
            assert "is dropped" in s.log.get(timeout=10)
            assert s.replace(lambda new: new.write_text(largest)) == "limits reloaded\n"
        finally:
            done.set()
            flooder.join()
        time.sleep(0.2)  # The flood may have filled the socket's buffer.
        assert s.allowance("127.1.0.1") == 3


test_refusals_on_a_socket_for_both_families()
test_bad_files_change_nothing()
test_a_rewrite_that_keeps_the_size_and_date()
test_a_link_that_is_pointed_at_another_file()
test_a_full_table_of_dropped_clients_is_released()
test_the_largest_file_is_taken_in_time_during_a_flood()
