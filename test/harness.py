"""What the scripts share: README.md's packets, and the built program's `serve` and `query`."""
import contextlib
import os
import pathlib
import queue
import socket
import struct
import subprocess
import tempfile
import threading

PROGRAM = os.environ["PROGRAM"]
PORT = int(os.environ["PORT"])
PACKET = struct.Struct(">3scQQQ")
MAGIC = b"TS\x01"


def packet(kind, origin, first=0, second=0):
    return PACKET.pack(MAGIC, kind, origin, first, second)


def request(origin=7):
    return packet(b"Q", origin)


def ask(sock, origin=2**63 - 1, timeout=10):
    """Returns the reply's kind and its last two fields, or None if there's no reply."""
    sock.settimeout(timeout)
    sock.send(request(origin))
    try:
        magic, kind, echo, first, second = PACKET.unpack(sock.recv(100))
    except socket.timeout:
        return None
    assert (magic, echo) == (MAGIC, origin)
    return kind, first, second


def take_waiting(sock):
    """Returns a datagram that has already arrived, or None."""
    sock.setblocking(False)
    with contextlib.suppress(BlockingIOError, ConnectionRefusedError):
        return sock.recv(100)


def udp_socket(host):
    sock = socket.socket(socket.AF_INET6 if ":" in host else socket.AF_INET, socket.SOCK_DGRAM)
    sock.bind((host, 0))
    return sock


def has_ipv6():
    with contextlib.suppress(OSError), udp_socket("::1"):
        return True
    return False


def nth_address(number):
    """Returns one of many loopback addresses, so that each client can have its own."""
    return socket.inet_ntoa(struct.pack(">I", 0x7F010000 + number))


@contextlib.contextmanager
def start(*arguments):
    command, pipe = [PROGRAM, *arguments], subprocess.PIPE
    process = subprocess.Popen(command, stdout=pipe, stderr=pipe, text=True)
    try:
        yield process
    finally:
        process.kill()


def report_of(process):
    """Waits for `query` to succeed. Returns its report's figures by name, and standard error."""
    stdout, stderr = process.communicate()
    assert process.returncode == 0, stderr
    return {name: int(value) for name, value in map(str.split, stdout.splitlines())}, stderr


class Server:
    """A running `serve`. `file` is its limits file, and `log` is a queue of the lines it logs."""

    def __init__(self, process, address, file):
        self.process, self.address, self.file, self.log = process, address, file, queue.Queue()
        self.port = int(address.rsplit(":", 1)[1])
        threading.Thread(target=self._read_log, daemon=True).start()

    def _read_log(self):
        for line in self.process.stderr:
            self.log.put(line)

    def client(self, address="127.1.0.0"):
        sock = udp_socket(address)
        sock.connect(("::1" if ":" in address else "127.0.0.1", self.port))
        return sock

    def allowance(self, address):
        """Returns how many times the address is sent the time, before a kiss."""
        with self.client(address) as sock:
            for count in range(5000):
                if ask(sock)[0] == b"K":
                    return count

    def query(self, *options):
        with start("query", "--server", self.address, *options) as process:
            return report_of(process)

    def replace_limits(self, make):
        """Has `make` create a new file, and renames that over the limits."""
        new = self.file.with_name("new")
        make(new)
        new.rename(self.file)


@contextlib.contextmanager
def server(*options, limits=None, host="127.0.0.1", port=PORT):
    """Yields a Server, which has to shut down cleanly afterward."""
    with tempfile.TemporaryDirectory() as folder:
        file = pathlib.Path(folder, "limits")
        if limits is not None:
            file.write_text(limits)
            options = ["--limits", file, *options]
        with start("serve", "--listen", f"{host}:{port}", *options) as process:
            ready = process.stdout.readline()
            address = f"{host}:{port or int(ready.rsplit(':', 1)[1])}"
            assert ready == f"listening on {address}\n", ready
            yield Server(process, address, file)
            process.terminate()
            assert process.wait(10) == 0


@contextlib.contextmanager
def scripted_query(*options):
    """Yields a `query`, a socket that plays its server, and the timestamp of request 1."""
    with udp_socket("127.0.0.1") as sock:
        sock.settimeout(10)
        with start("query", "--server", "%s:%d" % sock.getsockname(), *options) as process:
            datagram, peer = sock.recvfrom(100)
            sock.connect(peer)
            yield process, sock, PACKET.unpack(datagram)[2]
