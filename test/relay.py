"""Stands between a copy of the server and its database, so that a script can break the link."""
import contextlib
import socket
import struct
import threading
import urllib.parse

from service import DATABASE_URL

CANCEL_REQUEST = struct.pack("!I", 80877102)


def in_background(work, *arguments):
    threading.Thread(target=work, args=arguments, daemon=True).start()


class Relay:
    """A copy that's given `url` as its DATABASE_URL goes through this.

    If it sends the bytes in `trap`, the rest of that message is held back until `is_released` is set.
    """

    def __init__(self, trap=None):
        self.database = urllib.parse.urlsplit(DATABASE_URL)
        self.listener = socket.create_server(("127.0.0.1", 0))
        self.url = DATABASE_URL.replace(f":{self.database.port}/", f":{self.listener.getsockname()[1]}/")
        self.hears = threading.Event()
        self.hears.set()
        self.trap = trap
        self.is_trapped, self.is_released = threading.Event(), threading.Event()
        in_background(self.accept)

    @contextlib.contextmanager
    def deaf(self):
        """In the block, the database isn't told of a cancel or a closed connection, so it stops no statement."""
        self.hears.clear()
        try:
            yield
        finally:
            self.hears.set()

    def accept(self):
        while True:
            server, _ = self.listener.accept()
            database = socket.create_connection((self.database.hostname, self.database.port))
            for end in [server, database]:
                end.setsockopt(socket.IPPROTO_TCP, socket.TCP_NODELAY, 1)
            in_background(self.pass_requests, server, database)
            in_background(self.pass_replies, database, server)

    def pass_requests(self, server, database):
        with contextlib.suppress(OSError):
            while sent := server.recv(65536):
                if sent[4:8] == CANCEL_REQUEST and not self.hears.is_set():
                    server.shutdown(socket.SHUT_RDWR)
                    break
                if self.trap and self.trap in sent:
                    before, _, sent = sent.partition(self.trap)
                    database.sendall(before + self.trap)
                    self.is_trapped.set()
                    self.is_released.wait()
                database.sendall(sent)
        self.hears.wait()
        with contextlib.suppress(OSError):
            database.shutdown(socket.SHUT_RDWR)

    def pass_replies(self, database, server):
        with contextlib.suppress(OSError):
            while sent := database.recv(65536):
                server.sendall(sent)
        with contextlib.suppress(OSError):
            server.shutdown(socket.SHUT_RDWR)
