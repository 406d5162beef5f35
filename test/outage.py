#!/usr/bin/env python3
"""Takes the database away from the built program, on real sockets, and times its health check."""
import os
import socket
import threading
import time
import urllib.parse
from concurrent.futures import ThreadPoolExecutor
from contextlib import suppress

from service import PORTS, call, running, sign_in

DATABASE = urllib.parse.urlsplit(os.environ["DATABASE_URL"])


class Relay:
    """Stands between the service and the database."""

    def __init__(self, port):
        self.port, self.listener, self.sockets, self.dead, self.is_silent = port, None, [], set(), False

    def open(self):
        self.is_silent = False
        if not self.listener:
            self.listener = socket.create_server(("127.0.0.1", self.port))
            threading.Thread(target=self.accept, args=[self.listener], daemon=True).start()

    def refuse(self):
        for each in [self.listener, *self.sockets]:
            with suppress(OSError):
                each.shutdown(socket.SHUT_RDWR)
            each.close()
        self.listener, self.sockets = None, []

    def go_silent(self):
        """Connections that are open now, or made meanwhile, stay silent for good, as after a failover."""
        self.is_silent = True
        self.dead.update(self.sockets)

    def accept(self, listener):
        with suppress(OSError):
            while True:
                service, _ = listener.accept()
                self.sockets.append(service)
                if not self.is_silent:
                    database = socket.create_connection((DATABASE.hostname, DATABASE.port))
                    self.sockets.append(database)
                    for ends in [(service, database), (database, service)]:
                        threading.Thread(target=self.forward, args=ends, daemon=True).start()

    def forward(self, source, sink):
        with suppress(OSError):
            while (data := source.recv(65536)) and source not in self.dead:
                sink.sendall(data)
            if source not in self.dead:
                sink.shutdown(socket.SHUT_WR)


def health(delay=0):
    time.sleep(delay)
    began = time.monotonic()
    status, _ = call(PORTS[0], None, "GET", "/healthz")
    assert time.monotonic() - began < 5, "the health check took too long"
    return status


relay = Relay(PORTS[1])
relay.open()
url = DATABASE._replace(netloc=f"{DATABASE.username}:{DATABASE.password}@127.0.0.1:{relay.port}").geturl()
with running(PORTS[:1], DATABASE_URL=url), ThreadPoolExecutor(16) as pool:
    laptop = sign_in(PORTS[0], "/join")
    for take_away in [relay.refuse, relay.go_silent]:
        # This leaves the service with several idle connections.
        assert set(pool.map(lambda _: laptop("GET", "/designs")[0], range(200))) == {200}
        assert health() == 200

        take_away()
        statuses = list(pool.map(health, [0.5 + 0.3 * n for n in range(12)]))
        assert statuses == 12 * [503], statuses

        relay.open()
        statuses = [health(0.5) for _ in range(8)]
        assert statuses == 8 * [200], statuses
        assert laptop("GET", "/designs")[0] == 200
