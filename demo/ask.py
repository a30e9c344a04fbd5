#!/usr/bin/env python3
"""ask.py HOST:PORT FROM TO LIMIT TIMEOUT_MS [QUESTION]

Sends one query to the relay, and prints the reply.
"""
import socket
import sys

host, port = sys.argv[1].rsplit(":", 1)
relay = socket.create_connection((host, int(port)))
relay.sendall(f"query {' '.join(sys.argv[2:])}\n".encode())
relay.shutdown(socket.SHUT_WR)
for line in relay.makefile(encoding="utf-8"):
    print(line, end="")
