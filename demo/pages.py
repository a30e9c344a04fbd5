#!/usr/bin/env python3
"""pages.py HOST:PORT FROM TO LIMIT TIMEOUT_MS [QUESTION]

Walks through all the pages of an answer, and prints them. It waits a second after a page that was
partial and had no rows, and keeps trying until the missing keys have a worker.
"""
import socket
import sys
import time


def read_page(replies):
    """Prints a page, and returns its cursor, if it has one, and its last line."""
    cursor = None
    for line in replies:
        print(line, end="", flush=True)
        match line.split():
            case ["next", word]:
                cursor = word
            case ["complete" | "partial", _]:
                return cursor, line.strip()
            case ["error", *_]:
                sys.exit(1)
    sys.exit("the reply was cut off")


def main():
    host, port = sys.argv[1].rsplit(":", 1)
    fields, question = sys.argv[2:6], sys.argv[6:]
    relay = socket.create_connection((host, int(port)))
    replies = relay.makefile(encoding="utf-8")
    cursor = "-"
    while cursor:
        relay.sendall(f"page {' '.join([*fields, cursor, *question])}\n".encode())
        cursor, ending = read_page(replies)
        if not cursor and ending.startswith("partial"):
            sys.exit("stuck: try again later, or page through narrower ranges")
        if ending == "partial 0":
            time.sleep(1)


main()
