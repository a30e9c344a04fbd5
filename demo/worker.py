#!/usr/bin/env python3
"""worker.py HOST:PORT FROM TO

A worker to try the relay with. Each of its keys has a record, whose score is made up from the key.
It ignores the question.
"""
import socket
import sys


def score(key):
    return key * 37 % 101


def place(key, score):
    """Sorts by highest score, and then by lowest key."""
    return (-score, key)


def keys_to_send(low, high, after):
    """Returns the keys of a scan, with the next one last."""
    keys = range(low, high)
    if after != "-":
        start = place(*map(int, after.split(":")))
        keys = [key for key in keys if place(key, score(key)) > start]
    return sorted(keys, key=lambda key: place(key, score(key)), reverse=True)


def main():
    address, low, high = sys.argv[1:]
    host, port = address.rsplit(":", 1)
    relay = socket.create_connection((host, int(port)))
    relay.sendall(f"hold {low} {high}\n".encode())
    scans = {}

    def send_batch(scan_id, count):
        keys = scans.get(scan_id)
        if keys is None:  # This `more` crossed our `end`.
            return
        batch = [keys.pop() for _ in range(min(count, len(keys)))]
        lines = [f"row {scan_id} {key} {score(key)} item-{key}\n" for key in batch]
        if not keys:
            lines.append(f"end {scan_id}\n")
            del scans[scan_id]
        relay.sendall("".join(lines).encode())

    for line in relay.makefile(encoding="utf-8"):
        match line.split():
            case ["scan", scan_id, start, stop, count, after, *_]:
                scans[scan_id] = keys_to_send(int(start), int(stop), after)
                send_batch(scan_id, int(count))
            case ["more", scan_id, count]:
                send_batch(scan_id, int(count))
            case ["cancel", scan_id]:
                scans.pop(scan_id, None)
            case ["ping"]:
                relay.sendall(b"pong\n")
            case ["error", *_]:
                sys.exit(line.strip())


main()
