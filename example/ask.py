"""Asks the relay as a phone would: python3 ask.py HOST PORT MINUTES [CONFIG]"""
import json
import random
import socket
import struct
import sys
from datetime import datetime, timedelta


def ask(host, port, minutes):
    """Returns the reply, and when it came. A datagram can be lost, so this tries three times."""
    with socket.socket(socket.AF_INET, socket.SOCK_DGRAM) as phone:
        phone.settimeout(2)
        for _ in range(3):
            request = struct.pack(">2sHH30x", b"N?", random.getrandbits(16), minutes)
            phone.sendto(request, (host, port))
            try:
                while (reply := phone.recv(len(request)))[2:4] != request[2:4]:
                    pass
                return reply, datetime.now()
            except socket.timeout:
                continue
    sys.exit("The relay didn't answer.")


def read_names(path):
    with open(path, encoding="utf-8-sig") as config:
        return [need["name"] for need in json.load(config)["needs"]]


def describe(needs, names):
    """Says what a window is for. A need that has no name is given by its place in the list."""
    found = [
        names[rank] if rank < len(names) else f"need {rank + 1}"
        for rank in range(7)
        if needs & 1 << rank
    ]
    if needs & 128:  # The eighth need and all later ones share this.
        found.append(" or ".join(names[7:]) or "need 8 or later")
    return ", ".join(found) or "no particular need"


names = read_names(sys.argv[4]) if len(sys.argv) > 4 else []
reply, now = ask(sys.argv[1], int(sys.argv[2]), int(sys.argv[3]))
if reply[:2] == b"N-":
    sys.exit("The relay doesn't know its battery level.")
if len(reply) == 4:
    print("No window is that long.")
for seconds, minutes, mark, needs in struct.iter_unpack(">IHcB", reply[4:]):
    start = now + timedelta(seconds=seconds)
    certainty = "firm" if mark == b"F" else "if the sun shines"
    print(f"{start:%a %Y-%m-%d %H:%M} for {minutes} minutes, {certainty}: {describe(needs, names)}")
