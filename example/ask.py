"""Asks the relay as a phone would: python3 ask.py HOST PORT MINUTES"""
import random
import socket
import struct
import sys
from datetime import datetime, timedelta


def ask(host, port, minutes):
    """Returns the reply, and when it came. A datagram can be lost, so this tries three times."""
    with socket.socket(socket.AF_INET, socket.SOCK_DGRAM) as phone:
        phone.settimeout(2)
        for _ in range(3):
            request = struct.pack(">2sHH26x", b"W?", random.getrandbits(16), minutes)
            phone.sendto(request, (host, port))
            try:
                while (reply := phone.recv(32))[2:4] != request[2:4]:
                    pass
                return reply, datetime.now()
            except socket.timeout:
                continue
    sys.exit("The relay didn't answer.")


reply, now = ask(sys.argv[1], int(sys.argv[2]), int(sys.argv[3]))
if reply[:2] == b"W-":
    sys.exit("The relay doesn't know its battery level.")
if len(reply) == 4:
    print("No window is that long.")
for seconds, minutes, mark in struct.iter_unpack(">IHc", reply[4:]):
    start = now + timedelta(seconds=seconds)
    print(f"{start:%a %H:%M} for {minutes} minutes,", "firm" if mark == b"F" else "if the sun shines")
