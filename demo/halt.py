#!/usr/bin/env python3
"""Halts the treadmill, and says whether that worked. Usage: halt.py KEY [PORT]"""
import json
import socket
import sys
import time

if len(sys.argv) not in (2, 3) or not all(word.isdecimal() for word in sys.argv[1:]):
    sys.exit("NOT HALTED. Usage: halt.py KEY [PORT]")

# A halt works whatever its seq.
request = json.dumps({"type": "halt", "key": int(sys.argv[1]), "seq": 1}).encode()
address = ("127.0.0.1", int(sys.argv[2]) if len(sys.argv) > 2 else 7400)
client = socket.socket(socket.AF_INET, socket.SOCK_DGRAM)
client.settimeout(0.05)

# A flood can crowd the request out, so it's sent until it's answered.
deadline = time.monotonic() + 3
while time.monotonic() < deadline:
    client.sendto(request, address)
    try:
        reply = json.loads(client.recv(2048))
    except socket.timeout:
        continue
    if not reply.get("halted"):
        sys.exit(f"NOT HALTED: {reply.get('error')}")
    print(f"Halted. A release needs a seq above {reply['last_seq']}.")
    sys.exit()
sys.exit("NO ANSWER in three seconds. The belts may still be running.")
