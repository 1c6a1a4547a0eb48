#!/usr/bin/env python3
"""A small game: walk, stumble, split the belts, and draw each step. Usage: game.py [PORT]"""
import json
import secrets
import socket
import sys
import time

# What to ask for, once the walker has taken this many steps.
SCRIPT = [
    (0, {"type": "speed", "left": 800, "right": 800}),
    (8, {"type": "challenge", "side": "right", "change": 400}),
    (16, {"type": "speed", "left": 1200, "right": 600, "at_liftoff": True}),
    (36, {"type": "speed", "left": 800, "right": 800, "at_liftoff": True}),
    (44, {"type": "leave"}),
]

server = socket.socket(socket.AF_INET, socket.SOCK_DGRAM)
server.connect(("127.0.0.1", int(sys.argv[1]) if len(sys.argv) > 1 else 7400))
server.settimeout(0.2)


def ask(request):
    """A request is safe to repeat, since the server carries out each seq or nonce once."""
    for _ in range(4):
        server.send(json.dumps(request).encode())
        try:
            reply = json.loads(server.recv(2048))
            while any(reply.get(name) != request.get(name) for name in ("seq", "nonce")):
                reply = json.loads(server.recv(2048))
        except (socket.timeout, ConnectionRefusedError):
            continue
        if "error" in reply:
            sys.exit(f"{request} was refused: {reply.get('detail', reply['error'])}")
        return reply
    sys.exit("the treadmill isn't answering")


def draw(step, status):
    bar = "#" * (step["length"] // 25)
    left, right = (bar, "") if step["side"] == "left" else ("", bar)
    symmetry = f"{step['symmetry'] / 10:+.1f}%" if "symmetry" in step else ""
    print(
        f"{step['number']:4} {left:>30}|{right:<30} {step['length']:6} {symmetry:>8}"
        f" {status['position']:8} {status['left']:5} {status['right']:5}"
    )


session = ask({"type": "join", "nonce": 1 + secrets.randbelow(2**53 - 1)})["session"]
seq = seen_step = steps_taken = 0
print(f"step {'':61} length symmetry position  left right")
while SCRIPT:
    command = {"type": "poll"}
    if steps_taken >= SCRIPT[0][0]:
        _, command = SCRIPT.pop(0)
        print("    ", json.dumps(command))
    seq += 1
    status = ask({**command, "session": session, "seq": seq, "seen_step": seen_step})["status"]
    for step in status["steps"]:
        draw(step, status)
        seen_step = step["number"]
        steps_taken += 1
    time.sleep(0.02)
