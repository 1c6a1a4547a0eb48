#!/usr/bin/env python3
"""Checks the built server on real sockets and a real clock, under a flood and after a stall."""
import json
import os
import signal
import socket
import subprocess
import sys
import threading
import time

PROGRAM, PORT = os.environ["PROGRAM"], int(os.environ["PORT"])


def connect(port=PORT):
    client = socket.socket(socket.AF_INET, socket.SOCK_DGRAM)
    client.connect(("127.0.0.1", port))
    client.settimeout(0.05)
    return client


def ask(client, **request):
    """Sends the largest datagram allowed, and repeats it if the flood crowds it out."""
    for _ in range(100):
        client.send(json.dumps(request).ljust(1024).encode())
        try:
            while True:
                datagram = client.recv(65536)
                assert len(datagram) <= 1200, datagram
                reply = json.loads(datagram)
                if all(reply.get(name) == request.get(name) for name in ("seq", "nonce")):
                    return reply
        except socket.timeout:
            pass
    raise AssertionError(f"no reply to {request}")


def flood(session, until):
    client = connect()
    junk = [
        b"\xff" * 65000,
        b"[" * 1024,
        b'{"type":"poll","x":' + b"[" * 500 + b"]" * 500 + b"}",
        b'{"type":"speed","session":%d,"seq":72057594037927936,"left":0,"right":0}' % session,
        b'{"type":"join","nonce":1}',
    ]
    while time.monotonic() < until:
        for datagram in junk:
            client.send(datagram)
        time.sleep(0.0005)


def check_walk():
    game, steps = connect(), []
    session = ask(game, type="join", nonce=1)["session"]
    assert "error" not in ask(game, type="speed", session=session, seq=1, left=800, right=800)
    assert "error" not in ask(
        game, type="challenge", session=session, seq=2, side="left", change=300, after_step=4
    )

    until = time.monotonic() + 7
    flooder = threading.Thread(target=flood, args=[session, until])
    flooder.start()
    seq = 2
    while time.monotonic() < until:
        time.sleep(0.05)
        seq += 1
        status = ask(game, type="poll", session=session, seq=seq, seen_step=len(steps))["status"]
        steps += status["steps"]
    flooder.join()

    assert len(steps) >= 8, steps
    assert [step["number"] for step in steps] == list(range(1, status["last_step"] + 1)), steps
    assert status["challenge"]["state"] == "done", status
    assert (status["left"], status["right"]) == (800, 800), status

    # A second of silence, 1.6 s to slow down, and 1.5 s at rest.
    time.sleep(4.3)
    assert ask(game, type="poll", session=session, seq=seq + 1)["error"] == "no_session"
    return session


def check_stall(server, last_session):
    """A request that waits in the socket while the server is frozen doesn't hide that silence."""
    game = connect()
    session = ask(game, type="join", nonce=2)["session"]
    assert session == last_session + 1
    server.send_signal(signal.SIGSTOP)
    time.sleep(1.2)
    game.send(b'{"type":"poll","session":%d,"seq":1}' % session)
    server.send_signal(signal.SIGCONT)
    game.settimeout(10)
    assert json.loads(game.recv(65536)) == {"seq": 1, "error": "no_session"}


def check_therapist(key):
    """The therapist lowers a limit under a game, and then halts it, with the largest seqs."""
    game, therapist, seq = connect(), connect(), 2**56
    session = ask(game, type="join", nonce=3)["session"]
    assert "error" not in ask(game, type="speed", session=session, seq=1, left=800, right=800)
    time.sleep(0.3)
    limits = dict(max_speed=100, max_split=0, max_jolt=0, max_uphill=0, max_downhill=0)
    reply = ask(therapist, type="set_limits", key=key, seq=seq - 2, **limits)
    assert reply["in_session"] and reply["status"]["limits"] == limits, reply
    assert ask(therapist, type="halt", key=10**900, seq=seq) == {"seq": seq, "error": "wrong_key"}
    assert not ask(therapist, type="halt", key=key, seq=seq - 1)["in_session"]

    time.sleep(1.7)
    status = ask(therapist, type="watch", key=key, seq=seq)["status"]
    assert (status["left"], status["right"], status["settling"]) == (0, 0, False), status
    assert [step["number"] for step in status["steps"]] == list(range(1, 9)), status
    assert ask(game, type="join", nonce=4)["error"] == "halted"
    time.sleep(1.5)
    assert not ask(connect(), type="release", key=key, seq=seq)["halted"]
    assert ask(connect(), type="join", nonce=4)["limits"] == limits


def read_key(server):
    line = server.stdout.readline()
    assert line.startswith(b"therapist key "), line
    return int(line.split()[2])


def check_cooldown_flag():
    assert b"--cooldown" in subprocess.run([PROGRAM, "--help"], capture_output=True).stdout
    for value in ("10001", "-1"):
        refused = subprocess.run([PROGRAM, "--cooldown", value], capture_output=True, timeout=10)
        assert (refused.returncode, refused.stdout) == (2, b""), refused
        assert b"--cooldown must be 0 to 10000" in refused.stderr, refused


def check_any_port():
    """With port 0 the system picks one, and the server says which."""
    server = subprocess.Popen([PROGRAM, "--port", "0"], stdout=subprocess.PIPE)
    try:
        port = int(server.stdout.readline().split(b":")[-1])
        assert port != 0
        assert "limits" in ask(connect(port), type="limits")
    finally:
        server.kill()
        server.wait()


def check_restart():
    """The same port and seed give another session and key, so an earlier run's requests stay dead."""
    game, earlier = connect(), []
    for nonce in (7, 8, 9):
        server = subprocess.Popen([PROGRAM, "--port", str(PORT)], stdout=subprocess.PIPE)
        try:
            assert server.stdout.readline().startswith(b"listening")
            key = read_key(server)
            session = ask(game, type="join", nonce=nonce)["session"]
            assert 1 <= session < 2**53
            for old, old_key in earlier:
                reply = ask(game, type="speed", session=old, seq=40, left=1500, right=1500)
                assert reply == {"seq": 40, "error": "no_session"}, reply
                reply = ask(game, type="halt", key=old_key, seq=50)
                assert reply == {"seq": 50, "error": "wrong_key"}, reply
            earlier.append((session, key))
        finally:
            server.kill()
            server.wait()


def run_halt_script(key, lost):
    """Runs README.md's example through a relay that loses this many of its requests."""
    script = os.path.join(os.path.dirname(__file__), "..", "demo", "halt.py")
    relay = socket.socket(socket.AF_INET, socket.SOCK_DGRAM)
    relay.bind(("127.0.0.1", 0))
    relay.settimeout(0.05)
    command = [sys.executable, script, str(key), str(relay.getsockname()[1])]
    halt = subprocess.Popen(command, stdout=subprocess.PIPE, stderr=subprocess.STDOUT, text=True)
    until = time.monotonic() + 10
    while halt.poll() is None and time.monotonic() < until:
        try:
            datagram, sender = relay.recvfrom(2048)
        except socket.timeout:
            continue
        lost -= 1
        if lost < 0:
            relay.sendto(json.dumps(ask(connect(), **json.loads(datagram))).encode(), sender)
    halt.kill()
    return halt.communicate()[0].strip(), halt.returncode


def check_halt_script(key):
    """It follows check_therapist, so every seq has been used."""
    assert run_halt_script(key + 1, lost=0) == ("NOT HALTED: wrong_key", 1)
    silent = "NO ANSWER in three seconds. The belts may still be running."
    assert run_halt_script(key, lost=10**6) == (silent, 1)
    assert not ask(connect(), type="watch", key=key, seq=1)["halted"]
    assert run_halt_script(key, lost=5) == (f"Halted. A release needs a seq above {2**56}.", 0)
    assert ask(connect(), type="watch", key=key, seq=1)["halted"]


assert subprocess.run([PROGRAM, "--max-speed", "2001"], capture_output=True).returncode == 2
check_cooldown_flag()
check_any_port()
check_restart()

server = subprocess.Popen([PROGRAM, "--port", str(PORT)], stdout=subprocess.PIPE)
try:
    assert server.stdout.readline().startswith(b"listening")
    key = read_key(server)
    first_session = check_walk()
    check_stall(server, first_session)
    check_therapist(key)
    check_halt_script(key)
    server.terminate()
    assert server.wait(10) == 0
finally:
    server.kill()
