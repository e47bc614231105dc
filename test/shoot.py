#!/usr/bin/env python3
"""Runs a short shoot against the built server, in real time and at its largest sizes."""
import os
import socket
import subprocess
import time

ADDRESS = ("127.0.0.1", int(os.environ["PORT"]))
controller = socket.socket(socket.AF_INET, socket.SOCK_DGRAM)
controller.settimeout(10)


def ask(line):
    controller.sendto(line.encode(), ADDRESS)
    reply = controller.recv(65536).decode()
    assert len(reply) <= 1472, f"the reply to {line} doesn't fit in a packet"
    assert "ok" in reply.split()[:2], f"{line}: {reply}"
    return dict(word.split("=") for word in reply.split() if "=" in word)


def wait_until(condition):
    deadline = time.monotonic() + 20
    while not condition(status := ask("status")):
        assert time.monotonic() < deadline, status
        time.sleep(0.002)
    return status


def settle():
    return wait_until(lambda status: status["focus.state"] == "ready")


def sleep(ms):
    end = int(ask("status")["time"]) + ms
    return wait_until(lambda status: int(status["time"]) >= end)


def shoot():
    ask("calibrate")
    assert settle()["focus.slack"] == "40"

    names = [f"mark{i:08}" for i in range(40)]
    for i, name in enumerate(names):
        ask(f"move focus {2000 + 100 * i}")
        settle()
        ask(f"mark {name}")
    assert len(ask("marks")["marks"].split(",")) == 40

    for start, time_set in ((names[0], "300"), (names[39], "300"), (names[0], "400 ease")):
        ask(f"pull {start} {names[20]} {time_set}")
        assert wait_until(lambda status: status["eta"] == "0")["focus.position"] == "4000"

    # The actor comes nearer, and then stands still while a crowd crosses.
    ask("actor 4000")
    ask("follow 500")
    wait_until(lambda status: status["soft"] == "no")
    ask("take")
    ask("actor 3000 500")
    position = sleep(600)["focus.position"]
    for distance in range(600, 2900, 100):
        ask(f"cross {distance} 400")
    status = sleep(600)
    assert (status["focus.position"], status["soft_ms"]) == (position, "0"), status

    # It keeps up with a full stage and a stream of the longest requests.
    for i in range(1000):
        ask(f"cross {4000 + 100 * i} 86400000")
    for number in range(10_000):
        ask(f"{number + 1} marks".ljust(1024))
        ask(f"{number} take".ljust(1024))

    # A full list with the longest names is reported in one packet, at the longest times and then
    # with the longest code.
    for i in range(32):
        ask(f"cue cue{i:09} 86400000 pull {names[i]} {names[39]} 86400000")
    ask("action")
    for _ in range(1000):
        assert ask("cues")["cues"].count(":waiting") == 32
    ask("cut")
    for i in range(32):
        ask(f"cue cue{i:09} {300 + i} cross 600 400")
    ask("action")
    sleep(340)
    report = ask(f"{2**63 - 1} cues")
    assert (report["running"], report["cues"].count(":too_many_people")) == ("no", 32), report

    # A full stage is cleared at once, and then there's room again.
    ask("actor none")
    assert ask("status")["range"] == "4000"
    ask("cross none")
    assert ask("status")["range"] == "none"
    ask("cross 4000 400")

    assert ask("status")["focus.stalls"] == "2"
    assert ask("mount") and ask("status")["focus.state"] == "uncalibrated"


command = [os.environ["PROGRAM"], "--listen", "%s:%d" % ADDRESS]
server = subprocess.Popen(command, stdout=subprocess.PIPE, text=True)
try:
    assert server.stdout.readline().startswith("listening on ")
    shoot()
    server.terminate()
    assert server.wait(10) == 0
finally:
    server.kill()
