#!/usr/bin/env python3
# Runs the built box on real sockets: two years of a household, a kill, a second box, the largest
# requests and replies, and many agents at once. The test runner sets PROGRAM and PORT.
import os
import socket
import subprocess
from concurrent.futures import ThreadPoolExecutor
from datetime import datetime, timedelta
from itertools import count

SUPPORT, FEED = os.urandom(16).hex(), os.urandom(16).hex()
PORT = int(os.environ["PORT"])
OUTLETS = ["lamp1", "lamp2", "phone", "radio", "tv", "fan"]
tags = count(10**11)  # the longest that a tag may be
clock = datetime(2027, 1, 6, 6)


def start():
    box = subprocess.Popen(
        [os.environ["PROGRAM"], "--listen", f"127.0.0.1:{PORT}"],
        env={**os.environ, "SUPPORT_TOKEN": SUPPORT, "FEED_TOKEN": FEED},
        stdout=subprocess.PIPE,
        umask=0,
    )
    assert box.stdout.readline() == b"ready\n"
    return box


def ask(request, token=SUPPORT):
    tag = next(tags)
    with socket.socket(socket.AF_INET, socket.SOCK_DGRAM) as client:
        client.settimeout(20)
        client.connect(("127.0.0.1", PORT))
        client.send(f"{token} {tag} {request}".encode())
        reply = client.recv(65536).decode()
    assert len(reply) <= 1200 and reply.startswith(f"{tag} "), reply
    return reply.removeprefix(f"{tag} ").strip()


def feed(minutes, fields=""):
    global clock
    reply = ask(f"RUN {clock:%Y-%m-%dT%H:%M} {minutes} {fields}", FEED)
    clock += timedelta(minutes=minutes)
    assert reply == f"OK clock={clock:%Y-%m-%dT%H:%M}", reply


def everything():
    queries = ["STATUS", "OUTLOOK", "HISTORY", "HEALTH"]
    queries += [f"{query} {outlet}" for query in ["WHY", "CUTOFFS"] for outlet in OUTLETS]
    return {query: ask(query) for query in queries}


# A request is UTF-8, so none could carry this token. A simulated box can't be given it.
refused = subprocess.run(
    [os.environ["PROGRAM"], "--listen", f"127.0.0.1:{PORT}"],
    env={**os.environb, b"SUPPORT_TOKEN": b"\xff" * 20, b"FEED_TOKEN": FEED.encode()},
    capture_output=True,
    timeout=20,
)
assert refused.returncode == 2 and b"SUPPORT_TOKEN" in refused.stderr, refused

box = start()
try:
    # The panel is never wiped. As the battery wears, the television goes off, but never a lamp.
    for day in range(730):
        feed(720, "sun=600")
        feed(300, "lamp1=3 lamp2=3 phone=2 tv=25")
        feed(420, "fan=500" if day == 30 else "")
        if day == 30:
            assert ask("WHY tv") == "OK cause=none"
    before = everything()
    assert before["WHY lamp1"] == before["WHY lamp2"] == "OK cause=none"
    assert "looked dusty" in before["WHY tv"] and "looked worn" in before["WHY tv"], before["WHY tv"]

    # The fan was cut in the second month, when the panel and the battery were still good.
    assert "cut at 2027-02-" in before["WHY fan"] and "looked" not in before["WHY fan"], before["WHY fan"]

    box.kill()
    box.wait()
    box = start()
    assert everything() == before

    # A second box can't have the same folder, and doesn't disturb the first, whose next RUN follows.
    second = subprocess.run(
        [os.environ["PROGRAM"], "--listen", f"127.0.0.1:{PORT + 1}", "--data", "data"],
        env={**os.environ, "SUPPORT_TOKEN": SUPPORT, "FEED_TOKEN": FEED},
        capture_output=True,
        timeout=20,
    )
    assert second.returncode == 3 and b"ready" not in second.stdout, second
    assert everything() == before

    # The largest figures, and a week in which every outlet is cut many times a day.
    for watts in [500] * 7 + [40] * 7:
        feed(1440, "sun=1500 wiped " + " ".join(f"{outlet}={watts}.000" for outlet in OUTLETS))
        everything()
    for _ in range(7):
        for _ in range(12):
            feed(110, "sun=1500")
            feed(10, " ".join(f"{outlet}=500" for outlet in OUTLETS))
    everything()

    # The longest orders outlast a kill, and lapse with their last minute.
    timed = [outlet for outlet in OUTLETS if outlet != "tv"]
    for outlet in timed:
        assert ask(f"PRIORITY {outlet} off 1 1440").startswith("OK priority=off revision=1 left=1440 ")
    feed(1439, " ".join(f"{outlet}=500" for outlet in OUTLETS))
    box.kill()
    box.wait()
    box = start()
    assert ask("STATUS").count(" left=1 then=") == len(timed)
    feed(1)
    assert "priority=off" not in ask("STATUS") and "left=" not in ask("STATUS")

    # The sun brings them back. A second order cuts each, and as it lapses WHY says what's kept.
    feed(1440, "sun=1500 wiped")
    for outlet in timed:
        assert ask(f"PRIORITY {outlet} off 2 1440").startswith("OK ")
    feed(1440, " ".join(f"{outlet}=500" for outlet in OUTLETS))
    for outlet in timed:
        assert "\nThat order no longer holds. " in ask(f"WHY {outlet}"), ask(f"WHY {outlet}")

    assert ask("STATUS".ljust(1200 - len(SUPPORT) - 14)).startswith("OK ")

    with ThreadPoolExecutor(90) as agents:
        priorities = ["low", "normal", "high"] * 30
        replies = list(agents.map(lambda priority: ask(f"PRIORITY tv {priority} 1"), priorities))
    assert sum(reply.startswith("OK ") for reply in replies) == 30, replies

    # No other user of this machine can read what the box has saved.
    saved = ["data"] + [entry.path for entry in os.scandir("data")]
    assert len(saved) > 1 and all(os.stat(path).st_mode & 0o077 == 0 for path in saved), saved

    box.terminate()
    assert box.wait(10) == 0
finally:
    box.kill()
