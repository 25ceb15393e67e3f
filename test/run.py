#!/usr/bin/env python3
"""Tries the built server on real sockets, with the largest boat, a flood, a bad disk and a kill."""
import contextlib
import json
import os
import random
import resource
import socket
import subprocess
import time

PORT = int(os.environ["PORT"])
TOKEN = "t" * 256
ENV = {**os.environ, "CREW_TOKEN": TOKEN, "DATA": "data"}
WIDEST_ID = "i" * 16
SAILS = [f"sail-{i:019}" for i in range(48)]
COMBINATIONS = [f"combination-{i:012}" for i in range(128)]
BEAT = "TARGET 1 awa=30S aws=18 bsp=7 hdg=0 set=90 drift=1 brg=45"
LAST_SECOND = 9_999_999_999


def write_largest_boat():
    """She has every sail and combination that's allowed, measured at each degree and each knot."""
    winds = range(1, 201)
    combinations = []
    for i, name in enumerate(COMBINATIONS):
        rows = [
            {"angle": angle, "speeds": [(angle + i) * wind // 4 / 100 for wind in winds]}
            for angle in range(181)
        ]
        polar = {"winds": list(winds), "rows": rows}
        combinations.append({"name": name, "sails": SAILS[i % 48:], "polar": polar})
    sails = [{"name": name, "max_wind": 200, "change_seconds": 86400} for name in SAILS]
    boat = {"no_go_degrees": 0, "usual_leg_miles": 10, "sails": sails, "combinations": combinations}
    boat.update(mean_seconds=3600, gust_seconds=3600)
    with open("boat.json", "w") as file:
        file.write(json.dumps(boat))


def command(boat_file):
    return [os.environ["PROGRAM"], "--listen", f"127.0.0.1:{PORT}", "--boat", boat_file]


@contextlib.contextmanager
def running_server():
    """Kills the server on the way out, if it's still running."""
    with subprocess.Popen(command("boat.json"), env=ENV, stdout=subprocess.PIPE, text=True) as server:
        try:
            assert server.stdout.readline().startswith("listening on ")
            yield server
        finally:
            server.kill()


def display():
    client = socket.socket(socket.AF_INET, socket.SOCK_DGRAM)
    client.settimeout(30)
    client.connect(("127.0.0.1", PORT))
    return client


def ask(request):
    with display() as client:
        client.send(request.encode())
        return client.recv(65536).decode()


def ask_until_answered(request):
    """Asks once a second, as a display would, since a full socket drops what's sent to it."""
    with display() as client:
        client.settimeout(1)
        for _ in range(60):
            client.send(request.encode())
            with contextlib.suppress(socket.timeout):
                return client.recv(65536).decode()
    raise AssertionError("the server never answered")


def check_extreme_readings():
    assert ask(f"HOIST 1 token={TOKEN} sails={COMBINATIONS[0]} rev=0").startswith("OK 1 rev=1 ")
    gale = "TARGET 1 awa=180P aws=200 hdg=359 drift=200 brg=359 dist=21600"
    assert " course=straight steer=359 " in ask(f"{gale} bsp=0 set=359")
    assert " course=unreachable " in ask(f"{gale} bsp=0 set=179")
    assert ask(f"{gale} bsp=200 set=0").endswith(" tws=400.00 twd=179 course=no_safe_sails\n")


def feed(second, gust=0):
    """The wind swings about the one in BEAT, and drops a little every hour."""
    knots = 18 + gust + (LAST_SECOND - second) // 3600
    felt = f"awa={25 + second % 11}S aws={knots} bsp=7 hdg=0 set=90 drift=1"
    return ask(f"FEED {WIDEST_ID} token={TOKEN} t={second} {felt}")


def check_fullest_windows():
    for second in range(LAST_SECOND - 3 * 3600, LAST_SECOND):
        assert feed(second) == f"OK {WIDEST_ID} t={second}\n"
    before = ask("STEADY 1 brg=45")
    assert " gust=13.67 history=3599 " in before

    # Every second of the window then gets a late gust, and the oldest gets the highest.
    oldest = LAST_SECOND - 3600
    for second in reversed(range(oldest, LAST_SECOND)):
        assert feed(second, gust=10 if second == oldest else 1) == f"OK {WIDEST_ID} t={second}\n"
    assert feed(oldest - 1, gust=20) == f"ERROR {WIDEST_ID} old_sample\n"
    assert ask("STEADY 1 brg=45") == before.replace(" gust=13.67 ", " gust=23.44 ")


def check_displays_agree(request):
    clients = [display() for _ in range(50)]
    began = time.monotonic()
    for client in clients:
        client.send(request.encode())
    replies = {client.recv(65536).decode() for client in clients}
    print(f"50 displays were answered in {time.monotonic() - began:.2f} s")
    assert len(replies) == 1 and " course=zigzag " in replies.pop()


def check_flood_passes():
    before = ask(BEAT)
    rng = random.Random(1)
    with display() as client:
        for _ in range(5000):
            client.send(rng.choice([BEAT.encode(), rng.randbytes(100), b"", bytes(65507)]))
    assert ask_until_answered(BEAT) == before


def damage_on_a_bad_disk(server, sails):
    limits = resource.prlimit(server.pid, resource.RLIMIT_FSIZE)
    resource.prlimit(server.pid, resource.RLIMIT_FSIZE, (0, limits[1]))
    for sail in sails:
        assert ask(f"DAMAGE 1 token={TOKEN} sail={sail}") == "ERROR 1 not_saved\n"
    resource.prlimit(server.pid, resource.RLIMIT_FSIZE, limits)


def check_unsaved_damage(server):
    """The longest advice names all but one sail as unsaved, and has to fit in one Ethernet frame."""
    damage_on_a_bad_disk(server, SAILS[:-1])
    unsaved = f" unsaved={','.join(SAILS[:-1])}\n"
    assert feed(LAST_SECOND) == f"OK {WIDEST_ID} t={LAST_SECOND}{unsaved}"
    for request in [BEAT.replace("TARGET 1", f"TARGET {WIDEST_ID}"), f"STEADY {WIDEST_ID} brg=45"]:
        reply = ask(request)
        assert " course=zigzag " in reply and f" sails={COMBINATIONS[95]} " in reply, reply
        assert reply.endswith(unsaved) and len(reply) <= 1452


def check_kept_sails():
    """With `better` as well, that advice needn't fit in one frame, but has to arrive whole."""
    assert ask(f"HOIST 1 token={TOKEN} sails={COMBINATIONS[47]} rev=1").startswith("OK 1 rev=2 ")
    for request in [BEAT.replace("TARGET 1", f"TARGET {WIDEST_ID}"), f"STEADY {WIDEST_ID} brg=45"]:
        _, ending = ask(f"{request} dist=21600").split(f" sails={COMBINATIONS[95]} change=pays ")
        assert ending.startswith("saves=") and ending.endswith(f" unsaved={','.join(SAILS[:-1])}\n")
        reply = ask(f"{request} dist=21600 keep=yes")
        assert reply.endswith(f" sails={COMBINATIONS[47]} change=no better={COMBINATIONS[95]} {ending}")
        check_displays_agree(f"{request} keep=yes")


def damage_everything():
    """Returns the longest list of damage, which has to fit in one Ethernet frame too."""
    for sail in SAILS:
        reply = ask(f"DAMAGE {WIDEST_ID} token={TOKEN} sail={sail}")
    assert reply.endswith(f" damaged={','.join(SAILS)}\n") and len(reply) <= 1452
    return reply


def check_longest_status(server, confirmed):
    """It lists every sail as both damaged and unsaved, and has to arrive whole."""
    damage_on_a_bad_disk(server, SAILS)
    reply = ask(f"STATUS {WIDEST_ID} token={TOKEN}")
    assert reply == f"{confirmed.rstrip()} unsaved={','.join(SAILS)}\n" and len(reply) <= 3000


def check_renamed_sails_are_all_named():
    with open("boat.json") as file, open("renamed.json", "w") as renamed:
        renamed.write(file.read().replace("sail-", "kite-"))
    run = subprocess.run(command("renamed.json"), env=ENV, capture_output=True, text=True, timeout=60)
    assert run.returncode == 2 and run.stdout == ""
    assert ", ".join(SAILS) in run.stderr and run.stderr.endswith(" if it's still torn\n")


write_largest_boat()
with running_server() as first:
    check_extreme_readings()
    check_displays_agree(BEAT)
    check_fullest_windows()
    check_displays_agree("STEADY 1 brg=45")
    check_flood_passes()
    check_unsaved_damage(first)
    check_kept_sails()
    confirmed = damage_everything()
    check_longest_status(first, confirmed)

check_renamed_sails_are_all_named()

with running_server() as restarted:
    assert ask(f"STATUS {WIDEST_ID} token={TOKEN}") == confirmed
    assert ask(BEAT).endswith(" course=no_safe_sails\n")
    restarted.terminate()
    assert restarted.wait(30) == 0
