#!/usr/bin/env python3
"""Tries the built server on real sockets, with the largest boat, a flood, a bad disk and a kill.

Each check starts its own server on an empty data folder, and sets up all that it needs.
"""
import contextlib
import json
import os
import random
import resource
import socket
import subprocess
import tempfile
import time

PORT = int(os.environ["PORT"])
TOKEN = "t" * 256
WIDEST_ID = "i" * 16
SAILS = [f"sail-{i:019}" for i in range(48)]
COMBINATIONS = [f"combination-{i:012}" for i in range(128)]
BEAT = "TARGET 1 awa=30S aws=18 bsp=7 hdg=0 set=90 drift=1 brg=45"
STEADY_BEAT = "STEADY 1 brg=45"
WIDEST_REQUESTS = [request.replace(" 1 ", f" {WIDEST_ID} ") for request in [BEAT, STEADY_BEAT]]
LAST_SECOND = 9_999_999_999
ETHERNET_FRAME = 1452  # the bytes of a reply that fit in one, over IPv6
DISPLAY_BUFFER = 3000  # what README.md asks a display to have room for

# Only these two fly the last sail alone, so they're what's left when all the others are damaged.
SLOWER, FASTER = COMBINATIONS[47], COMBINATIONS[95]


def write_largest_boat():
    """She has every sail and combination that's allowed, measured at each degree and each knot."""
    winds = range(1, 201)
    combinations = []
    for i, name in enumerate(COMBINATIONS):
        rows = [
            {"angle": angle, "speeds": [(angle + i) * wind // 4 / 100 for wind in winds]}
            for angle in range(181)
        ]
        polar = {"winds": list(winds), "rows": rows}
        combinations.append({"name": name, "sails": SAILS[i % 48:], "polar": polar})
    sails = [{"name": name, "max_wind": 200, "change_seconds": 86400} for name in SAILS]
    boat = {"no_go_degrees": 0, "usual_leg_miles": 10, "sails": sails, "combinations": combinations}
    boat.update(mean_seconds=3600, gust_seconds=3600)
    with open("boat.json", "w") as file:
        file.write(json.dumps(boat))


def command(boat_file):
    return [os.environ["PROGRAM"], "--listen", f"127.0.0.1:{PORT}", "--boat", boat_file]


def empty_folder():
    return tempfile.mkdtemp(dir=".")


def environment(data):
    return {**os.environ, "CREW_TOKEN": TOKEN, "DATA": data}


@contextlib.contextmanager
def running_server(data=None):
    """Kills the server on the way out, if it's still running."""
    env = environment(data or empty_folder())
    with subprocess.Popen(command("boat.json"), env=env, stdout=subprocess.PIPE, text=True) as server:
        try:
            assert server.stdout.readline().startswith("listening on ")
            yield server
        finally:
            server.kill()


def display():
    client = socket.socket(socket.AF_INET, socket.SOCK_DGRAM)
    client.settimeout(30)
    client.connect(("127.0.0.1", PORT))
    return client


def ask(request):
    with display() as client:
        client.send(request.encode())
        return client.recv(65536).decode()


def ask_until_answered(request):
    """Asks once a second, as a display would, since a full socket drops what's sent to it."""
    with display() as client:
        client.settimeout(1)
        for _ in range(60):
            client.send(request.encode())
            with contextlib.suppress(socket.timeout):
                return client.recv(65536).decode()
    raise AssertionError("the server never answered")


def hoist(combination, rev=0):
    reply = ask(f"HOIST 1 token={TOKEN} sails={combination} rev={rev}")
    assert reply.startswith(f"OK 1 rev={rev + 1} ")


def feed(second, gust=0):
    """The wind swings about the one in BEAT, and drops a little every hour."""
    knots = 18 + gust + (LAST_SECOND - second) // 3600
    felt = f"awa={25 + second % 11}S aws={knots} bsp=7 hdg=0 set=90 drift=1"
    return ask(f"FEED {WIDEST_ID} token={TOKEN} t={second} {felt}")


def feed_hours(hours):
    """Stops just short of LAST_SECOND, so that a check can still feed a new sample."""
    for second in range(LAST_SECOND - hours * 3600, LAST_SECOND):
        assert feed(second) == f"OK {WIDEST_ID} t={second}\n"


def feed_late_gusts():
    """Every second of the window that feed_hours leaves gets one, and the oldest gets the highest."""
    oldest = LAST_SECOND - 3600
    for second in reversed(range(oldest, LAST_SECOND)):
        assert feed(second, gust=10 if second == oldest else 1) == f"OK {WIDEST_ID} t={second}\n"


def damage_on_a_bad_disk(server, sails):
    """Returns the ending that every OK reply then has. With no file size allowed, each write fails."""
    limits = resource.prlimit(server.pid, resource.RLIMIT_FSIZE)
    resource.prlimit(server.pid, resource.RLIMIT_FSIZE, (0, limits[1]))
    for sail in sails:
        assert ask(f"DAMAGE 1 token={TOKEN} sail={sail}") == "ERROR 1 not_saved\n"
    resource.prlimit(server.pid, resource.RLIMIT_FSIZE, limits)
    return f" unsaved={','.join(sails)}\n"


def damage_everything():
    """Returns the last reply, which has the longest list of damage."""
    for sail in SAILS:
        reply = ask(f"DAMAGE {WIDEST_ID} token={TOKEN} sail={sail}")
    assert reply.endswith(f" damaged={','.join(SAILS)}\n")
    return reply


def assert_displays_agree(request):
    clients = [display() for _ in range(50)]
    began = time.monotonic()
    for client in clients:
        client.send(request.encode())
    replies = {client.recv(65536).decode() for client in clients}
    print(f"50 displays were answered in {time.monotonic() - began:.2f} s")
    assert len(replies) == 1 and " course=zigzag " in replies.pop()


def assert_renamed_sails_are_all_named(data):
    """Every sail has to be saved as damaged in that folder."""
    with open("boat.json") as file, open("renamed.json", "w") as renamed:
        renamed.write(file.read().replace("sail-", "kite-"))
    run = subprocess.run(
        command("renamed.json"), env=environment(data), capture_output=True, text=True, timeout=60
    )
    assert run.returncode == 2 and run.stdout == ""
    assert ", ".join(SAILS) in run.stderr and run.stderr.endswith(" if it's still torn\n")


def check_extreme_readings():
    gale = "TARGET 1 awa=180P aws=200 hdg=359 drift=200 brg=359 dist=21600"
    with running_server():
        hoist(COMBINATIONS[0])
        assert " course=straight steer=359 " in ask(f"{gale} bsp=0 set=359")
        assert " course=unreachable " in ask(f"{gale} bsp=0 set=179")
        assert ask(f"{gale} bsp=200 set=0").endswith(" tws=400.00 twd=179 course=no_safe_sails\n")
        assert_displays_agree(BEAT)


def check_fullest_windows():
    with running_server():
        hoist(COMBINATIONS[0])
        feed_hours(3)
        before = ask(STEADY_BEAT)
        assert " gust=13.67 history=3599 " in before
        feed_late_gusts()
        assert feed(LAST_SECOND - 3601, gust=20) == f"ERROR {WIDEST_ID} old_sample\n"
        assert ask(STEADY_BEAT) == before.replace(" gust=13.67 ", " gust=23.44 ")
        assert_displays_agree(STEADY_BEAT)


def check_flood_passes():
    rng = random.Random(1)
    with running_server():
        hoist(COMBINATIONS[0])
        before = ask(BEAT)
        with display() as client:
            for _ in range(5000):
                client.send(rng.choice([BEAT.encode(), rng.randbytes(100), b"", bytes(65507)]))
        assert ask_until_answered(BEAT) == before

        # The crew and the instruments get through again too.
        hoist(SLOWER, rev=1)
        assert feed(LAST_SECOND) == f"OK {WIDEST_ID} t={LAST_SECOND}\n"
        assert " course=zigzag " in ask(STEADY_BEAT)


def check_longest_advice():
    """With the windows full, it's a zigzag that names all but one sail as unsaved."""
    with running_server() as server:
        hoist(COMBINATIONS[0])
        feed_hours(1)
        feed_late_gusts()
        unsaved = damage_on_a_bad_disk(server, SAILS[:-1])
        assert feed(LAST_SECOND) == f"OK {WIDEST_ID} t={LAST_SECOND}{unsaved}"

        # Advice that a change is needed has to fit in one Ethernet frame.
        for request in WIDEST_REQUESTS:
            reply = ask(request)
            assert " course=zigzag " in reply and f" sails={FASTER} " in reply, reply
            assert reply.endswith(unsaved) and len(reply) <= ETHERNET_FRAME

        # The longest has `better` as well. It needn't fit in one frame, but has to arrive whole.
        hoist(SLOWER, rev=1)
        for request in WIDEST_REQUESTS:
            _, ending = ask(f"{request} dist=21600").split(f" sails={FASTER} change=pays ")
            assert ending.startswith("saves=") and ending.endswith(unsaved)
            reply = ask(f"{request} dist=21600 keep=yes")
            assert reply.endswith(f" sails={SLOWER} change=no better={FASTER} {ending}")
            assert_displays_agree(f"{request} keep=yes")


def check_every_sail_damaged():
    """The longest status arrives whole, and the saved damage outlasts a kill and a refused start."""
    data, status = empty_folder(), f"STATUS {WIDEST_ID} token={TOKEN}"
    with running_server(data) as server:
        hoist(SLOWER)
        damage_on_a_bad_disk(server, SAILS[:-1])  # Confirming that damage has to clear these.
        confirmed = damage_everything()
        assert len(confirmed) <= ETHERNET_FRAME
        unsaved = damage_on_a_bad_disk(server, SAILS)
        reply = ask(status)
        assert reply == confirmed.rstrip() + unsaved and len(reply) <= DISPLAY_BUFFER

    assert_renamed_sails_are_all_named(data)
    with running_server(data) as restarted:
        assert ask(status) == confirmed
        assert ask(BEAT).endswith(" course=no_safe_sails\n")
        restarted.terminate()
        assert restarted.wait(30) == 0


write_largest_boat()
check_extreme_readings()
check_fullest_windows()
check_flood_passes()
check_longest_advice()
check_every_sail_damaged()
