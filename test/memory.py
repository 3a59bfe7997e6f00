#!/usr/bin/env python3
"""Runs the built server under memory limits. It has to serve every well that it accepts."""
import os
import random
import subprocess
import time
from concurrent.futures import ThreadPoolExecutor

from harness import MAX_ROWS, MAX_WELLS, Client, new_server


def upright(row_count):
    return [f"{i + 1} 0 0" for i in range(row_count)]


def fill(rows, most=MAX_WELLS, first=0):
    """Adds wells in a line until there's no room, and returns their handles."""
    client, handles, survey = Client(), [], "\n".join(rows)
    for i in range(first, first + most):
        reply = client.ask(f"ADD w{i} drilled {30 * i} 0 0 0.3 2", survey, "END")
        if reply == "ERR not_saved":
            break
        assert reply.startswith("OK "), reply
        handles.append(reply[3:])
    return handles


def verdict(wells, conflict, near):
    word = "conflict" if conflict else "clear"
    distant = len(wells) - 1 - conflict - near
    return f"VERDICT {word} conflict={conflict} near={near} distant={distant} unchecked=0"


def restart(limit, row_count, most, least, conflicts):
    with new_server(STET_MEMORY=limit) as server:
        wells = fill(upright(row_count), most)
        assert len(wells) >= least, len(wells)
        for end in (server.kill, server.stop):
            lines = Client().lines(f"CHECK {wells[5]} 5 100")
            assert lines[-1] == verdict(wells, conflicts, near=6), lines
            end()
            server.start(STET_MEMORY=limit)
            client = Client()
            assert len(client.listing("LIST")) == len(wells)
            assert client.lines(f"CHECK {wells[5]} 5 100") == lines
            assert client.ask(f"REMOVE {wells.pop()}") == "OK"


def lowered_limit():
    with new_server() as server:
        wells = fill(upright(9000), 1500)
        server.stop()
        environment = os.environ | {"STET_MEMORY": "128M"}
        run = subprocess.run(server.command, env=environment, capture_output=True, timeout=30)
        assert run.returncode == 1 and run.stdout == b"", run
        assert b"needs more memory" in run.stderr, run

        # Earlier releases took all of these at 512M.
        for settings in ({"STET_MEMORY": "512M"}, {}):
            server.kill()
            server.start(**settings)
            assert len(Client().listing("LIST")) == 1500
            assert Client().lines(f"CHECK {wells[5]} 5 100")[-1] == verdict(wells, 2, near=6)


def full_server():
    with new_server(STET_MEMORY="128M") as server:
        wells = fill(upright(9000))
        for _ in range(2):
            client = Client()
            assert client.check(wells[5], 5, 100)[1] == verdict(wells, 2, near=6)
            ending = client.separation(wells[5], "1.5 5")[1]
            assert ending == verdict(wells, 2, near=9) + " from=0.000"
            assert len(client.listing(f"PATH {wells[5]}")) == 9001
            assert client.ask(f"EXTEND {wells[6]}", "9001 0 0", "END") in ("OK", "ERR not_saved")

            # Changes that need no more room aren't refused.
            assert client.ask(f"EXTEND {wells[7]}", *upright(9000), "END") == "OK"
            correction = f"REPLACE {wells[50]} w50 drilled 1500 1 0 0.3 2"
            assert client.ask(correction, *upright(9000), "END") == "OK"
            server.kill()
            server.start(STET_MEMORY="128M")

        client = Client()
        for handle in wells[-20:]:
            assert client.ask(f"REMOVE {handle}") == "OK"
        assert client.ask(f"EXTEND {wells[6]}", "9001 0 0", "END") == "OK"


def draw_rows(draw):
    """Returns any survey from a single long leg to a tight coil, which has the most chords."""
    count = draw.choice([draw.randint(1, 100), draw.randint(1, MAX_ROWS), MAX_ROWS])
    step = draw.choice([1, 20_000 // count])
    turn = draw.choice([0, 0, 0, 1, 1, draw.randint(0, 179), 179])
    return [f"{step * (i + 1)} 90 {turn * i % 360}" for i in range(count)]


def grow_until_full(seed):
    """Grows wells by each kind of change, and returns the handles of all that were accepted."""
    draw, client, handles, refusals = random.Random(seed), Client(), [], 0
    while refusals < 10:
        rows, place = draw_rows(draw), len(handles)
        header = f"{seed}-{place} drilled 0 0 {1000 * place + 20 * seed} 0.3 2"
        change = draw.choice([None, "EXTEND {}", "REPLACE {} " + header])
        reply = client.ask(f"ADD {header}", *(rows[:1] if change else rows), "END")
        if reply.startswith("OK "):
            handles.append(reply[3:])
            reply = client.ask(change.format(handles[-1]), *rows, "END") if change else "OK"
        assert reply in ("OK", "ERR not_saved"), reply
        refusals += reply != "OK"
    return handles


def answers(handles):
    client = Client()
    replies = [client.listing("LIST")]
    for handle in handles:
        replies.append(client.listing(f"PATH {handle}")[-1])
        for request in (f"CHECK {handle} 5 50", f"SEPARATION {handle} 1 1 0.5"):
            replies.append(client.lines(request))
            assert " unchecked=0" in replies[-1][-1], replies[-1]
    return replies


def any_full_field(limit, client_count):
    with new_server(STET_MEMORY=limit) as server, ThreadPoolExecutor(client_count) as pool:
        fields = list(pool.map(grow_until_full, range(client_count)))
        assert sum(map(len, fields)) > 10
        samples = [handles[:2] + handles[-2:] for handles in fields]
        before = list(pool.map(answers, samples))
        server.kill()
        server.start(STET_MEMORY=limit)
        assert list(pool.map(answers, samples)) == before


def main():
    for scene, *arguments in [
        (restart, "128M", 9000, 250, 150, 2),
        (restart, "256M", 600, 10_000, 5000, 0),
        (restart, "512M", 9000, 1500, 1000, 2),
        (lowered_limit,),
        (full_server,),
        (any_full_field, "32M", 2),
        (any_full_field, "64M", 4),
        (any_full_field, "128M", 8),
    ]:
        started = time.monotonic()
        scene(*arguments)
        print(f"{scene.__name__} {arguments}: {time.monotonic() - started:.1f} s")


if __name__ == "__main__":
    main()
