"""Fills a server with wells, for the scripts that run it under a memory limit."""
import random
from concurrent.futures import ThreadPoolExecutor

from harness import MAX_ROWS, MAX_WELLS, Client, new_server


def upright(row_count):
    return [f"{i + 1} 0 0" for i in range(row_count)]


def fill(rows, most=MAX_WELLS, first=0):
    """Adds wells in a line until the server is full, and returns their handles."""
    client, handles, survey = Client(), [], "\n".join(rows)
    for i in range(first, first + most):
        reply = client.ask(f"ADD w{i} drilled {30 * i} 0 0 0.3 2", survey, "END")
        if reply == "ERR not_saved":
            break
        assert reply.startswith("OK "), reply
        handles.append(reply[3:])
    return handles


def verdict(wells, conflict, near):
    word = "conflict" if conflict else "clear"
    distant = len(wells) - 1 - conflict - near
    return f"VERDICT {word} conflict={conflict} near={near} distant={distant} unchecked=0"


def draw_rows(draw):
    """Returns any survey from a single long leg to a tight coil, which has the most chords."""
    count = draw.choice([draw.randint(1, 100), draw.randint(1, MAX_ROWS), MAX_ROWS])
    step = draw.choice([1, 20_000 // count])
    turn = draw.choice([0, 0, 0, 1, 1, draw.randint(0, 179), 179])
    return [f"{step * (i + 1)} 90 {turn * i % 360}" for i in range(count)]


def grow_until_full(seed):
    """Grows wells by each kind of change, and returns the handles of all that were accepted."""
    draw, client, handles, refusals = random.Random(seed), Client(), [], 0
    while refusals < 10:
        rows, place = draw_rows(draw), len(handles)
        header = f"{seed}-{place} drilled 0 0 {1000 * place + 20 * seed} 0.3 2"
        change = draw.choice([None, "EXTEND {}", "REPLACE {} " + header])
        reply = client.ask(f"ADD {header}", *(rows[:1] if change else rows), "END")
        if reply.startswith("OK "):
            handles.append(reply[3:])
            reply = client.ask(change.format(handles[-1]), *rows, "END") if change else "OK"
        assert reply in ("OK", "ERR not_saved"), reply
        refusals += reply != "OK"
    return handles


def answers(handles):
    client = Client()
    replies = [client.listing("LIST")]
    for handle in handles:
        replies.append(client.listing(f"PATH {handle}")[-1])
        for request in (f"CHECK {handle} 5 50", f"SEPARATION {handle} 1 1 0.5"):
            report = client.report(request)
            assert " unchecked=0" in report.verdict, report
            replies.append(report.without_reuse())
    return replies


def any_full_field(limit, client_count):
    """Several clients fill a server with drawn wells, and get the same answers after a kill."""
    with new_server(STET_MEMORY=limit) as server, ThreadPoolExecutor(client_count) as pool:
        fields = list(pool.map(grow_until_full, range(client_count)))
        assert sum(map(len, fields)) > 10
        samples = [handles[:2] + handles[-2:] for handles in fields]
        before = list(pool.map(answers, samples))
        server.kill()
        server.start(STET_MEMORY=limit)
        assert list(pool.map(answers, samples)) == before
