#!/usr/bin/env python3
"""Runs the built server at its limits: the longest surveys, a full field and many clients."""
import math
import time
from concurrent.futures import ThreadPoolExecutor

from harness import MAX_ROWS, MAX_WELLS, Client, new_server


def clearances(report):
    return [float(approach["clearance"]) for approach in report.approaches]


def longest_surveys():
    client = Client()
    rows = ["0 60 90"] + [f"{2 * i} 60 90" for i in range(2, MAX_ROWS + 1)]
    plan = client.add("plan planned 7000000 500000 0 0 1", rows)
    rig = client.add("rig drilled 7000000 500100 0 0 1", rows[:-1])

    # The wells are parallel and 50 m apart, and each has almost 20 m of uncertainty at its end.
    report = client.check(plan, "5 100")
    [first] = report.approaches
    assert 10.0 < float(first["clearance"]) < 10.1, first
    assert report.verdict.startswith("VERDICT clear"), report.verdict

    # 49.98 m is twice the sum of their uncertainties at about 12.5 km.
    [factor] = client.separation(plan, "2 5").approaches
    [stretch] = factor["stretches"]
    assert 12_500 < float(stretch["top"]) < 12_560 and stretch["bottom"] == "20000.000", stretch
    assert stretch["factor"] == factor["factor"] and 1.25 <= float(factor["factor"]) < 1.26, factor

    assert client.ask(f"EXTEND {rig}", rows[-1], "END") == "OK"
    assert client.separation(plan, "2 5").approaches == [factor | {"reused": "upper"}]
    [second] = client.check(plan, "5 100").approaches
    assert second == first | {"reused": "upper"}, second
    assert client.listing(f"PATH {rig}")[-1] == "20000.000 7000000.000 517420.508 10000.000 20.000"

    too_many = [f"{i} 0 0" for i in range(MAX_ROWS + 1)]
    refusal = client.ask("ADD x drilled 0 0 0 0 0", *too_many, "END")
    assert refusal == f"ERR too_many_rows limit={MAX_ROWS}", refusal
    for handle in (plan, rig):
        assert client.ask(f"REMOVE {handle}") == "OK"


def whole_surveys():
    """Each EXTEND lists the whole well again, up to the limit and beyond it."""
    client = Client()
    rows = [f"{i} 60 90" for i in range(2 * MAX_ROWS)]
    plan = client.add("plan planned 0 0 0 0 1", rows[:MAX_ROWS])
    rig = client.add("rig drilled 0 100 0 0 1", rows[:MAX_ROWS // 2])
    client.check(plan, "5 100")
    for count, reply, reused in [
        (2 * MAX_ROWS, f"ERR too_many_rows limit={MAX_ROWS}", "all"),
        (MAX_ROWS - 1, "OK", "upper"),
        (MAX_ROWS, "OK", "upper"),
        (MAX_ROWS, "OK", "all"),
        (MAX_ROWS + 1, f"ERR too_many_rows limit={MAX_ROWS}", "all"),
    ]:
        assert client.ask(f"EXTEND {rig}", *rows[:count], "END") == reply, count
        [approach] = client.check(plan, "5 100").approaches
        assert approach["reused"] == reused, (count, approach)
    assert client.listing("LIST")[1] == f"{rig} rig drilled 9999.000"


def timed(request, handle, verdict):
    started = time.monotonic()
    assert request(handle).verdict.startswith(f"VERDICT {verdict}")
    return time.monotonic() - started


def rechecks():
    """Long wells slant side by side, so that none can be ruled out by its envelope alone."""
    client = Client()
    rows = [f"{2 * i} 60 45" for i in range(MAX_ROWS - 50)]
    rigs = [client.add(f"rig-{i} drilled 0 {500 + 10 * i} 0 0 1", rows) for i in range(60)]
    depth = 2 * len(rows)

    # The short range and the low watch rule every neighbor out. The others measure all or most.
    for name, request, verdict in [
        ("short", lambda plan: client.check(plan, "5 5"), "clear"),
        ("long", lambda plan: client.check(plan, "5 5000"), "clear"),
        ("low", lambda plan: client.separation(plan, "1 1"), "clear"),
        ("high", lambda plan: client.separation(plan, "20 20 1001"), "conflict"),
    ]:
        plan = client.add(f"{name} planned 0 0 0 0 1", rows)
        first = timed(request, plan, verdict)
        for extended in ([], [plan], rigs, [plan] + rigs):
            times = []
            for _ in range(5):  # The best of several, since a busy machine may slow any one.
                depth += 1
                for handle in extended:
                    assert client.ask(f"EXTEND {handle}", f"{depth} 60 45", "END") == "OK"
                times.append(timed(request, plan, verdict))
            assert min(times) < first / 4, (name, len(extended), min(times), first)


def add_pad(pad):
    """Adds 100 wells of 3 km, which fan out from a ring of wellheads."""
    client = Client()
    handles = []
    for slot in range(100):
        azimuth = slot * 3.6
        north = pad // 10 * 3000 + 60 * math.cos(math.radians(azimuth))
        east = pad % 10 * 3000 + 60 * math.sin(math.radians(azimuth))
        rows = [f"{30 * i} {min(max(2 * (i - 10), 0), 50)} {azimuth:.1f}" for i in range(101)]
        handles.append(client.add(f"{pad}-{slot} drilled {north:.3f} {east:.3f} 0 0.3 2", rows))
    return handles


def full_field():
    with ThreadPoolExecutor(50) as pool:
        pads = list(pool.map(add_pad, range(MAX_WELLS // 100)))
        checks = list(pool.map(lambda i: Client().check(pads[55][i % 5], "5 100"), range(50)))
    for i, report in enumerate(checks):
        verdict = report.verdict
        assert verdict.startswith("VERDICT conflict") and verdict.endswith("unchecked=0"), verdict
        assert clearances(report) == clearances(checks[i % 5])

    client = Client()
    assert client.ask("ADD x drilled 0 0 0 0 0", "1 0 0", "END") == "ERR too_many_wells"
    assert len(client.listing("LIST")) == MAX_WELLS

    # With this range nothing is ruled out, so it shows that ruling out lost nothing.
    everything = clearances(client.check(pads[55][0], "5 100000"))
    assert len(everything) == MAX_WELLS - 1 and everything == sorted(everything)
    assert [clearance for clearance in everything if clearance < 100] == clearances(checks[0])


def watch_among_many():
    """In a full grid of upright wells, a watch of 5 takes in the same ones as a range of 100 m."""
    def add_row(row):
        client = Client()
        for i in range(100):
            client.add(f"{row}-{i} drilled {8 * row} {8 * i} 0 0.5 4", ["3000 0 0"])

    with ThreadPoolExecutor(10) as pool:
        list(pool.map(add_row, range(99)))

    # Each plan is new, so no comparison is reused. The best of several is taken, as in rechecks.
    client = Client()
    plans = [client.add(f"plan-{i} planned 404 404 0 0.5 4", ["3000 0 0"]) for i in range(5)]
    check_times, separation_times = [], []
    for plan in plans:
        check_times.append(timed(lambda h: client.check(h, "5 100"), plan, "conflict"))
        separation_times.append(timed(lambda h: client.separation(h, "1.5 5"), plan, "conflict"))
    assert min(separation_times) < 4 * min(check_times), (separation_times, check_times)

    report = client.separation(plans[0], "1.5 5")
    factors = report.approaches
    assert len(factors) == len(client.check(plans[0], "5 100").approaches) > 700
    assert report.verdict.endswith("unchecked=0 from=0.000"), report.verdict
    order = [(float(factor["factor"]), factor["name"]) for factor in factors]
    assert order == sorted(order)


def each_kind_of_request(spare, other):
    # A tight coil has about the most chords that a survey can.
    coil = [f"{2 * i} 90 {i * 179 % 360}" for i in range(MAX_ROWS)]
    client = Client()
    assert len(client.listing("LIST")) > 9000
    assert client.check(spare, "5 100").verdict.endswith("unchecked=0")
    assert client.ask(f"REMOVE {spare}") == "OK"
    handle = client.add("coil planned 0 0 0 0 0", coil[:-1])
    assert client.ask(f"EXTEND {handle}", coil[-1], "END") == "OK"
    assert client.ask(f"REPLACE {handle} coil planned 0 0 0 0 0", *coil[:-1], "END") == "OK"
    assert client.ask(f"EXTEND {handle}", *coil, "END") == "OK"
    assert client.ask(f"REPLACE {handle} {spare} planned 1 0 0 0 0", *coil, "END") == "OK"
    assert len(client.listing(f"PATH {handle}")) > 90_000

    # The coil comes back to this well on every turn.
    assert client.ask(f"REMOVE {other}") == "OK"
    client.add(f"{other} drilled 1 0 -50 0.05 0", ["100 0 0"])
    report = client.separation(handle, "20 20 1")
    assert len(report.approaches[0]["stretches"]) > 4000
    assert "unchecked=0" in report.verdict, report.verdict


def small_machine():
    """The wells fit in memory easily, but their paths don't. However the caches were filled, every
    kind of request still works."""
    with ThreadPoolExecutor(10) as pool:
        pads = list(pool.map(add_pad, range(MAX_WELLS // 100)))
    each_kind_of_request(*pads[0][0:2])

    client = Client()
    for handle in pads[55][:3]:
        assert client.check(handle, "5 100000").verdict.endswith("unchecked=0")
    each_kind_of_request(*pads[0][2:4])

    for pad in pads[1:]:
        assert client.check(pad[0], "5 100").verdict.endswith("unchecked=0")
    each_kind_of_request(*pads[0][4:6])

    for pad in pads[1:]:
        for numbers in ("20 20", "20 20 150"):
            assert "unchecked=0" in client.separation(pad[0], numbers).verdict
    each_kind_of_request(*pads[0][6:8])


def main():
    for scene, settings in [
        (longest_surveys, {}),
        (whole_surveys, {}),
        (rechecks, {}),
        (full_field, {}),
        (watch_among_many, {}),
        (small_machine, {"STET_MEMORY": "128M"}),
        (small_machine, {"STET_MEMORY": "256M"}),
    ]:
        with new_server(**settings):
            started = time.monotonic()
            scene()
            print(f"{scene.__name__}: {time.monotonic() - started:.1f} s")


if __name__ == "__main__":
    main()
