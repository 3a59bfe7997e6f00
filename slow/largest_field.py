#!/usr/bin/env python3
"""Repeats checks among 10,000 of the longest wells. It takes a few minutes, and about 4 GB.

    stet build && PROGRAM=tmp/main PORT=9000 slow/largest_field.py
"""
import sys
import time
from concurrent.futures import ThreadPoolExecutor
from pathlib import Path

sys.path.append(str(Path(__file__).resolve().parents[1] / "test"))
from harness import MAX_WELLS, Client, new_server

SURVEY = "\n".join(f"{depth} {min(depth / 50, 60)} 45" for depth in range(2, 20_000, 2))


def add_line(line):
    client = Client()
    return [
        client.add(f"w{100 * line + i} drilled {300 * i} {300 * line} 0 0.3 2", [SURVEY])
        for i in range(100)
    ]


def timed(request):
    started = time.monotonic()
    return Client().report(request).without_reuse(), time.monotonic() - started


def main():
    with new_server():
        with ThreadPoolExecutor(4) as pool:
            wells = sum(pool.map(add_line, range(MAX_WELLS // 100)), [])

        requests = {
            f"CHECK {wells[5050]} 5 100": "near=0 distant=9999 unchecked=0",
            f"SEPARATION {wells[5050]} 1.5 5": "near=10 distant=9989 unchecked=0 from=0.000",
        }
        first_times = {}
        for request, counts in requests.items():
            first, first_times[request] = timed(request)
            second, seconds = timed(request)
            print(f"{request}: {first_times[request]:.2f} s, and then {seconds:.2f} s")
            assert first.verdict == f"VERDICT clear conflict=0 {counts}", first.verdict
            assert second == first and seconds < first_times[request] / 4

        assert Client().ask(f"EXTEND {wells[5050]} tied", SURVEY, "20000 60 45", "END") == "OK"
        for request, counts in requests.items():
            report, seconds = timed(request)
            print(f"{request}: {seconds:.2f} s after an EXTEND")
            assert report.verdict == f"VERDICT clear conflict=0 {counts}", report.verdict


if __name__ == "__main__":
    main()
