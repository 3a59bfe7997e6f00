#!/usr/bin/env python3
"""More of test/memory.py, which would take over a minute with these.

    stet build && PROGRAM=tmp/main PORT=9000 slow/memory_pressure.py
"""
import sys
from pathlib import Path

sys.path.append(str(Path(__file__).resolve().parents[1] / "test"))
from fields import any_full_field, fill, upright, verdict
from harness import MAX_WELLS, Client, new_server


def refill():
    """Long wells take the place of short ones, whose memory isn't all freed at once."""
    with new_server(STET_MEMORY="128M"):
        client, wells = Client(), fill(upright(9000), most=20)
        short = fill(upright(300), first=20)
        for i, handle in enumerate(short):
            if i % 4 > 0:
                assert client.ask(f"REMOVE {handle}") == "OK"
        wells += fill(upright(9000), first=MAX_WELLS)
        assert len(wells) >= 150, len(wells)
        report = Client().check(wells[5], "5 100")
        assert report.verdict == verdict(wells + short[::4], conflict=2, near=6)


def stalled_check():
    """A check that isn't being read holds the old surveys, while every well is extended."""
    with new_server(STET_MEMORY="128M"):
        wells, stalled, client = fill(upright(300)), Client(), Client()
        assert client.ask(f"REMOVE {wells.pop()}") == "OK"  # to make room for the new rows
        assert stalled.ask(f"CHECK {wells[4000]} 5 100000").startswith("CHECKING ")
        for handle in wells:
            reply = client.ask(f"EXTEND {handle}", "301 0 0", "END")
            if reply == "ERR not_saved":
                break
            assert reply == "OK", reply
        while not stalled.read().startswith("VERDICT "):
            pass
        assert client.ask(f"EXTEND {wells[-1]}", "301 0 0", "END") == "OK"


if __name__ == "__main__":
    refill()
    stalled_check()
    any_full_field(limit="256M", client_count=8)
