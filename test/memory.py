#!/usr/bin/env python3
"""Runs the built server under memory limits. It has to serve every well that it accepts."""
from fields import any_full_field, fill, upright, verdict
from harness import MAX_WELLS, Client, new_server


def restart(limit, row_count, wells_sent, least_accepted, conflicts):
    with new_server(STET_MEMORY=limit) as server:
        wells = fill(upright(row_count), wells_sent)
        assert len(wells) >= least_accepted, len(wells)
        for end in (server.kill, server.stop):
            before = Client().check(wells[5], "5 100")
            assert before.verdict == verdict(wells, conflicts, near=6), before
            end()
            server.start(STET_MEMORY=limit)
            client = Client()
            assert len(client.listing("LIST")) == len(wells)
            assert client.check(wells[5], "5 100").without_reuse() == before.without_reuse()
            assert client.ask(f"REMOVE {wells.pop()}") == "OK"


def lowered_limit():
    with new_server() as server:
        wells = fill(upright(9000), most=1500)
        server.stop()
        complaint = server.fail_to_start(STET_MEMORY="128M")
        assert "needs more memory" in complaint, complaint

        # Earlier releases took all of these at 512M.
        for settings in ({"STET_MEMORY": "512M"}, {}):
            server.kill()
            server.start(**settings)
            assert len(Client().listing("LIST")) == 1500
            assert Client().check(wells[5], "5 100").verdict == verdict(wells, conflict=2, near=6)


def limit_asked_for():
    """The limit that a server asks for is enough to serve its wells, though not to add more."""
    with new_server() as server:
        wells = fill(upright(9000), most=400)
        server.stop()
        complaint = server.fail_to_start(STET_MEMORY="128M")
        assert "a limit of at least 152M" in complaint, complaint

        server.start(STET_MEMORY="152M")
        client = Client()
        report = client.check(wells[5], "5 100")
        assert report.verdict == "VERDICT conflict conflict=2 near=6 distant=391 unchecked=0"
        reply = client.ask("ADD w400 drilled 12000 0 0 0.3 2", *upright(9000), "END")
        assert reply == "ERR not_saved", reply
        assert client.ask(f"REMOVE {wells[399]}") == "OK"


def full_server():
    with new_server(STET_MEMORY="128M") as server:
        wells = fill(upright(9000))
        for _ in range(2):
            client = Client()
            assert client.check(wells[5], "5 100").verdict == verdict(wells, conflict=2, near=6)
            ending = client.separation(wells[5], "1.5 5").verdict
            assert ending == verdict(wells, conflict=2, near=9) + " from=0.000"
            assert len(client.listing(f"PATH {wells[5]}")) == 9001
            assert client.ask(f"EXTEND {wells[6]}", "9001 0 0", "END") in ("OK", "ERR not_saved")

            # Changes that need no more room aren't refused.
            assert client.ask(f"EXTEND {wells[7]}", *upright(9000), "END") == "OK"
            correction = f"REPLACE {wells[50]} w50 drilled 1500 1 0 0.3 2"
            assert client.ask(correction, *upright(9000), "END") == "OK"
            server.kill()
            server.start(STET_MEMORY="128M")

        client = Client()
        for handle in wells[-20:]:
            assert client.ask(f"REMOVE {handle}") == "OK"
        assert client.ask(f"EXTEND {wells[6]}", "9001 0 0", "END") == "OK"


if __name__ == "__main__":
    restart(limit="128M", row_count=9000, wells_sent=250, least_accepted=150, conflicts=2)
    restart(limit="256M", row_count=600, wells_sent=MAX_WELLS, least_accepted=5000, conflicts=0)
    restart(limit="512M", row_count=9000, wells_sent=1500, least_accepted=1000, conflicts=2)
    lowered_limit()
    limit_asked_for()
    full_server()
    any_full_field(limit="32M", client_count=2)
    any_full_field(limit="64M", client_count=4)
    any_full_field(limit="128M", client_count=8)
