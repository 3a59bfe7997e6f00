# Notes

## Open questions
- **Which wells are neighbors?** Every drilled well on the server, so that a caller can't leave one out. Other plans aren't, since they're often alternatives for one well. To keep two plans apart, upload one as drilled.
- **Which model of uncertainty?** A sphere whose radius grows in proportion to measured depth, with figures that come with each survey. It isn't the ISCWSA ellipsoid, so give the figures for the longest axis, and include the hole's own radius.
- **What about sidetracks?** A sidetrack shares its upper hole with its parent, so it always conflicts with it. There's no way to excuse a neighbor or a range of depths.
- **Who may change a well?** The spec has no users, so anyone who can connect may. Nor is there a quota: a check of tightly coiled surveys that overlap can use four cores for its whole 30 s, even after its client has gone.
- **Should the server check its saved envelopes as it starts?** It trusts them, so a release that changes the math has to work them out again, or it could wrongly rule a well out. Checking would convert every survey at each start.
- **Should a survey that's too long also be told its offending row?** It's only read as far as row 10,001, so a fault below that gets `too_many_rows`.

## Rules that must always hold
1. My proposal is called clear only when every neighbor has been checked, or safely ruled out by distance.
2. A clearance is never more than the room that's really there, even between two rows of a survey.
3. Greater uncertainty never improves a clearance.
4. A survey whose depths don't strictly increase is refused, and I'm told the offending row.
5. A recheck that reuses earlier work gives me the answer that a check from scratch would.
6. I hear of the worst approach first.
7. Once I have a handle, that well isn't lost, whatever happens to the server.

## Other rules
- A well leaves its wellhead straight down, unless its survey has a row at depth 0. It ends at its last row, and nothing is projected ahead of that.
- A survey is refused if it has no row below depth 0, or turns by more than 179 degrees between two rows.
- If a survey has several faults, a row that can't be read is named before one that's out of order.
- An EXTEND with no rows gets `OK`, and changes nothing.
- A number may have an exponent, as in `1e3`.
- A name is unique, and is up to 64 printable ASCII characters. So an ADD that's sent twice gets `name_taken`, and LIST has its handle.
- A wellhead is within 100,000 km of the origin on each axis. `radius` and `growth` are from 0 to 1,000 m. A margin is at least 0, and a range is from the margin to 100 km.
- A check sees the wells as they were when it began. With no neighbors it's clear, and says `neighbors=0`.
- Each neighbor has one approach, its closest. Equal clearances are sent in order of name.
- Earlier work is kept only in memory, and the least recently used is dropped. That affects speed and `reused`, and no clearance. A REPLACE that corrects a row keeps less of it than an extension does.
- The server closes a connection after an unknown command or a blank line between requests, a line that's too long, five idle minutes, or a request that takes over a minute to arrive. A shutdown cuts off a check that's still running after about 3 s.
