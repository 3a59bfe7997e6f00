# Notes

## Open questions
None.

## Rules that must always hold
1. My proposal is called clear only when every neighbor has been checked, or safely ruled out by distance.
2. A clearance is never more than the room that's really there, even between two rows of a survey.
3. Greater uncertainty never improves a clearance.
4. A survey whose depths don't strictly increase is refused, and I'm told the offending row.
5. Whatever was asked before, with whatever numbers, I get the answer that a fresh server would give, apart from `reused`.
6. I hear of the worst approach first.
7. Once I have a handle, that well isn't lost, whatever happens to the server.
8. SEPARATION tells me clear only if no counted part of my well has a factor below the limit with any neighbor. Every such part lies in a stretch, unless that neighbor is unchecked.
9. A factor is never more than the true one, and greater uncertainty never raises it or shortens a stretch.
10. My well ends up the same whether I EXTEND it by only its new rows, those with their tie-in, or its whole survey.
11. Once an EXTEND has been accepted, sending it again changes nothing.
12. An EXTEND never changes or removes a saved row.
13. A tied EXTEND only adds rows directly after a tie-in that I sent and the well ended with.
14. Once a change has got `OK`, nothing that was answered before I sent it can undo it, even after a restart.
15. A server can serve every well that it has accepted, before and after a restart with the same memory limit.

## Other rules
- No neighbor can be excused. A sidetrack always conflicts with its parent in a CHECK, so it's judged by SEPARATION, with a `from` below where the two part. To keep two plans apart, upload one as drilled.
- The uncertainty is a sphere and not the ISCWSA ellipsoid, so give the figures for the longest axis, and include the hole's own radius.
- Anyone who can connect may change any well, and there's no quota. A check of tight coils that overlap can use four cores for its whole 30 s, even after its client has gone.
- Saved envelopes are trusted at startup, so a release that changes the math has to work them out again.
- A survey is only read as far as row 10,001, so a fault below that gets `too_many_rows`.
- A well leaves its wellhead straight down, unless its survey has a row at depth 0. It ends at its last row, and nothing is projected ahead of that.
- A survey is refused if it has no row below depth 0, or turns by more than 179 degrees between two rows.
- If a survey has several faults, a row that can't be read is named before one that's out of order.
- An EXTEND with no new rows, or none at all, saves nothing, and gets `OK` on a healthy disk. While the disk is failing or full, it may get `not_saved` or `maybe_saved`.
- An EXTEND is compared with the rows that are saved now. If a REPLACE has cut the well back, an earlier EXTEND that's sent again adds its rows again. `0 0 0` is only passed over if it was uploaded as a row.
- A number may have an exponent, as in `1e3`.
- A name is unique, and is up to 64 printable ASCII characters. So an ADD that's sent twice gets `name_taken`, and LIST has its handle.
- A wellhead is within 100,000 km of the origin on each axis. `radius` and `growth` are from 0 to 1,000 m. A margin is at least 0, and a range is from the margin to 100 km.
- A check sees the wells as they were when it began. With no neighbors it's clear, and says `neighbors=0`.
- Each neighbor has one approach, its closest. Equal clearances are sent in order of name.
- A chord that `from` falls within counts whole, so a stretch or a FACTOR line's `depth` may be up to 5 m above `from`.
- Earlier work is kept only in memory, and the least recently used is dropped. That affects speed and `reused`, and no clearance or factor. A REPLACE that corrects a row keeps less of it than an extension does.
- The rows that an EXTEND repeats don't affect what a recheck reuses. A neighbor that was ruled out by distance had no comparison to keep, so it says `reused=nothing` when an EXTEND brings it within the range or the watch.
- CHECK and SEPARATION share the caches' memory, but neither builds on the other's comparisons. SEPARATION keeps its work for each `limit` and `from`, whatever the `watch`.
- A SEPARATION that's repeated, or follows an EXTEND, takes a fraction of the first one's time, unless it outgrows the caches. Among 10,000 wells, a watch of 5 takes about as long as a CHECK that reports as many neighbors.
- A check or a PATH keeps its share of memory until its reply has been sent. So on a full server, a client that's slow to read a long reply can hold up the others.
- A server that isn't full may still be short of memory, as when a slow check holds many surveys that have since changed. An ADD, an EXTEND with new rows or a REPLACE then waits up to 5 s, and gets `not_saved` if none comes free.
- A server starts with up to a sixteenth of its limit more than it would accept, and then refuses to grow.
- The server closes a connection after an unknown command or a blank line between requests, a line that's too long, five idle minutes, or a request that takes over a minute to arrive. A shutdown cuts off a check that's still running after about 3 s.
