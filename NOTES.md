# Notes

## Open questions
None.

## Rules that must always hold
1. My proposal is called clear only when every neighbor has been checked, or safely ruled out by distance, and no counted part of it falls short of the margin or the limit. In a SEPARATION, every part that does fall short lies in a stretch, unless that neighbor is unchecked.
2. A clearance or a factor is never more than the true one, even between two rows of a survey. Greater uncertainty never raises either, or shortens a stretch.
3. A survey whose depths don't strictly increase is refused, and I'm told the offending row.
4. Whatever was asked before, with whatever numbers, I get the answer that a fresh server would give, apart from `reused`.
5. I hear of the worst approach first.
6. Once a change has got `OK`, it isn't lost, whatever happens to the server. Nothing that was answered before I sent it can undo it, even after a restart.
7. An EXTEND only adds the rows that my well lacks, and never changes or removes a saved one. So the well ends up the same whether I send only its new rows, those with their tie-in, or its whole survey. Sending an accepted EXTEND again changes nothing, unless there was a REPLACE in between: if that cut the well back, the EXTEND may add its rows again.
8. A tied EXTEND only adds rows directly after a tie-in that I sent and the well ended with.
9. A server can serve every well that it has accepted, before and after a restart with the same memory limit.

## Other rules
### Wells
- A name is up to 64 printable ASCII characters. An ADD that's sent twice gets `name_taken`, and LIST has its handle.
- A wellhead is within 100,000 km of the origin on each axis. `radius` and `growth` are from 0 to 1,000 m.
- The uncertainty isn't the ISCWSA ellipsoid, so give the figures for the longest axis, and include the hole's own radius.
- A well leaves its wellhead straight down, unless its survey has a row at depth 0. It ends at its last row, and nothing is projected ahead of that.
- A survey is refused if it has no row below depth 0. An EXTEND may have no rows at all, and only passes over `0 0 0` if that's a saved row.
- If a survey has several faults, a row that can't be read is named before one that's out of order. A fault below row 10,001 gets `too_many_rows`.

### Checks
- A margin is at least 0, and a range is from the margin to 100 km.
- A check with no neighbors is clear, and says `neighbors=0`.
- No neighbor can be excused. A sidetrack always conflicts with its parent in a CHECK, so it's judged by SEPARATION, with a `from` below where the two part. To keep two plans apart, upload one as drilled.
- A stretch or a FACTOR line's `depth` may be up to 5 m above `from`.

### Reuse
- Earlier work is kept only in memory, and the least recently used is dropped. A REPLACE that corrects a row keeps less of it than an extension does.
- A neighbor that was ruled out by distance had no comparison to keep, so it says `reused=nothing` when it first comes within the range or the watch.
- CHECK and SEPARATION share the caches' memory, but neither builds on the other's comparisons. CHECK keeps its work whatever the margin and the range. SEPARATION keeps its work for each `limit` and `from`, whatever the `watch`.

### The server
- There's no quota. A check of tight coils that overlap can use four cores for its whole 30 s, even after its client has gone.
- A check or a PATH keeps its share of memory until its reply has been sent. So on a full server, a client that's slow to read a long reply can hold up the others.
- A server that isn't full may still be short of memory, as when a slow check holds many surveys that have since changed. An ADD, an EXTEND with new rows or a REPLACE then waits up to 5 s, and gets `not_saved` if none comes free.
- A server starts with up to a sixteenth of its limit more than it would accept, and then refuses to grow.
- Commands are in upper case. Any number of spaces or tabs may surround a word, and a line may end in CR LF. A blank line among a survey's rows is a `bad_row`.
- The server closes a connection after an unknown command or a blank line between requests, a line that's too long, five idle minutes, or a request that takes over a minute to arrive. A shutdown cuts off a check that's still running after about 3 s.
