# Reviews

## 2027-01-08, at 8a6b566
Two bugs, both under a memory limit. The program itself gave no wrong clearance, factor or verdict, and lost no well.

**Tried,** on the built server:
- About 18,000 random CHECKs and SEPARATIONs against a separate model of the curves and distances, among ADDs, EXTENDs with repeated rows, REPLACEs, REMOVEs and kills. They included sidetracks, legs of 1 mm and sharp turns. Paths, scores, stretches, order and verdicts all agreed.
- Odd numbers and names, CR LF, a missing END, lines of 256 and 257 bytes, an HTTP request, the grid's corners, and a request that stalls.
- 16 clients adding and extending through kills and shutdowns, and up to 300 checks at once.
- A log that's cut short, altered or missing, a data folder that's linked or swapped while in use, a second server on it, and writes that fail.
- Filling a server under several memory limits, and restarting it.

### Bug 1: after a restart, a server can't serve the wells that it accepted
**Input.** Start a new server with `STET_MEMORY=512M`. For each i from 0 to 1499, send `ADD w{i} drilled {30 × i} 0 0 0.3 2`, with the rows `1 0 0`, `2 0 0` and so on to `9000 0 0`. All get `OK`, and `CHECK w5 5 100` (by its handle) ends `VERDICT conflict conflict=2 near=6 distant=1491 unchecked=0`. Stop the server with SIGTERM, and start it again with the same folder and limit.

**Right answer.** The same CHECK gives the same lines. The wells and the limit haven't changed, and rules 5 and 7 of NOTES.md promise the same answer and the same wells after a restart.

**What it did.** It prints `listening`, and logs `the limit is 512 MB. Data and code now use 569 MB`. Then it answers nothing: not CHECK, LIST, EXTEND or ADD, and not REMOVE (no reply in 60 s), so no client can make room. Another restart is the same. With `STET_MEMORY=1G`, all the wells are there and the CHECK is right.

The server needn't be full, since this one takes 1,695 such wells. Each of these also answered before its restart:

| Limit | Wells | Rows in each | After the restart |
|-|-|-|-|
| 512M | 1,200 | 9,000 | CHECK, LIST and EXTEND get a closed connection, and ADD gets `ERR not_saved` |
| 256M | 10,000 | 600 | the same |
| 128M | 250 | 9,000 | CHECK and EXTEND get a closed connection |
| 512M | 1,000 | 9,000 | fine |
| 512M | 1,968 (full) | 8,000 | fine |

### Bug 2: a small server accepts wells until it can't check them
**Input.** Start a new server with `STET_MEMORY=128M`, and add the wells of bug 1 until one gets `ERR not_saved`, which is the 423rd. Without a restart, send `CHECK w5 5 100`, or `EXTEND w6 / 9001 0 0`.

**Right answer.** Eight approaches and a verdict, as a full server gives at 256M, or at 128M with wells of 8,000 rows. At worst it's `VERDICT unfinished`, which README.md gives for an overloaded server. The EXTEND gets `OK` or one `ERR` line.

**What it did.** The CHECK sends `CHECKING …` and closes the connection, every time, even after a REMOVE. The EXTEND closes it with no reply. The log says `task stopped: Memory`. A CHECK among wells of 10,000 rows does the same.

### For the owner to decide
Each of these follows from README.md or NOTES.md, but could hurt a user.
1. **A log that's cut short after a crash can turn a conflict into `clear`.** With a plan, 20 far wells and then one 1 m from the plan, I killed the server and cut `state.1` to half of its data, as a bad copy might. It started, even with `DATA_THERE=1`, logged only that it was dropping 25 bytes, and said `VERDICT clear` with 9 neighbors. After a clean shutdown, it refuses such a log. This is the store's way of recovering. Should README.md tell users to copy only a stopped server's folder, or to use the backup tool?
2. **An EXTEND that's sent again undoes a correction.** Send `EXTEND rig / 400 0 0 / 500 30 0`, REPLACE the well to drop the row at 500, and send the same EXTEND. It gets `OK`, and the row is back. Rule 11 says that sending it again changes nothing, and NOTES.md makes this exception.
3. **A whole survey that starts with `0 0 0` is refused** with `depth_not_increasing row=1`, if the well was uploaded without that row. The path would be the same, and the ticket's aim was to stop trimming by hand.
4. **Reuse drops to nothing once one check outgrows the cache.** On a platform of 150 wells of 9,989 rows, a repeated CHECK took 0.035 s against 0.6 s. With 300, every repeat said `reused=nothing` for every neighbor, and took 0.9 to 1 s against 1.4 s. A repeated SEPARATION took 1.4 s against 1.6 s, where NOTES.md promises a fraction.
5. **Two plans on the same line are both `clear`,** since a planned well is nobody's neighbor. The reply doesn't hint at the other plan.

## 2027-01-08, second review, at c1d724b
One bug, on a failing disk. The code is the same as in the review above, so its two bugs and five questions are still open.

**Tried,** on the built server, where that review didn't look:
- Syncs and truncations that fail, with further requests during the failure, and then a restart.
- Ten hand-overs by `STET_TAKE_OVER`, and five kills while the log was being rewritten, with eight clients at work. None of their confirmed changes was lost.
- 300 wells saved by the first release (9ef18f5). They gave the same CHECKs as they did there, and the same SEPARATIONs as on a new server.
- The largest field, 10,000 wells of 10,000 rows, with no memory limit. Every well was extended, and all were there 7 s after a kill.
- Thousands of SEPARATIONs with different wells and `from`, at 64M and 128M.
- 30 checks of overlapping coils at once. Each ended `unfinished` at 30 s, and other requests took a few milliseconds meanwhile.
- 3,000 clients among 10,000 parallel laterals, a reader that pauses for 40 s, pipelined requests, a half-closed connection, and exponents that overflow.

### Bug 3: an EXTEND gets `OK` on a failing disk, and its rows are gone after a restart
**Input.** On a new server, add these. `CHECK plan 5 50` has `rig` as a conflict, at 0.770.

    plan planned 0 0 0 0.3 2 / 0 0 0 / 1000 90 90 / 2000 90 90
    rig drilled -6 1300 0 0.3 2 / 200 0 0 / 400 0 0 / 620 0 0 / 650 0 0 / 680 0 0

1. Make the disk fail, with `strace -f -o /dev/null -p PID -e inject=fsync,fdatasync,ftruncate:error=EIO`.
2. Send an older file, as in the ticket: `REPLACE rig rig drilled -6 1300 0 0.3 2 / 200 0 0 / 400 0 0`. It gets `ERR maybe_saved`.
3. To be sure that the well is whole, send `EXTEND rig / 200 0 0 / 400 0 0 / 620 0 0 / 650 0 0 / 680 0 0`.
4. Stop the server, by SIGTERM or SIGKILL, and start it on the same folder without the fault. Send LIST, and the same CHECK.

**Right answer.** Either the EXTEND gets `ERR not_saved` or `ERR maybe_saved`, or it gets `OK` and `rig` is still at 680.000 and a conflict. It was sent after the REPLACE had been answered, so the well ends at 680 m whether or not the REPLACE was saved. README.md says that a confirmed EXTEND survives a failing disk. NOTES.md lets an EXTEND with no new rows get `OK` on a full disk, but there its rows are safely saved.

**What it did.** The EXTEND gets `OK`. After the restart, LIST has `rig` at 400.000, and the CHECK ends `VERDICT clear conflict=0 near=0 distant=1 unchecked=0`. The new server logs no warning of it, even with `DATA_THERE=1`.

With `REMOVE rig` as step 2, the EXTEND also gets `OK`, and the whole well is gone. It's the same if every write after the first fails too, as when a disk turns read-only. Nothing was lost if only the syncs failed, or if the disk recovered 3 s before the stop.

### For the owner to decide
These go on from the five above. Each follows from README.md or NOTES.md, but could hurt a user.

6. **An EXTEND that skips a file is accepted, and can hide a collision.** Add `plan planned 0 100 0 0.3 2 / 3000 0 0` and `rig drilled 0 0 0 0.3 2 / 1000 0 0`. The rig's next file is `1000 0 0 / 1100 20 90 / 1300 20 90 / 1400 0 0`, and its last is `1400 0 0 / 1700 0 0`. Sent in order, they make `CHECK plan 5 200` a conflict, with `distance=0.000`. If the last is sent first, it gets `OK`, and the CHECK is `clear` at 92.570. The skipped file is then refused, until a REPLACE. The server can't tell an unknown tie-in from a new row. Should a client be able to say that its first row is a tie-in, or be told how many rows were passed over?
7. **A file that starts at a tie-in is also accepted as a whole well.** A REPLACE of that `rig` by its last file alone gets `OK`, and turns the same conflict into `clear`, since the 1,400 m above its first row are filled in from the wellhead. Should a first row that deep be refused, unless there's a row at depth 0?
8. **A stranger can remove a neighbor, and nothing logs it.** A second connection took `rig`'s handle from LIST and removed it, and the conflict became `clear`. Having no sign-in is settled. Should a REMOVE or a REPLACE leave a line in the log?
9. **Question 4 also affects checks that report nobody.** I put 10,000 wells on a square grid of 300 m, each of 9,999 rows and 20 km, building to 60 degrees at azimuth 45. A `CHECK … 5 100` of the middle one had no approaches, and took 19 s, and then 16 s when repeated. A `SEPARATION … 1.5 5` with ten near neighbors took 17.6 s, and then 17.5 s, where NOTES.md promises a fraction. On a machine half as fast, these would run past the 30 s limit.
