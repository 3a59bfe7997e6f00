# Reviews

## 2027-01-08, at 8a6b566
Two bugs, both under a memory limit. The program itself gave no wrong clearance, factor or verdict, and lost no well.

**Tried,** on the built server:
- About 18,000 random CHECKs and SEPARATIONs against a separate model of the curves and distances, among ADDs, EXTENDs with repeated rows, REPLACEs, REMOVEs and kills. They included sidetracks, legs of 1 mm and sharp turns. Paths, scores, stretches, order and verdicts all agreed.
- Odd numbers and names, CR LF, a missing END, lines of 256 and 257 bytes, an HTTP request, the grid's corners, and a request that stalls.
- 16 clients adding and extending through kills and shutdowns, and up to 300 checks at once.
- A log that's cut short, altered or missing, a data folder that's linked or swapped while in use, a second server on it, and writes that fail.
- Filling a server under several memory limits, and restarting it.

### Bug 1: after a restart, a server can't serve the wells that it accepted
**Input.** Start a new server with `STET_MEMORY=512M`. For each i from 0 to 1499, send `ADD w{i} drilled {30 × i} 0 0 0.3 2`, with the rows `1 0 0`, `2 0 0` and so on to `9000 0 0`. All get `OK`, and `CHECK w5 5 100` (by its handle) ends `VERDICT conflict conflict=2 near=6 distant=1491 unchecked=0`. Stop the server with SIGTERM, and start it again with the same folder and limit.

**Right answer.** The same CHECK gives the same lines. The wells and the limit haven't changed, and rules 5 and 7 of NOTES.md promise the same answer and the same wells after a restart.

**What it did.** It prints `listening`, and logs `the limit is 512 MB. Data and code now use 569 MB`. Then it answers nothing: not CHECK, LIST, EXTEND or ADD, and not REMOVE (no reply in 60 s), so no client can make room. Another restart is the same. With `STET_MEMORY=1G`, all the wells are there and the CHECK is right.

The server needn't be full, since this one takes 1,695 such wells. Each of these also answered before its restart:

| Limit | Wells | Rows in each | After the restart |
|-|-|-|-|
| 512M | 1,200 | 9,000 | CHECK, LIST and EXTEND get a closed connection, and ADD gets `ERR not_saved` |
| 256M | 10,000 | 600 | the same |
| 128M | 250 | 9,000 | CHECK and EXTEND get a closed connection |
| 512M | 1,000 | 9,000 | fine |
| 512M | 1,968 (full) | 8,000 | fine |

### Bug 2: a small server accepts wells until it can't check them
**Input.** Start a new server with `STET_MEMORY=128M`, and add the wells of bug 1 until one gets `ERR not_saved`, which is the 423rd. Without a restart, send `CHECK w5 5 100`, or `EXTEND w6 / 9001 0 0`.

**Right answer.** Eight approaches and a verdict, as a full server gives at 256M, or at 128M with wells of 8,000 rows. At worst it's `VERDICT unfinished`, which README.md gives for an overloaded server. The EXTEND gets `OK` or one `ERR` line.

**What it did.** The CHECK sends `CHECKING …` and closes the connection, every time, even after a REMOVE. The EXTEND closes it with no reply. The log says `task stopped: Memory`. A CHECK among wells of 10,000 rows does the same.

### For the owner to decide
Each of these follows from README.md or NOTES.md, but could hurt a user.
1. **A log that's cut short after a crash can turn a conflict into `clear`.** With a plan, 20 far wells and then one 1 m from the plan, I killed the server and cut `state.1` to half of its data, as a bad copy might. It started, even with `DATA_THERE=1`, logged only that it was dropping 25 bytes, and said `VERDICT clear` with 9 neighbors. After a clean shutdown, it refuses such a log. This is the store's way of recovering. Should README.md tell users to copy only a stopped server's folder, or to use the backup tool?
2. **An EXTEND that's sent again undoes a correction.** Send `EXTEND rig / 400 0 0 / 500 30 0`, REPLACE the well to drop the row at 500, and send the same EXTEND. It gets `OK`, and the row is back. Rule 11 says that sending it again changes nothing, and NOTES.md makes this exception.
3. **A whole survey that starts with `0 0 0` is refused** with `depth_not_increasing row=1`, if the well was uploaded without that row. The path would be the same, and the ticket's aim was to stop trimming by hand.
4. **Reuse drops to nothing once one check outgrows the cache.** On a platform of 150 wells of 9,989 rows, a repeated CHECK took 0.035 s against 0.6 s. With 300, every repeat said `reused=nothing` for every neighbor, and took 0.9 to 1 s against 1.4 s. A repeated SEPARATION took 1.4 s against 1.6 s, where NOTES.md promises a fraction.
5. **Two plans on the same line are both `clear`,** since a planned well is nobody's neighbor. The reply doesn't hint at the other plan.
