# Notes

## Open questions
- **Which wells are neighbors?** Every drilled well on the server, so that a caller can't leave one out. Other plans aren't, since they're often alternatives for one well. To keep two plans apart, upload one as drilled.
- **Which model of uncertainty?** A sphere whose radius grows in proportion to measured depth, with figures that come with each survey. It isn't the ISCWSA ellipsoid, so give the figures for the longest axis, and include the hole's own radius.
- **What about sidetracks?** A sidetrack shares its upper hole with its parent, so it always conflicts with it. There's no way to excuse a neighbor or a range of depths.
- **Who may change a well?** The spec has no users, so anyone who can connect may.

## Rules that must always hold
1. My proposal is called clear only when every neighbor has been checked, or safely ruled out by distance.
2. A clearance is never more than the room that's really there, even between two rows of a survey.
3. Greater uncertainty never improves a clearance.
4. A survey whose depths don't strictly increase is refused, and I'm told the offending row.
5. A recheck that reuses earlier work gives me the answer that a check from scratch would.
6. I hear of the worst approach first.
7. Once I have a handle, that well isn't lost, whatever happens to the server.
