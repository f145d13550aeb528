# Notes

## Open questions about the spec
- **Does a correction also apply to later bearings?** We assume not: the station has mended its antenna, so only what it measured before is turned. Datagrams can be reordered, so each bearing says which calibration it was measured under.
- **Who may report or recalibrate?** The spec doesn't say, and a UDP sender is easy to forge. So every station and mapping client has a token.
- **Where are the stations?** A bearing carries no position, so the operator lists them in a file. A station can't move while the server runs.
- **Must anything survive a restart?** We assume not, since bearings only matter for one window.

## Rules that must always hold
1. A turned bearing is between 0 and 3599 tenths, and turning it back by the same correction restores it exactly.
2. A recalibration turns every bearing that its station has reported, exactly once, and nobody else's.
3. No fix that is served mixes one station's bearings from before and after a recalibration.
4. A fix is published only from at least two stations whose bearings cross at more than the set angle.
5. Bearings older than the window never contribute to a fix.
6. A fix that is served is never stale: it's the one that the bearings held at that moment give.
7. Nobody can report or recalibrate in another station's name.
