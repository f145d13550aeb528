# Notes

## Open questions about the spec
None.

## Rules that must always hold
1. A turned bearing is between 0 and 3599 tenths, and turning it back by the same correction restores it exactly.
2. A recalibration turns every bearing that its station has reported, used or not, exactly once, and nobody else's. It moves none. So while the server runs, a repeat of an accepted one never turns a bearing, however late it comes. Nor does one with the same time and correction turn a held bearing, under another number or as a `next`.
3. No fix that is served mixes one station's bearings from before and after a recalibration.
4. The number in the `ok` to a `next` is the calibration that its correction led to.
5. A recalibration over 2 s ahead of the server's clock is refused. One that's refused, for any reason, changes nothing and uses no number up.
6. A valid bearing is accepted, and its station's others are kept. A mobile station's from 0, 0 isn't valid, and is never held.
7. Bearings older than the window never contribute to a fix, and no time that a request gives can push bearings out of the window.
8. A mobile station's bearing counts in one line at most, which starts within 25 m of where it was taken, give or take 1%. The order in which its bearings arrive doesn't change its stops, except that of two with the same time, the one that arrives last is held.
9. A fix is published only from at least two stations whose bearings cross at more than the set angle, so one station alone never gives a fix, however it moves. If two stations alone would give a fix, there is one, whatever the others report.
10. With at least 4 lines from at most 16 stations, if all of them agree, or all but one, the fix comes from lines that agree. So it does if 4 to 16 stations have lines, and all but one station's agree. None is left out if they all agree.
11. A fix's position and ellipse come from just the lines that it lists, and the fit has settled there.
12. The ellipse holds the transmitter at least 90 times in 100 in each hunt of src/hunts.tests: near a station, inside the network, and far outside it.
13. A reply or a push is never stale: it has the fix that the bearings held at that moment give, on the frequency that it names. Its `seq` is higher than those before it, and never behind the server's clock, in microseconds since 1970.
14. Every fix is under 4,096 bytes.
15. Nobody can act in another's name: to report, to recalibrate, or to end or shorten a watch.

## Other rules that a user would notice
- A fixed station or a stop has no line if its bearings are scattered by more than about 67 degrees. Such a stop is still one of the four.
- The fit weights each line by its station's accuracy, its scatter and its range, so near and steady stations count for more. A range under 100 m counts as 100 m. The ellipse grows if three or more lines disagree by more than that explains.
- The fix is the point with the least weighted sum of squared distances to the lines, where the ranges are to that same point (Stansfield's fit). Lines that disagree badly can have more than one such point, and then the server gives the first that it finds.
- The ellipse is centered on the fix. It's the one that the fit gives, enlarged if need be to hold each place that explains the bearings within 2 standard deviations of the best. That margin grows too if lines disagree, to at most twice as much.
- The crossing angle is the smaller one where two lines meet, rounded to a tenth. So stations that face each other give no fix.
- Lines have to cross ahead of both stations, within 10,000 km.
- Sums of squared misses are rounded to six decimal places, so that a tie isn't broken by rounding errors. Names are ordered by their bytes, so capitals come first.
- If there's no stray line or station to leave out, then while any line has the fit behind it, the one that faces furthest away is left out, and the rest are fitted again.
- If the lines that remain don't cross, or their fit doesn't settle, the fix is from just two that do cross, from different stations: the first such pair in the order of `lines`, going by the later of the two and then by the earlier. One of them may be a stray, since a doubtful fix is better than none.
- Frequencies match only if they're equal to the hertz.
- A bearing that's exactly as old as the window still counts. If the server's clock is set back, bearings that are then over 2 s ahead are dropped.
- A bearing replaces one with the same station, frequency and time, position and all. A mobile station's unused bearings count toward its 600.
- A bearing that arrives after the recalibration that followed it is turned then. One that missed two is refused, and so is one that arrives before its own recalibration.
- While none of a station's bearings is held, the server takes its calibration number from any bearing that's newer than the last change of that number. A recalibration may then skip numbers, but never lowers it.
- If the server took a number from a bearing, the recalibration with that number turns no held bearing. So it's refused if a bearing from before its time is held, and the station has to send it again in turn. It's never `already-applied`, and can get `ok` though an earlier number had its time and correction. If it's no later than one that has taken effect, by time and then by number, it counts as a repeat, and its correction isn't used for bearings that arrive late.
- A repeat of the recalibration that led to a station's current calibration gets `ok`. Any other that's out of turn, and that the two lines above don't allow, is `wrong-calibration`. No repeat is logged.
- A mobile entry whose latitude or longitude is `null` is refused, like one that gives a number.
- A station's name has at most 16 characters, so that a fix fits in one datagram. The largest is about 3,500 bytes, which a network may have to send in three fragments.
- The clock is read once for a reply, or for a whole round of pushes, just before the fixes are. That's the time that `seq` keeps up with.
- Anyone with a token may query and watch every frequency.
- Clients that watch a frequency from the same address and port get one push between them, until the last of their watches ends.
