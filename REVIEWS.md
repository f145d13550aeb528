# Reviews
Each review gives the program as it was then. All three bugs in the ellipse have since been mended, and so have the late copy of a guessed number, the `seq` that stayed low and the car at 0, 0. README.md gives the other gaps.

## 2027-01-07, at 626fe42
One bug was found. Everything below was seen with the built server, over UDP. Unless it says otherwise, the stations are those of example/hunt.json, the options are the defaults, and T is now.

### Bug: the 95% ellipse misses up to half the time when a car drives toward the transmitter
The transmitter is at 52.1, 5.1. A car starts 2 km north of it, and takes a bearing every 500 m as it follows the signal. No bearing is out by more than 1.2 times its station's accuracy. All are on 7000 in calibration 0, a millisecond or more apart, in this order:

| Station | Angle | Taken at | True angle |
|-|-|-|-|
| hill | 889 | | 899 |
| pier | 5 | | 0 |
| car | 1749 | 52.117957 5.098325 | 1767 |
| car | 1761 | 52.113478 5.098976 | 1773 |
| car | 1761 | 52.108992 5.099474 | 1779 |
| car | 1821 | 52.104506 5.099972 | 1798 |

**What it did.** Until the last bearing, the ellipse holds the transmitter. Then a query gives `lat=52.104311 lon=5.099963 major=338 minor=9 axis=18`, with all six lines. That's 22 m in front of the car and 479 m from the transmitter, which would take an ellipse 2.4 times the size. So the hunters are told that they've all but arrived.

One stop is enough. hill's 882, pier's 0 and the car's 1820 from 52.1045, 5.1 give `lat=52.103701 lon=5.099955 major=881 minor=9 axis=20`, which would have to be twice the size.

It isn't bad luck. Each row below is 4,000 hunts from random directions, in which every bearing has its own independent normal error, of just its station's accuracy:

| The car's stops | Ellipses that hold the transmitter |
|-|-|
| None | 95% |
| One, 500 m away | 89% |
| 1,000 and 500 m away, on a straight road to it | 83% |
| 2,000, 1,500, 1,000 and 500 m away, on such a road | 71% |
| The same, with two more fixed stations, so that four surround it | 75% |
| Four, from 2,000 m away, driving 500 m along each bearing to the next | 55% |

In the last row, 6.5% would have to be over three times the size, and 24% of the fixes leave out a line, though none is a reflection. Four stops *around* the transmitter give 96%.

**The right answer** is an ellipse that holds the transmitter about 95 times in 100. README.md calls it the 95% ellipse. Its exceptions are a station that hears something else, a transmitter far outside the network, errors that one station's lines share, and a twisted antenna, and none of those applies. Driving toward the signal is the usual way to hunt.

### For the owner to decide
These follow README.md or NOTES.md, but could hurt a user. In 1 to 4, hill reports 900, pier's true bearing is 0, and its antenna reads 3550. There, a line that's 5 degrees out moves the fix by about 970 m.

1. **A correction can be applied twice, with an `ok` each time.** Each of these leaves `pier:50`:
   - The ticket's own story. pier guesses `recalibrate 2 T 50`, gets `wrong-calibration 0`, and sends `next T 50`, which gets 1. A late copy of the guess then gets `ok recalibrate 2`. README.md's list of what the server can't tell apart lacks this one.
   - `next T+2500 50` is refused as `in-the-future`, `next T 50` is accepted, and a copy of the first arrives 0.7 s later.
   - `next T-2000 50` is sent again as `next T-1000 50`, as an operator who saw no reply would do with README.md's `$(now)`.
   - The server restarts, and hears pier's corrected bearing at T in calibration 1, and then a late copy of `next T 50`.
2. **A bearing in the old number can undo an accepted `next`.** With none of pier's bearings held, `next T-2000 50` gets 1. A bearing of 3550 at T-1900 in calibration 0, which pier should have held back, is `ok` and isn't turned. Corrected bearings then get `wrong-calibration 0`. README.md says to send the recalibration again, but that's `too-old`, with `next` or with 1.
3. **A real second correction can be taken for a repeat** (the open question in NOTES.md). `next T 25`, sent twice to make 50, turns by 25 once. README.md's `now` counts whole seconds, so a script that uses it could do this. After `next T -25`, which gets 2, a third `next T 25` gets `ok` with 1, and bearings in 1 are then refused.
4. **Calibrations mix after a restart, if a number is used again.** On a fresh server, `next T-1000 50` gets 1. A bearing of 3550 at T-2000, from the station's earlier calibration 1, is averaged with a corrected 0, as `pier:3575`.
5. **A twisted car gives a confident wrong fix.** In README.md's hunt, with both of the car's bearings 20 degrees out, all four lines are used. The fix is 806 m out, with `major=284 minor=31`. hill and pier alone were 19 m out.
6. **Strays that aren't looked for move the fix by kilometers.** With stations 15 km away and strays 40 degrees out, it was 5.7 km out with one stray of 3, 5.8 km with two of 6, and 1.2 km with one of 17. In those three the ellipse grew enough to hold the transmitter.
7. **A car that reports quickly loses its earlier stops, whatever the window.** At ten bearings a second, the limit of 600 drops a stop after a minute, even with `--window 10m`. In README.md's hunt, `major` went from 148 back to 950.
8. **A map can show old and new calibrations side by side.** A client with the default receive buffer, which was busy for a second, got 92 of 256 pushes after a recalibration among 64 stations. Nothing tells it that it missed any.

### What else was tried, and held
- 20,000 random steps of `next`, numbers, repeats, equal times and overtaken bearings from a fixed and a mobile station, with the lines compared with a plain model after each.
- Datagrams that are empty, over 512 bytes, not UTF-8, or on two lines, another name's token, and the largest and smallest times, numbers and coordinates.
- Odd station names and tokens, a stations file that's cut short or has a misspelled or repeated key, extreme options, and IPv6.
- Exact bearings from 2 to 30 stations, compared with Vincenty's formula, in networks that reach from 300 m to 4,000 km, at the poles and across the date line.
- A fix that expires while it's watched, a watcher that has gone, the 257th frequency and watch, and 40 recalibrations in a row on 256 frequencies, with every change logged. A stranger's flood costs some requests, but pushes stay on time.
- 16 and 64 stations, 12 of them mobile, pointing at random on 255 frequencies. A `next` took 0.4 s.

Setting the server's clock back wasn't tried.

### What's called proved
Four slips were made together in a scratch copy, and all 198 claims were still proved: a fixed station's line came from its newest bearing alone, a car's stops came from its oldest bearing alone, every `watch` was registered for frequency 1, and every refused bearing or recalibration was answered `ok`. The committed code has none of them. README.md now says that those jobs are only tested.

## 2027-01-07, a second review, at 0ff7778
Two bugs were found, both in the ellipse, and the one above is still open. Everything below was seen with the built server over UDP and the default options, except for changes of the clock, which were made with the real `main` in a simulation. Bearings are on one frequency, in calibration 0. In trials, each has its own independent normal error, of just its station's accuracy, and the transmitter is in a random direction.

### Bug 1: a fixed station near the transmitter pulls the fix onto itself, and the ellipse misses
This may be the bug above, but it needs no car, so a cure for mobile stations alone would leave it.

Add `{"name": "farm", "latitude": 52.1, "longitude": 5.1}` to example/stations.json. The transmitter is at 52.103157, 5.086291, which is 1 km from farm. No bearing is out by as much as twice its station's accuracy:

| Station | Angle | True angle |
|-|-|-|
| hill | 906 | 884 |
| pier | 3590 | 3553 |
| farm | 2936 | 2905 |

**What it did.** With hill and pier alone, the ellipse holds the transmitter. With farm too, a query gives `lat=52.100361 lon=5.098656 major=952 minor=9 axis=1136`. That's 100 m from farm and 903 m from the transmitter, which would take an ellipse 6 times the size.

Each row is 4,000 trials:

| Stations | Distance from farm | Ellipses that hold the transmitter | Would have to be over 3 times the size |
|-|-|-|-|
| hill and pier alone | 500 m | 96% | None |
| All three | 500 m | 90% | 1.0% |
| All three | 1 km | 92% | 0.3% |
| All three | 3 km | 96% | None |
| All three, with an accuracy of 5 | 2 km | 88% | 1.7%, and up to 16 times |
| All three, with an accuracy of 10 | 3 km | 87% | 2.6%, and up to 28 times |

**The right answer** is an ellipse that holds the transmitter about 95 times in 100, and is all but never several times too small. The transmitter is at the network's edge or inside it, and every station hears it, so none of README.md's exceptions applies.

### Bug 2: far outside the network, the ellipse holds the transmitter much less often than the stated 85%
Use example/stations.json, whose stations are 18 km apart. The transmitter is 80 km away, at 52.397579, 6.028337. hill reports 693 and pier 516, where the true angles are 663 and 548.

**What it did.** A query gives `lat=52.276166 lon=5.670844 major=17970 minor=2784 axis=625`. That's 28 km short, and would take an ellipse 1.6 times the size.

The table gives the share of published fixes whose ellipse holds the transmitter, and in brackets the share of trials that gave a fix. Each cell is 4,000 trials, or 2,000 with 40 stations. The rings are 20 km across, with the default accuracy.

| Stations | 60 km away | 80 km | 100 km |
|-|-|-|-|
| hill and pier | 86% (27%) | 44% (4%) | 0% (0.4%) |
| A ring of 4 | 92% (81%) | 73% (27%) | 25% (7%) |
| A ring of 16 | 85% (100%) | 74% (89%) | 40% (45%) |
| A ring of 40 | 69% (100%) | 47% (100%) | 19% (87%) |

From 80 km on, over 96% of a ring's fixes are too near. With 16 stations and a transmitter at 100 km, the median fix is at 78 km.

**The right answer** is no fix, or an ellipse that holds the transmitter about as often as README.md says: "if the transmitter is far outside the network, where it holds about 85%". Interference from the next town is an ordinary case, and a hunter who trusts that figure searches the wrong place.

### For the owner to decide
1. **A map can ignore every fix for months after a restart with a slow clock.** README.md says that this lasts "until it has caught up", but putting the clock right doesn't help, since `seq` only rises by one for each fix sent. The server was restarted with its clock 70 s slow, and the clock was then corrected. Over ten minutes later, `seq` was still 59.8 million below the one from before, which is 69 days at ten pushes a second. A computer that starts before it has set its clock could do this.
2. **With one fixed station and one car, a reflection at the fixed station isn't left out, and the car's good lines are.** README.md's list of where the search for a stray doesn't help lacks this case. With example/hunt.json, the car reports 1722 from 52.109, 5.098, then 2527 from 52.105, 5.126, and 3315 from 52.083, 5.115, which all meet at 52.1, 5.1. hill reports 2241. The fix uses just `car:2527` and hill, and is 21 km out, with `major=4175`. With hill pointing at random, 53% of trials gave a fix, and a third of those left out a good line and kept hill's.
3. **A map that restarts on a new port loses its watches for up to a minute.** One with 200 watches had 144 of them refused as `too-many-watches`. From the new port, `unwatch` gets `ok` and frees nothing.
4. **After the clocks are set back an hour, a station that had just recalibrated can't do so again for that hour,** as README.md warns. If it restarts in the old number meanwhile, its new bearings get `ok` as ones that the recalibration overtook.
5. **A station's `accuracy` is rounded to a tenth of a degree,** which no document says. With two stations of 0.14, the ellipse holds the transmitter 78% of the time, and with 0.24, 88%.
6. **A car whose GPS gives 0, 0 is believed.** Beside hill and pier, its one bearing took `major` from 951 to 27119. Beside hill alone, it gave a fix 2,600 km away.

### What else was tried, and held
- About 48,000 trials in random networks of 3 to 20 fixed stations, with mixed accuracies, and with ranges from 1 km to beyond 10,000 km. The ellipse held the transmitter 93 to 96% of the time.
- 17 stations that streamed and sent `next` twice over, all at once, with 20 clients watching 64 frequencies each. None of 140,000 pushes mixed calibrations or was out of order. All 1,208 recalibrations were logged, including one just before SIGTERM.
- Steady streams of up to 4,096 bearings a second while old ones expire, with strays and a twisted car. Requests were only lost when every station pointed its own wrong way, at 800 bearings a second or more, and pushes went on even then.
- Setting the clock back while a frequency is watched. The watcher gets `nofix`, and then the new fix, with `seq` still rising.
- A second server on the same port, a log that nobody reads, a server that's paused, and a stations file that has a byte order mark, is behind a link, or is overwritten while the server runs.
- Repeated, short and JSON tokens, and numbers with signs, leading zeros, commas or other scripts' digits.
