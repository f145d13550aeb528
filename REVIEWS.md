# Reviews

## 2027-01-07, at 626fe42
One bug was found. Everything below was seen with the built server, over UDP. Unless it says otherwise, the stations are those of example/hunt.json, the options are the defaults, and T is now.

### Bug: the 95% ellipse misses up to half the time when a car drives toward the transmitter
The transmitter is at 52.1, 5.1. A car starts 2 km north of it, and takes a bearing every 500 m as it follows the signal. No bearing is out by more than 1.2 times its station's accuracy. All are on 7000 in calibration 0, a millisecond or more apart, in this order:

| Station | Angle | Taken at | True angle |
|-|-|-|-|
| hill | 889 | | 899 |
| pier | 5 | | 0 |
| car | 1749 | 52.117957 5.098325 | 1767 |
| car | 1761 | 52.113478 5.098976 | 1773 |
| car | 1761 | 52.108992 5.099474 | 1779 |
| car | 1821 | 52.104506 5.099972 | 1798 |

**What it did.** Until the last bearing, the ellipse holds the transmitter. Then a query gives `lat=52.104311 lon=5.099963 major=338 minor=9 axis=18`, with all six lines. That's 22 m in front of the car and 479 m from the transmitter, which would take an ellipse 2.4 times the size. So the hunters are told that they've all but arrived.

One stop is enough. hill's 882, pier's 0 and the car's 1820 from 52.1045, 5.1 give `lat=52.103701 lon=5.099955 major=881 minor=9 axis=20`, which would have to be twice the size.

It isn't bad luck. Each row below is 4,000 hunts from random directions, in which every bearing has its own independent normal error, of just its station's accuracy:

| The car's stops | Ellipses that hold the transmitter |
|-|-|
| None | 95% |
| One, 500 m away | 89% |
| 1,000 and 500 m away, on a straight road to it | 83% |
| 2,000, 1,500, 1,000 and 500 m away, on such a road | 71% |
| The same, with two more fixed stations, so that four surround it | 75% |
| Four, from 2,000 m away, driving 500 m along each bearing to the next | 55% |

In the last row, 6.5% would have to be over three times the size, and 24% of the fixes leave out a line, though none is a reflection. Four stops *around* the transmitter give 96%.

**The right answer** is an ellipse that holds the transmitter about 95 times in 100. README.md calls it the 95% ellipse. Its exceptions are a station that hears something else, a transmitter far outside the network, errors that one station's lines share, and a twisted antenna, and none of those applies. Driving toward the signal is the usual way to hunt.

### For the owner to decide
These follow README.md or NOTES.md, but could hurt a user. In 1 to 4, hill reports 900, pier's true bearing is 0, and its antenna reads 3550. There, a line that's 5 degrees out moves the fix by about 970 m.

1. **A correction can be applied twice, with an `ok` each time.** Each of these leaves `pier:50`:
   - The ticket's own story. pier guesses `recalibrate 2 T 50`, gets `wrong-calibration 0`, and sends `next T 50`, which gets 1. A late copy of the guess then gets `ok recalibrate 2`. README.md's list of what the server can't tell apart lacks this one.
   - `next T+2500 50` is refused as `in-the-future`, `next T 50` is accepted, and a copy of the first arrives 0.7 s later.
   - `next T-2000 50` is sent again as `next T-1000 50`, as an operator who saw no reply would do with README.md's `$(now)`.
   - The server restarts, and hears pier's corrected bearing at T in calibration 1, and then a late copy of `next T 50`.
2. **A bearing in the old number can undo an accepted `next`.** With none of pier's bearings held, `next T-2000 50` gets 1. A bearing of 3550 at T-1900 in calibration 0, which pier should have held back, is `ok` and isn't turned. Corrected bearings then get `wrong-calibration 0`. README.md says to send the recalibration again, but that's `too-old`, with `next` or with 1.
3. **A real second correction can be taken for a repeat** (the open question in NOTES.md). `next T 25`, sent twice to make 50, turns by 25 once. README.md's `now` counts whole seconds, so a script that uses it could do this. After `next T -25`, which gets 2, a third `next T 25` gets `ok` with 1, and bearings in 1 are then refused.
4. **Calibrations mix after a restart, if a number is used again.** On a fresh server, `next T-1000 50` gets 1. A bearing of 3550 at T-2000, from the station's earlier calibration 1, is averaged with a corrected 0, as `pier:3575`.
5. **A twisted car gives a confident wrong fix.** In README.md's hunt, with both of the car's bearings 20 degrees out, all four lines are used. The fix is 806 m out, with `major=284 minor=31`. hill and pier alone were 19 m out.
6. **Strays that aren't looked for move the fix by kilometers.** With stations 15 km away and strays 40 degrees out, it was 5.7 km out with one stray of 3, 5.8 km with two of 6, and 1.2 km with one of 17. In those three the ellipse grew enough to hold the transmitter.
7. **A car that reports quickly loses its earlier stops, whatever the window.** At ten bearings a second, the limit of 600 drops a stop after a minute, even with `--window 10m`. In README.md's hunt, `major` went from 148 back to 950.
8. **A map can show old and new calibrations side by side.** A client with the default receive buffer, which was busy for a second, got 92 of 256 pushes after a recalibration among 64 stations. Nothing tells it that it missed any.

### What else was tried, and held
- 20,000 random steps of `next`, numbers, repeats, equal times and overtaken bearings from a fixed and a mobile station, with the lines compared with a plain model after each.
- Datagrams that are empty, over 512 bytes, not UTF-8, or on two lines, another name's token, and the largest and smallest times, numbers and coordinates.
- Odd station names and tokens, a stations file that's cut short or has a misspelled or repeated key, extreme options, and IPv6.
- Exact bearings from 2 to 30 stations, compared with Vincenty's formula, in networks that reach from 300 m to 4,000 km, at the poles and across the date line.
- A fix that expires while it's watched, a watcher that has gone, the 257th frequency and watch, and 40 recalibrations in a row on 256 frequencies, with every change logged. A stranger's flood costs some requests, but pushes stay on time.
- 16 and 64 stations, 12 of them mobile, pointing at random on 255 frequencies. A `next` took 0.4 s.

Setting the server's clock back wasn't tried.

### What's called proved
Four slips were made together in a scratch copy, and all 198 claims were still proved: a fixed station's line came from its newest bearing alone, a car's stops came from its oldest bearing alone, every `watch` was registered for frequency 1, and every refused bearing or recalibration was answered `ok`. The committed code has none of them. README.md now says that those jobs are only tested.
