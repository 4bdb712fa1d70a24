# Reviews

## 2027-01-07, at 4605e92
I found one small bug, in the example phone, and none in the server. Everything here was seen on the built server. Village W is the ticket's, and a window is (seconds until it starts, minutes, mark).

### What I tried
- `N?` and `W?` in 430 drawn villages, against a separate model of the rules in NOTES.md. They had up to ten needs, any time zone, old readings, sunshine, and up to two changes of the dates. Thirty ran across a local midnight. About 5,000 replies had windows, and none differed.
- Logs that were rotated, cut short, damaged, dated in the years 0 and 9999, or 200,000 lines long. Logs and dates behind a link that moved, or in a folder that was replaced.
- Dates with a byte-order mark, in UTF-16, nested, repeated, or with 200 and 201 entries. Nepali names, no needs, 672 needs, and energies of 0 and 10^12.
- Datagrams of the wrong size, a reply sent back, 5,000 requests from 50 phones at once, and restarts.

### The bug
**The example phone shows next week's window as if it were today's.**
- Input: W with `days_ahead` 7, and one need, "clinic", on Thursdays from 18:00 to 20:00. The dates put it off on Thursday 2027-01-07, and the level is 10000. At 15:29 that day, run `ask.py HOST PORT 30 CONFIG`.
- Right answer: a line that shows the window to be on 2027-01-14. The server's reply is right: (613837, 120, F).
- What it did: it printed `Thu 18:00 for 120 minutes, firm: clinic`, just as it does when the window is that evening. A patient would walk up to a relay that's off. This takes `days_ahead` at 7, its largest value.

### For the owner to decide
README.md or NOTES.md allows each of these, but each could hurt someone. The worst come first. Unless it says otherwise, the village is W, at about noon on a Thursday.

1. **A copy of the log that's cut short is believed.** README.md suggests copying the log, and a copy that's under way or broken off is a new file that ends in an old line. With the battery at its reserve, a cut after a 400-day-old line of 10000 was taken for a reset clock, and gave (0, 1098, F). With a full battery, a cut after a 10-day-old line of 2000 gave `N-` in the middle of a firm window. The operator is told that the controller's clock seems to be wrong.
2. **A restart after a change of the dates can promise the reserve.** The level was 3000 at 09:00, with extra clinic hours until 13:00, and no readings since. So 1800 may be left at noon. The hours were then moved to 12:00 until 18:00, with "anything" off, and the reply stayed (0, 45, F). After a restart it began (0, 225, F), which would leave 300 of a reserve of 1000.
3. **So can a restart with a reset clock and junk.** A day-old line from 1970 gave no windows. After a junk line and a restart, it gave (0, 1095, F).
4. **A typo in the dates, and then a restart, cancels every visit.** With the clinic as the only need, its visit was firm, and stayed so when a second entry named an unknown need. After a restart there were no windows, though the message was still "refused, so nothing changes". Rule 13 in NOTES.md says that a mistake never turns the relay off.
5. **Frequent readings cut sunshine windows short, even if all goes as planned.** A reading of 2615 as a quarter hour began gave (0, 15, S). Nine seconds later the relay had used just its cost, and a reading of 2614 told the switch to turn it off. Rule 7 in NOTES.md holds only if the battery isn't read in between, though README.md asks for "at least" one reading a quarter hour.
6. **The power switch's own asking keeps hours from a visit.** After one request for 0 minutes, and none from a phone, an eight-hour visit was added for Saturday. It got 165 firm minutes, while "anything" kept 18 hours. After a restart it got all 480. The operator isn't told that a visit is short.
7. **A long visit shuts out lower needs days ahead, with no warning.** With eight extra clinic hours on each of next Tuesday, Wednesday and Thursday, a full battery gave no windows at all.
8. **A line is skipped if its charging is negative, or its level is just over the capacity.** After 10000, a line of `1000 -1` left (0, 1098, F) on offer. After 1000, a line of 10001 left no windows. The operator is told that lines are being skipped.
9. **A controller's clock that's weeks or months slow gives no plan.** A new line that was dated 30 days back gave `N-`, with a warning.
