# Reviews

## 2027-01-07, at 4605e92
I found one small bug, in the example phone, and none in the server. Everything here was seen on the built server. Village W is the ticket's, and a window is (seconds until it starts, minutes, mark).

### What I tried
- `N?` and `W?` in 430 drawn villages, against a separate model of the rules in NOTES.md. They had up to ten needs, any time zone, old readings, sunshine, and up to two changes of the dates. Thirty ran across a local midnight. About 5,000 replies had windows, and none differed.
- Logs that were rotated, cut short, damaged, dated in the years 0 and 9999, or 200,000 lines long. Logs and dates behind a link that moved, or in a folder that was replaced.
- Dates with a byte-order mark, in UTF-16, nested, repeated, or with 200 and 201 entries. Nepali names, no needs, 672 needs, and energies of 0 and 10^12.
- Datagrams of the wrong size, a reply sent back, 5,000 requests from 50 phones at once, and restarts.

### The bug
**The example phone shows next week's window as if it were today's.**
- Input: W with `days_ahead` 7, and one need, "clinic", on Thursdays from 18:00 to 20:00. The dates put it off on Thursday 2027-01-07, and the level is 10000. At 15:29 that day, run `ask.py HOST PORT 30 CONFIG`.
- Right answer: a line that shows the window to be on 2027-01-14. The server's reply is right: (613837, 120, F).
- What it did: it printed `Thu 18:00 for 120 minutes, firm: clinic`, just as it does when the window is that evening. A patient would walk up to a relay that's off. This takes `days_ahead` at 7, its largest value.

### For the owner to decide
README.md or NOTES.md allows each of these, but each could hurt someone. The worst come first. Unless it says otherwise, the village is W, at about noon on a Thursday.

1. **A copy of the log that's cut short is believed.** README.md suggests copying the log, and a copy that's under way or broken off is a new file that ends in an old line. With the battery at its reserve, a cut after a 400-day-old line of 10000 was taken for a reset clock, and gave (0, 1098, F). With a full battery, a cut after a 10-day-old line of 2000 gave `N-` in the middle of a firm window. The operator is told that the controller's clock seems to be wrong.
2. **A restart after a change of the dates can promise the reserve.** The level was 3000 at 09:00, with extra clinic hours until 13:00, and no readings since. So 1800 may be left at noon. The hours were then moved to 12:00 until 18:00, with "anything" off, and the reply stayed (0, 45, F). After a restart it began (0, 225, F), which would leave 300 of a reserve of 1000.
3. **So can a restart with a reset clock and junk.** A day-old line from 1970 gave no windows. After a junk line and a restart, it gave (0, 1095, F).
4. **A typo in the dates, and then a restart, cancels every visit.** With the clinic as the only need, its visit was firm, and stayed so when a second entry named an unknown need. After a restart there were no windows, though the message was still "refused, so nothing changes". Rule 13 in NOTES.md says that a mistake never turns the relay off.
5. **Frequent readings cut sunshine windows short, even if all goes as planned.** A reading of 2615 as a quarter hour began gave (0, 15, S). Nine seconds later the relay had used just its cost, and a reading of 2614 told the switch to turn it off. Rule 7 in NOTES.md holds only if the battery isn't read in between, though README.md asks for "at least" one reading a quarter hour.
6. **The power switch's own asking keeps hours from a visit.** After one request for 0 minutes, and none from a phone, an eight-hour visit was added for Saturday. It got 165 firm minutes, while "anything" kept 18 hours. After a restart it got all 480. The operator isn't told that a visit is short.
7. **A long visit shuts out lower needs days ahead, with no warning.** With eight extra clinic hours on each of next Tuesday, Wednesday and Thursday, a full battery gave no windows at all.
8. **A line is skipped if its charging is negative, or its level is just over the capacity.** After 10000, a line of `1000 -1` left (0, 1098, F) on offer. After 1000, a line of 10001 left no windows. The operator is told that lines are being skipped.
9. **A controller's clock that's weeks or months slow gives no plan.** A new line that was dated 30 days back gave `N-`, with a warning.

## 2027-01-07, second review, at ec43963
I looked where the first review didn't, and found one bug in the server. The example phone's bug above is still open. W and the visit are the ticket's, and a window is (seconds until it starts, minutes, mark, needs). Everything was seen on the built server, unless it's called simulated, which means the real main on a simulated clock.

### What I tried
- A battery that falls faster than the relay's costs, or a reading that's wrong once, before and after a change of the dates.
- 200 simulated runs of five days, with a relay that obeys the server. Half mixed changes of the dates with fast, slow and reset clocks, junk, rotation and silence. Half had restarts, with the same dates and no slow clock. The reserve and every firm window were kept.
- Floods of about ten million requests, short datagrams or long ones. Memory stayed at 3 MB, changes of the dates were taken in time, and the server stopped when it was told to.
- An empty datagram, phones that leave before the reply, a second server on the same port, IPv6, and a slow link.
- Fifteen kinds of mistake in the dates file, and a folder, a device or the wrong file in place of the dates or the log. Each was refused, with a message.

### The bug
**After the battery has dropped, an unrelated change of the dates cancels the clinic's firm window, and gives its energy to the lowest need.**
- Input: W with the visit, at about noon on Thursday 2027-01-07.
  1. The log says 10000, and the power switch asks once.
  2. The log says 5000, as after an emergency use of the battery. A phone asks for 15 minutes, and gets (0, 229, F, 2), (13742, 15, S, 2), (179342, 120, F, 1). So the visit is firm, from a true reading. Nothing else drains the battery from here on.
  3. Add `{"need": "anything", "date": "2027-06-01", "off": true}` to the dates, wait five seconds, and ask again.
- Right answer: the visit is still firm, and comes. Rule 11 in NOTES.md says that no change of the dates takes back a firm window, and SPEC.md that lower priority hours never displace higher ones. The battery can pay for the visit, and a restart offers it again.
- What it did: (0, 528, F, 2), (31737, 15, S, 2). The visit is gone, and "anything" has five more hours. The operator is told only "2 entries taken, and 73 quarter hours kept". Simulated on to Saturday, the relay was on for none of the visit's eight quarter hours, and without step 3 for all eight.
- A drop to 8000 also loses the whole visit. So does one wrong line, as in 5000, 10000, 5000, with the switch asking after each.
- README.md's proofs assume true readings and no other drain, so they don't cover this. NOTES.md does say that what "any plan" marked firm is kept. But the window that's lost was promised after the drop, and it's the change that takes it back.

### For the owner to decide
The worst come first.

1. **After any change of the dates, a drop in the battery falls on the clinic first.** With the bug's step 3 before its step 2, the reply is also (0, 528, F, 2), (31737, 15, S, 2). Kept quarter hours are served in order of time, whatever their need. With no change, the same drop shortens "anything", and the visit stays firm.
2. **The server's own clock is trusted, and the controller's gets the blame.** This was simulated. At 09:00 on Monday, level 2200 gave (0, 120, F, 1). The server then restarted with its clock in 1970, as a small computer may after a power cut. A new line with the right date gave no windows, and "the controller's clock seems to be wrong". README.md assumes only that the server's clock doesn't go back, and never says that it has to be set.
3. **Nobody is told that the log has stopped until there's no plan.** With a last line of 10000 that was 48 or 59 hours old, there were no windows and no warning. At 61 hours there was a warning, and `N-`.
4. **One old damaged line hides new ones.** A junk line from 250 days ago was still reported at startup. Three new lines of `1000 -1` were then skipped with no new message, and 18 firm hours stayed on offer.
5. **A visit in the wrong year is taken without a word.** `2026-01-09`, and `2083-09-25` in Nepal's own calendar, gave "2 entries taken" and no visit.
6. **A slip in a visit's times can't be taken back.** With the clinic alone, `days_ahead` 4 and level 5000, a visit was saved as 14:00 to 04:00, and the switch asked. It was corrected to 16:00 five seconds later, but 330 minutes stayed firm in place of 120.
7. **Rotating the log wipes the forecast.** At the reserve, after three sunny days, over 50 hours were offered if the sun shone. After a rotation and one new line, there were three and a half.
8. **A flood loses the power switch's requests.** NOTES.md says that it can delay them. In a flood of requests, 4 of 30 were answered. README.md doesn't say what the switch should do with no reply.
9. **The example phone gives up on a slow link.** With replies delayed by 2.5 seconds, the server answered all three tries, and the phone said "The relay didn't answer." It also ends in a traceback on an IPv6 address, which the server can listen on.
