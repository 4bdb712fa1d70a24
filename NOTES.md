# Notes

## Rules that must always hold
1. Waking the relay never takes the planned battery level below the emergency reserve, counted in whole units. No change of the dates while the server runs lets it use the reserve.
2. A window that I'm told is firm fits in the battery with no further sunshine.
3. When a firm window comes, the relay is on, whatever the weather has done since I asked, and whether I asked by `W?` or `N?`. While the server runs, no change of the dates, good or bad, takes it back. With true readings and no other drain, promises are never called off.
4. Higher needs come first, whatever the weather.
   - From one change of the dates to the next, waking for a lower need never costs a higher need an hour in the planned days. So long as readings keep coming, it never costs the highest need an hour in the protected days.
   - Lower needs don't change which quarter hours of a plan the higher ones get.
   - From the quarter hour after a drop, a lower need's promise never costs a higher need its firm window. A drop is a fall of more than one quarter hour's energy. A smaller fall may take a promise's firm mark, so long as that promise is still sure to come, as README.md defines it.
5. A window that I'm offered is as long as I asked for, and the relay is planned to be on for all of it. Its byte of needs names every need that its quarter hours count as, and no other.
6. Nobody can use the relay to flood someone else: a reply is never larger than its request, and a reply is never answered.
7. If the sun and the relay's use are what the plan counted on, the battery is read as each quarter hour begins and at no other time, and the dates don't change, the relay is on for exactly what was planned. So every window that I was offered comes, whole.
8. The relay wakes only for a quarter hour that's wanted or kept.
9. The warning at startup names exactly the needs that even a full battery wouldn't wake the relay for in the ordinary week. Such a need is never offered, unless the dates make room.
10. While a controller with a reset clock keeps logging, there's a plan, the reserve is safe, and firm windows come.
11. A mistake in the dates file never turns the relay off while the server runs. At startup, a wrong entry costs only itself.

## Other rules
- A lower need leaves the higher ones' planned hours firm, with one quarter hour's energy to spare for each rank.
- A lower need leaves each of the highest need's protected quarter hours the same energy to spare as one in the planned days. Nothing more is held back for the protected days: no cushion, and no sleep after the last of those hours beyond what that hour holds back itself.
- If the battery is under the reserve, or sleep alone would take it there, the relay stays asleep, even for the highest need.
- Sleep alone may take the level under the reserve, and a long enough dark spell plans an empty battery.
- If even a full battery wouldn't wake the relay for some hour of a need, no lower need is served while that hour is still to come in the plan, or in the protected days if it's the highest need's.
- Within one need, earlier hours are served first. A need whose hours all overlap higher needs' has none of its own, so it's warned of at startup.
- A stretch of firm time that's long enough is a window by itself. A shorter one is offered only as part of a longer window that depends on sunshine. A window ends where the plan does.
- A window that's under way starts in 0 seconds, and only what's left of it counts. The quarter hour under way counts until its last second.
- A window that comes after the latest reading expires is marked as dependent on sunshine, though what it needs is another reading.
- A plan counts on no sun in the quarter hour that's under way. Sun beyond what was counted on can wake the relay earlier, and so cost a later sunshine window of the same need or a lower one.
- The server saves nothing across a restart. If it restarts while the log is missing or empty, the relay is off until the next line, even in a firm window.
- The config is read only at startup.
- An old reading is charged for all that the relay may have used since, with no credit for sun. It's good until the end of the days that were planned from it, even if the log disappears while the server runs. After that there's no plan, so nothing later is marked firm.
- A line of the log is skipped if it's damaged, unfinished or over the capacity. If it has NUL bytes, only what follows the last is read, and it's reported as damaged even if that's a good reading.
- The latest reading is the last in the file. If it's dated after the file was written, or more than 365 days before, it counts as taken when that was, give or take two seconds. It's dated when the server first sees it, so junk that's added later makes it newer only after a restart. The server warns of a date that's more than a quarter hour from the file's time.
- A reset clock's line is new each time that it's added to the file, even if it's just like the one before, and also if it has moved in the file since the last request.
- Any other line that's dated before the quarter hour in which it was written keeps its date, though it may come from a slow clock. The reading in use stays, unless it has expired, or the line leaves at least as much for at least as long, or shows a level that's lower than the relay's costs could explain. A restart forgets that reading.
- If the file itself is dated in the future, the latest reading is the last that isn't. The lines after it can lower the level, but not raise it. The 365 days then count back from now, and a reset clock's earlier lines are treated as a slow clock's.
- Whenever the problems with the log change, the server prints all that it then has, including that the reading in use is more than two hours old, and that there's no plan. A reading's age goes by when it counts as taken, so a slow clock can make it old.
- Only the last MiB of the log is read, which holds three days at one line every ten seconds. An hour with no recent readings is forecast to have no sun.
- The time zone is a fixed offset, with no daylight saving.

### The dates
- The highest need is the first in the config, even while it's off.
- Saving the same entries again is no change, even in another order or layout.
- A kept quarter hour stays kept through any further changes, until the promises are called off. Only a plan marks one firm, and a plan is made only when a phone or the power switch asks.
- Every need leaves the kept quarter hours firm, though the highest still leaves no cushion.
- A lower need counts the cost of the kept quarter hours when it saves for the highest need's protected days.
- The operator is told of a refused file's first mistake, and again when the file is right. Entries are numbered from 1, and broken JSON is given by its line.
- If entries were skipped at startup, an edit that leaves one wrong is refused. The operator is told so, even if it's the same mistake.
- A name that two of the config's needs share is a mistake in an entry, and so is a null. `"off": false` is the same as leaving `off` out.

### Calling promises off
- The log is read only when a phone or the power switch asks. So a change that comes between a reading and the next request keeps the old promises, and that request decides whether they're off.
- Promises are off from the quarter hour after the reading's. Those that have passed by that request stay as they were, and so does the one under way if it has had a reply or a change of the dates.
