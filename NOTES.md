# Notes

## Rules that must always hold
1. Waking the relay never takes the planned battery level below the emergency reserve, counted in whole units. No change of the dates while the server runs lets it use the reserve.
2. A window that I'm told is firm fits in the battery with no further sunshine.
3. When a firm window comes, the relay is on, whatever the weather has done since I asked, and whether I asked by `W?` or `N?`. While the server runs, no change of the dates, good or bad, takes it back. With true readings and no other drain, promises are never called off.
4. Higher needs come first, whatever the weather.
   - From one change of the dates to the next, waking for a lower need never costs a higher need an hour in the planned days. So long as readings keep coming, it never costs the highest need an hour in the protected days.
   - Lower needs don't change which quarter hours of a plan the higher ones get.
   - From the quarter hour after a drop, a lower need's promise never costs a higher need its firm window. A drop is a fall of more than one quarter hour's energy. A smaller fall may take a promise's firm mark, so long as that promise is still sure to come.
5. A window that I'm offered is as long as I asked for, and the relay is planned to be on for all of it. Its byte of needs names every need that its quarter hours count as, and no other.
6. Nobody can use the relay to flood someone else: a reply is never larger than its request, and a reply is never answered.
7. If the sun and the relay's use are what the plan counted on, the battery is read as each quarter hour begins and at no other time, and the dates don't change, the relay is on for exactly what was planned. So every window that I was offered comes, whole.
8. The relay wakes only for a quarter hour that's wanted or kept.
9. The warning at startup names exactly the needs that even a full battery wouldn't wake the relay for in the ordinary week. Such a need is never offered, unless the dates make room.
10. While a controller with a reset clock keeps logging, there's a plan, and the reserve and firm windows are kept.
11. A mistake in the dates file never turns the relay off while the server runs. At startup, a wrong entry costs only itself.

## Other rules
- Priority reaches over the days that are planned when the relay wakes. For the highest need it also reaches over the protected days, which end at the midnight that ends `protect_days` days after today.
- Priority holds when a reading comes partway through a quarter hour. So a lower need leaves the higher ones' planned hours firm, with one quarter hour's energy in hand for each rank.
- A lower need leaves each of the highest need's protected quarter hours the same energy in hand as one in the planned days. Nothing more is held back for the protected days: no cushion, and no sleep after the last of those hours beyond what that hour keeps itself.
- If the battery is under the reserve, or sleep alone would take it there, the relay stays asleep, even for the highest need.
- Sleep alone may take the level under the reserve, and a long enough dark spell plans an empty battery.
- If even a full battery wouldn't wake the relay for some hour of a need, no lower need is served while that hour is still to come in the plan, or in the protected days if it's the highest need's.
- Within one need, earlier hours are served first. Where needs overlap, the hour counts as the higher one's, so a need that's left with no hours of its own is warned of too.
- Every need but the highest leaves a cushion in the battery: one quarter hour awake, and `days_ahead` days asleep. That keeps the highest need's hours firm.
- A firm quarter hour has one more quarter hour's energy in hand, so that a reading taken partway through can't cut it short. So the last quarter hour that the battery can pay for is marked as dependent on sunshine.
- A stretch of firm time that's long enough is a window by itself. A shorter one is offered only as part of a longer window that depends on sunshine. A window ends where the plan does.
- A window that's under way starts in 0 seconds, and only what's left of it counts.
- A window that comes after the latest reading expires is marked as dependent on sunshine, though what it needs is another reading.
- A plan counts on no sun in the quarter hour that's under way. Sun beyond what was counted on can wake the relay earlier, and so cost a later sunshine window of the same need or a lower one.
- The power switch shares the phones' port, so a flood can delay its replies.
- The server saves nothing across a restart. If it restarts while the log is missing or empty, the relay is off until the next line, even in a firm window.
- A new reading counts within five seconds. The config is read only at startup.
- An old reading is charged for all that the relay may have used since, with no credit for sun. It's good until the end of the days that were planned from it, even if the log disappears while the server runs. After that there's no plan, so nothing later is marked firm.
- A line of the log is skipped if it's damaged, unfinished or over the capacity. If it has NUL bytes, only what follows the last is read, and it's reported as damaged even if that's a good reading.
- The latest reading is the last in the file. If it's dated after the file was written, or more than 365 days before, it counts as taken when that was, give or take two seconds. It's dated when the server first sees it, so junk that's added later makes it newer only after a restart. The server warns of a date that's more than a quarter hour from the file's time.
- A reset clock's last line counts even if junk follows it.
- A reset clock's line is new each time that it's added to the file, even if it's just like the one before. It's also new if the log has become shorter since the last request, or the line has moved in it.
- Any other line that's dated before the quarter hour in which it was written keeps its date, though it may come from a slow clock. The reading in use stays, unless it has expired, or the line leaves at least as much for at least as long, or shows a level that's lower than the relay's costs could explain. A restart forgets that reading, so a slow clock can then cut a firm window short.
- If the file itself is dated in the future, the latest reading is the last that isn't. The lines after it can lower the level, but not raise it. The 365 days then count back from now, and a reset clock's earlier lines are treated as a slow clock's.
- Whenever the problems with the log change, the server prints all that it then has, including that the reading in use is more than two hours old, and that there's no plan. A reading's age goes by when it counts as taken, so a slow clock can make it old.
- Only the last MiB of the log is read, which holds three days at one line every ten seconds. An hour with no recent readings is forecast to have no sun.
- The time zone is a fixed offset, with no daylight saving.

### The dates
- Extra hours and days off go by the date on which a period begins, even if it runs past midnight. Extra hours stand on a day off, and freed hours go to the next need that wants them.
- Rank, the reserve, firmness and the protected days treat dated hours as weekly ones. The highest need is the first in the config, even while it's off.
- A change is taken within five seconds, whether or not anyone asks, and applies from the quarter hour after the one in which it's taken. That one and the earlier ones stay as they were.
- Saving the same entries again is no change, even in another order or layout.
- At a change, each later quarter hour that a plan has marked firm is kept, through any further changes, until the promises are called off. A plan is made only when a phone or the power switch asks. Sunshine windows aren't kept.
- Kept quarter hours rank above every need. The relay wakes for one if that leaves the reserve and sleep through its planned days. Every need leaves them firm, and the highest still leaves no cushion.
- A lower need counts the cost of the kept quarter hours when it saves for the highest need's protected days.
- While the server runs, a file that's missing, unreadable or partly wrong is refused whole, and the dates in force stay. The operator is told of its first mistake, once, and again when the file is right. Entries are numbered from 1, and broken JSON is given by its line.
- If entries were skipped at startup, an edit that leaves one wrong is refused. The operator is told so, even if it's the same mistake.
- A name that two of the config's needs share is a mistake in an entry, and so is a null. `"off": false` is the same as leaving `off` out.
- A restart forgets what was kept, and applies the file to all times.

### When promises are called off
- A promised quarter hour is still sure to come if a new reading will be good for it, and the worst case from that reading would wake the relay for it.
- If the reading leaves over one quarter hour's energy less than the one before, the battery has dropped, and the quarter hour also needs its energy in hand, as a firm one does.
- The log is read only when a phone or the power switch asks. So a change that comes between a reading and the next request keeps the old promises, and that request decides whether they're off.
- They're off from the quarter hour after the reading's. Those that have passed by that request stay as they were, and so does the one under way if it has had a reply or a change of the dates.
- The operator is told only if some of the quarter hours that are called off were kept.

### What a window is for
- A quarter hour counts as the highest need that wants it, weekly or by date. Lower needs that want it too aren't named.
- A kept quarter hour counts in the same way, under the dates in force, and not as the need that it was promised for. If no need wants it, it adds nothing.
- The quarter hour under way counts until its last second, and as the need that it had before any changes of the dates during it. Earlier ones don't count.
