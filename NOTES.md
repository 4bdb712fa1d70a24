# Notes

## Open questions
- **Should a reset clock's last line count if junk follows it when the server first sees it?** It's taken to, as a fast clock's does, since refusing it would turn the relay off over one damaged line. But the file's time is then the junk's. So if the controller has written only junk for hours and the server restarts, an old level looks fresh, and the relay could run into the reserve.

## Rules that must always hold
1. Waking the relay never takes the planned battery level below the emergency reserve, counted in whole units.
2. A window that I'm told is firm fits in the battery with no further sunshine.
3. When a firm window comes, the relay is on, whatever the weather has done since I asked.
4. Within the planned days, waking for a lower need never costs a higher need an hour, whatever the weather. Nor do lower needs change which quarter hours of a plan the higher ones get.
5. A window that I'm offered is as long as I asked for, and the relay is planned to be on for all of it.
6. Nobody can use the relay to flood someone else: a reply is never larger than its request, and a reply is never answered.
7. If the sun and the relay's use are what the plan counted on, and the battery is read as each quarter hour begins, the relay is on for exactly what was planned. So every window that I was offered comes, whole.
8. A need that even a full battery wouldn't wake the relay for is never offered, and the warning at startup names exactly those needs.
9. Waking for a lower need never costs the highest need an hour in the protected days, whatever the weather, so long as readings keep coming.
10. While a controller with a reset clock keeps logging, there's a plan, and the reserve and firm windows are kept.

## Other rules
- Priority reaches over the days that are planned when the relay wakes. For the highest need it also reaches over the protected days, which end at the midnight that ends `protect_days` days after today.
- Priority holds when a reading comes partway through a quarter hour. So a lower need leaves the higher ones' planned hours firm, with one quarter hour's energy in hand for each rank.
- A lower need leaves each of the highest need's protected quarter hours the same energy in hand as one in the planned days. Nothing more is held back for the protected days: no cushion, and no sleep after the last of those hours beyond what that hour keeps itself.
- If the battery is under the reserve, or sleep alone would take it there, the relay stays asleep, even for the highest need.
- Sleep alone may take the level under the reserve, and a long enough dark spell plans an empty battery.
- If even a full battery wouldn't wake the relay for some hour of a need, no lower need is served while that hour is still to come in the plan, or in the protected days if it's the highest need's.
- Within one need, earlier hours are served first. Where needs overlap, the hour counts as the higher one's, so a need that's left with no hours of its own is warned of too.
- Every need but the highest leaves a cushion in the battery: one quarter hour awake, and `days_ahead` days asleep. That keeps the highest need's hours firm.
- A firm quarter hour has one more quarter hour's energy in hand, so that a reading taken partway through can't cut it short. So the last quarter hour that the battery can pay for is marked as dependent on sunshine.
- A stretch of firm time that's long enough is a window by itself. A shorter one is offered only as part of a longer window that depends on sunshine. A window ends where the plan does.
- A window that's under way starts in 0 seconds, and only what's left of it counts.
- A window that comes after the latest reading expires is marked as dependent on sunshine, though what it needs is another reading.
- A plan counts on no sun in the quarter hour that's under way. Sun beyond what was counted on can wake the relay earlier, and so cost a later sunshine window of the same need or a lower one.
- The power switch shares the phones' port, so a flood can delay its replies.
- The server saves nothing across a restart. If it restarts while the log is missing or empty, the relay is off until the next line, even in a firm window.
- A new reading counts within five seconds. The config is read only at startup.
- An old reading is charged for all that the relay may have used since, with no credit for sun. It's good until the end of the days that were planned from it, even if the log disappears while the server runs. After that there's no plan, so nothing later is marked firm.
- A line of the log is skipped if it's damaged, unfinished or over the capacity.
- The latest reading is the last in the file. If it's dated after the file was written, or more than 365 days before, it counts as taken when that was, give or take two seconds. It's dated when the server first sees it, so junk that's added later makes it newer only after a restart. The server warns of a date that's more than a quarter hour from the file's time.
- A reset clock's line is new each time that it's added to the file, even if it's just like the one before.
- Any other line that's dated before the quarter hour in which it was written keeps its date, though it may come from a slow clock. The reading in use stays, unless it has expired, or the line leaves at least as much for at least as long, or shows a level that's lower than the relay's costs could explain. A restart forgets that reading, so a slow clock can then cut a firm window short.
- If the file itself is dated in the future, the latest reading is the last that isn't. The lines after it can lower the level, but not raise it. The 365 days then count back from now, and a reset clock's earlier lines are treated as a slow clock's.
- Whenever the problems with the log change, the server prints all that it then has, including that there's no plan.
- Only the last MiB of the log is read, which holds three days at one line every ten seconds. An hour with no recent readings is forecast to have no sun.
- The time zone is a fixed offset, with no daylight saving.
