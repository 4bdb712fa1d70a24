# Notes

## Open questions
- **How far ahead does priority reach?** In an endless dark spell, any hour of lessons costs some later clinic call. So priority is judged over the planned days. Each midnight adds a day, whose higher needs and sleeping costs come first. A firm mark allows for that in advance, so a middle need's hour on a later day can depend on sunshine even though a lower need is served today. That never happens to the highest need. An hour that depends on sunshine may also need more sun than was forecast.
- **What if the battery is already under the reserve, or sleep alone takes it there?** No plan can prevent that. The relay then stays asleep, even for the highest need, until the sun has made up the difference.
- **Who switches the relay?** The spec only has the server tell people. The relay's power switch is taken to ask the server, as a phone does, and to obey it.

## Rules that must always hold
1. Waking the relay never takes the planned battery level below the emergency reserve, counted in whole units.
2. A window that I'm told is firm fits in the battery with no further sunshine.
3. When a firm window comes, the relay is on, whatever the weather has done since I asked.
4. A lower need never takes a planned hour from a higher one.
5. A window that I'm offered is as long as I asked for, and the relay is planned to be on for all of it.
6. Nobody can use the relay to flood someone else: a reply is never larger than its request, and a reply is never answered.

## Other rules
- Within one need, earlier hours are served first. Where needs overlap, the hour counts as the higher one's.
- Every need but the highest leaves a cushion in the battery: one quarter hour awake, and `days_ahead` days asleep. That keeps the highest need's hours firm.
- A firm quarter hour has one more quarter hour's energy in hand, so that a reading taken partway through can't cut it short. So the last quarter hour that the battery can pay for is marked as dependent on sunshine.
- A stretch of firm time that's long enough is a window by itself. A shorter one is offered only as part of a longer window that depends on sunshine. A window ends where the plan does.
- A window that's under way starts in 0 seconds, and only what's left of it counts.
- A new reading counts within five seconds. The config is read only at startup, and the server warns then of any need that even a full battery couldn't serve.
- An old reading is charged for all that the relay may have used since, with no credit for sun. It's good until the end of the days that were planned from it, even if the log disappears while the server runs. After that there's no plan.
- A line of the log is skipped if it's damaged, unfinished or over the capacity. The latest reading is the last in the file that isn't dated in the future. Future-dated lines after it can lower the level, but not raise it.
- Only the last MiB of the log is read, which holds three days at one line every ten seconds. An hour with no recent readings is forecast to have no sun.
- The time zone is a fixed offset, with no daylight saving.
