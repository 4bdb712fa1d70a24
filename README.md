# Solar Relay Waking Hours

A UDP server that tells villagers when a solar wireless relay expects to be on. It reads the battery's level and recent charging, and plans the coming days in quarter hours, around the village's ranked needs. A phone asks for a connection of some length, and gets the next windows, each marked as firm or as dependent on sunshine.

The relay wakes for a need only if the battery could then get through the rest of the plan with no more sun, serving every higher need and staying at the emergency reserve or above. So a lower need can use sunshine that has arrived, but never borrows against a forecast. A higher need's hour tomorrow will in turn keep energy back for the days that are planned then, so a lower need leaves enough for that too.

## Running it

    stet build
    echo "$(date -u +%FT%TZ) 42000 150" >> readings.log
    tmp/main --listen 127.0.0.1:9000 --config example/village.json --readings readings.log

Then, in another terminal, ask for half an hour:

    python3 example/ask.py 127.0.0.1 9000 30

The answer depends on the time of day. It looks like this:

    Thu 13:23 for 66 minutes, firm
    Thu 14:30 for 30 minutes, if the sun shines
    Thu 17:00 for 60 minutes, firm
    Fri 09:00 for 120 minutes, firm

The server doesn't switch the relay. Have the power switch ask for 0 minutes every few seconds, and keep the relay on while the first window starts in 0 seconds.

## The config

See [example/village.json](example/village.json). Energy is in whole units of any size, up to 10^12. Small units work best, since forecasts are rounded down.

| Field | Meaning |
|-|-|
| `battery.capacity`, `battery.reserve` | What the battery holds, and what's kept for emergencies |
| `battery.awake_cost`, `battery.asleep_cost` | The most that's used in a quarter hour with the relay on, and with it off |
| `needs` | The most important first. Each has a `name` and `times`. The relay sleeps when nothing needs it |
| `times` | Each has `from` and `to`, on the quarter hour, and optionally `days`. It may run past midnight |
| `days_ahead` | Days to plan after today: 1 to 7, and 2 by default. More days protect higher needs for longer, and leave less for lower ones, since each rank down looks that many days further ahead |
| `utc_offset_minutes` | The village's time zone. The default is Nepal's 345 |

## The readings

The charge controller appends a line to a file, at least once a quarter hour for the best plans:

    2027-01-07T13:23:00+05:45 42000 150

That's the time, the battery's level, and what the panel would add in a quarter hour at its present rate. The forecast for each hour of the day is its average over the last three days.

## The protocol

Numbers are unsigned and big-endian. A phone that gets no reply asks again. Anything that isn't a request is ignored.

| Datagram | Bytes |
|-|-|
| Request | `W?`, an id (2), the minutes wanted (2), and 26 zeros |
| Reply | `W+`, the id (2), and up to four windows in order. There are none if nothing planned is long enough |
| A window | Seconds until it starts (4), its whole length in minutes (2), and `F` for firm or `S` for sunshine |
| Reply if the battery's level isn't known | `W-` and the id (2) |

Times count from the reply, so a phone's clock can be wrong. If any firm window is long enough, the first one is always in the reply. There's no sign-in, and replies aren't signed.

## What's proved

These hold for any level, needs and forecast that the planner is given.

- **The reserve.** Once a plan wakes the relay, its level never falls below the reserve. It never does at all, if the relay could sleep through the plan in the dark.
- **Firm fits.** If anything is firm, the battery can pay for all of the firm quarter hours, and for sleep in the rest, with no sunshine and without using the reserve.
- **A plan is what the relay will do.** Each quarter hour has one wake level, and every plan has the relay on for it exactly when the planned battery is that high. That includes the plan that the relay obeys when the time comes.
- **Firm is kept.** The battery is at a firm quarter hour's wake level or above all through it, whatever the sun does. That assumes that the relay wakes only at those levels and uses no more than its costs, and that nothing else drains the battery.
- **Priority.** When the relay wakes for a need, every later quarter hour of a higher need in that plan is firm. Adding, moving or removing lower needs doesn't change which quarter hours of a plan the higher needs get. And a needed quarter hour is left off only when the rule above, with the cushion and the energy in hand that NOTES.md gives, calls for it.
- **Needs that can't be served.** A need counts as one exactly when a full battery wouldn't wake the relay for any of its quarter hours, and then no plan wakes for it.
- **Windows.** A window is at least as long as was asked, the relay is planned to be on for all of it, and a firm one is firm throughout.
- **Floods.** A datagram gets at most one reply, which is no larger than it, and isn't itself a request.

## What's only tested

- Reading the config and the log, the timetable, the forecast, and the level that's worked out from an old reading.
- That a relay that follows each new plan is on for every firm window that earlier plans promised, even when readings come late or stop, and for the higher needs' hours once it has woken for a lower one.
- That such a relay, read as each quarter hour begins, does just what was planned in the weather that was counted on.
- That the warning at startup prints the needs that can't be served.
- That lower needs don't change which of the highest need's hours are firm.
- That hours which could be firm are marked so, that no window is missed, and that the reply's bytes match the windows.
