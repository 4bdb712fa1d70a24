# Solar Relay Waking Hours

A village's wireless relay runs on a solar battery, and in cloudy weeks it can't stay on all day. This UDP server decides when the relay should be on, and tells the villagers ahead of time, so that a clinic call or a lesson can be arranged.

The village lists its needs in order of importance. The server reads the battery's level and recent charging, and shares the energy out among them. A phone asks for a connection of some length, and gets the next *windows*, which are the times when the relay expects to be on. Each window is either *firm*, which means that it needs no more sunshine, or depends on the sun.

## Running it

From the top of this project, build the server, give it one reading of the battery, and start it:

    stet build
    echo "$(date -u +%FT%TZ) 72000 150" >> readings.log
    tmp/main --listen 127.0.0.1:9000 --config example/village.json --readings readings.log

Then, in another terminal, ask for half an hour, as a phone in Nepal would:

    TZ=Asia/Kathmandu python3 example/ask.py 127.0.0.1 9000 30 example/village.json

The answer depends on when you ask. At 23:02 in Nepal on Thursday 2027-01-07, it was:

    Fri 2027-01-08 09:00 for 120 minutes, firm: clinic calls
    Fri 2027-01-08 12:00 for 30 minutes, if the sun shines: school lessons
    Fri 2027-01-08 17:00 for 60 minutes, firm: clinic calls
    Sat 2027-01-09 09:00 for 120 minutes, firm: clinic calls

If you leave the config out, the phone gives each need's place in the list, as in `need 2`.

The server's own clock has to be set. If it isn't, the plans are wrong or missing, and the server blames the charge controller's clock.

The server doesn't switch the relay. Have the power switch ask for 0 minutes every few seconds, and keep the relay on while the first window starts in 0 seconds. The switch shares the phones' port, so a flood can delay its requests or lose them. If it gets no reply, it should turn the relay off when the quarter hour ends, as the proofs suppose.

## How it decides

The server plans in quarter hours, for the rest of today and the next two days, unless the config says otherwise. It plans afresh as readings arrive.

**The reserve comes first.** The relay wakes only if the battery would still have its emergency reserve, and enough to sleep through the planned days.

**Higher needs come next.** Before the relay wakes for a need, the server sets aside enough for every higher need's hours in the planned days, supposing that there's no more sun. So a lower need can use sunshine that has arrived, but not sunshine that's only forecast. Those higher hours will have to set energy aside in their turn, so that's counted too.

**The highest need is protected for longer.** Lower needs also leave enough for its hours in the *protected days*, which by default run to the end of the same day next week.

**There are two margins.** A reading that's taken partway through a quarter hour makes the battery look lower than it is, by up to one quarter hour's energy. So a quarter hour is firm only if it has that much *to spare*, and the last one that the battery can pay for is marked as dependent on sunshine. Every need but the highest also leaves a *cushion*, so that the highest need's hours stay firm. It pays for one quarter hour awake, and for `days_ahead` days asleep.

## The config

See [example/village.json](example/village.json). Energy is in whole units of any size, up to 10^12. Small units work best, since forecasts are rounded down.

| Field | Meaning |
|-|-|
| `battery.capacity`, `battery.reserve` | What the battery holds, and what's set aside for emergencies |
| `battery.awake_cost`, `battery.asleep_cost` | The most that's used in a quarter hour with the relay on, and with it off |
| `needs` | The most important first. Each has a `name` and `times`. The relay sleeps when nothing needs it |
| `times` | Each has `from` and `to`, on the quarter hour, and optionally `days`. It may run past midnight |
| `days_ahead` | Days to plan after today: 1 to 7, and 2 by default. More days protect higher needs for longer, and leave less for lower ones, since each rank down looks that many days further ahead |
| `protect_days` | Days after today in which the highest need's hours are protected from lower needs: 1 to 14, and 7 by default |
| `utc_offset_minutes` | The village's time zone. The default is Nepal's 345 |

`days_ahead` sets how far ahead windows are offered, how long a reading lasts, the size of the cushion, and how far every need is protected from those below it. `protect_days` does one thing: it holds energy back for the first need in the list. A value no greater than `days_ahead` changes nothing.

Protection costs lower needs hours, since it counts on no sun in all of those days. In the example village, Thursday's lessons take a level of 68230 with the default, and 40030 with `protect_days` at 2. At 10 or more, even a full battery won't wake the relay for "anything else". The server warns of such a need when it starts.

## Visits and holidays

Add `--dates FILE` to give a need extra hours, or days off. The file is a list of up to 200 entries, like [example/dates.json](example/dates.json):

    [
      { "need": "clinic calls", "date": "2027-01-09", "from": "14:00", "to": "16:00" },
      { "need": "school lessons", "date": "2027-01-20", "until": "2027-01-31", "off": true }
    ]

| Field | Meaning |
|-|-|
| `need` | The name of exactly one of the config's needs |
| `date`, `until` | The first and last dates, in the village's time. Leave out `until` for one day |
| `from`, `to` | Extra hours that begin on each of those dates. They follow the config's rules for times |
| `off` | `true`, in place of the times, cancels the need's weekly periods that begin on those dates. Its extra hours stand |

Dated hours count just as weekly ones do. Lower needs save for a visit ahead of time, and freed hours go to the next need that wants them. The warning at startup is about the ordinary week, so a need that it names may be served in a holiday.

Edit the file while the server runs, and write `[]` to clear it. A change is taken within five seconds, whether or not anyone asks, and applies from the next quarter hour. A quarter hour that has been marked firm is a *promise*, and a change doesn't take it back. Every later promise is *kept*: it ranks above every need, even if its own is now off. The server says what it did:

    dates: 1 entry taken, and 73 quarter hours kept

While the server runs, a file that's missing or has any mistake is refused whole, and the dates in force stay. The server says so once:

    dates: refused, so nothing changes: entry 2: the config has no need with that name

At startup there are no dates to fall back on, so the right entries are taken, and the wrong ones are skipped. Mend those before you make any other change, or it will be refused.

    dates: 1 entry taken, and the rest skipped, beginning with entry 2: the config has no need with that name

A new reading may show that some promise can no longer be counted on, as after an emergency use of the battery. Then all of the old promises are off. From the next quarter hour nothing is kept, and the plan goes by rank. A later change keeps only what has been marked firm since. If any were kept, the server says so:

    dates: the battery is too low for what was firm, so the promises are off

There are some limits:

- A kept promise can leave a need short, even the highest, in hours that were never marked firm. So add a visit early, before its energy has been promised to others.
- A slip in a visit's times may be kept once it has been marked firm, even after you correct it.
- A date in the wrong year is taken without a word.
- Promises that are off don't come back, even if the reading was wrong.
- A fall of up to one quarter hour's energy looks like the relay's own use, so it can take the firm mark from a promise without calling any off.
- If the file is missing, unreadable, broken JSON, not a list or over 200 entries at startup, no dates are in force until it's put right, and the server says so.
- A restart forgets what was kept, and applies the file to all times. So it can take back a firm window. Until the next reading, it can also miss what the relay used in hours that have since been removed, and so run into the reserve.

The server works the dates out at each change, each midnight and when kept promises are called off, and requests wait for that. It takes a few milliseconds in the example village, and about two seconds with a need for every quarter hour of the week, the longest plan, and 200 entries that run for centuries.

## The readings

The charge controller appends a line to a file, at least once a quarter hour for the best plans:

    2027-01-07T13:23:00+05:45 42000 150

That's the time, the battery's level, and what the panel would add in a quarter hour at its present rate. The forecast for each hour of the day is its average over the last three days.

If the reading in use is more than two hours old, for any reason, the server says so at the next request, once, and again when that's over:

    readings: the one in use is more than two hours old

The file's own time is used to check the controller's clock, so keep the log on a disk whose times come from the server's clock. If you copy it, keep its time, as `cp -p` does. A copy that's cut short is believed, so copy it under another name, and then rename it.

Rotating the log loses the forecast, so fewer sunshine windows are offered until it has been built up again.

If the controller's clock is reset, the relay keeps working, and the server warns about the clock. A last line that's dated more than 365 days before the file was written counts as taken when the file was written. That has limits:

- A log that's over a year old, and is copied without its time, looks fresh. So does one from a reset clock.
- The last good line counts even if junk follows it, and the file's time is then the junk's. So if the controller has written only junk for hours and the server restarts, an old level looks fresh, and the relay could run into the reserve.
- If the log becomes shorter, it's taken to have been rotated, and its last line is new. So trimming a log by hand makes an old level look fresh.
- The earlier lines from a reset clock add nothing to the forecast, so fewer sunshine windows are offered until the clock is set.

## The protocol

Numbers are unsigned and big-endian. A phone that gets no reply asks again. Anything that isn't a request is ignored.

| Datagram | Bytes |
|-|-|
| Request | `W?`, an id (2), the minutes wanted (2), and 26 zeros |
| Reply | `W+`, the id (2), and up to four windows in order. There are none if nothing planned is long enough |
| A window | Seconds until it starts (4), its whole length in minutes (2), and `F` for firm or `S` for sunshine |
| Reply if the battery's level isn't known | `W-` and the id (2) |
| Request for the needs too | `N?`, an id (2), the minutes wanted (2), and **30** zeros |
| Its reply | `N+` or `N-`, and the rest as for `W?`, but with a byte for its needs after each window |

Each request is as long as its largest reply, so that nobody can use the relay to multiply a flood. That's 32 bytes for `W?` and 36 for `N?`, and any other length is ignored.

A quarter hour counts as the highest need that wants it, weekly or by date. A window's byte is the sum of the needs that its quarter hours count as, each taken once. The config's first need is 1, the second is 2, the third is 4, and so on to 64 for the seventh. The eighth and all later ones share 128. Only what's left of a window counts. A kept quarter hour that no need wants any more adds nothing, so the byte can be 0. A change of the dates can't take back a firm window, but from the next quarter hour it can change what the window is for.

Times count from the reply, so a phone's clock can be wrong. If any firm window is long enough, the first one is always in the reply. There's no sign-in, and replies aren't signed.

## What's proved

`stet prove` checks what follows for every input. It uses three more terms:

- The *worst case* from a reading is the least that the server counts on the battery holding at each later time, whatever the weather. That isn't always total darkness, since a little sun can wake the relay, and cost more than it gave.
- A quarter hour is *sure to come* if the reading won't have expired by then, and even the worst case would wake the relay for it. A firm one is sure to come, and has a quarter hour's energy to spare.
- A *drop* is a reading that leaves over one quarter hour's energy less than the one before.

### Of each plan

These hold for any village, dates, reading and forecast.

- **There's a plan** exactly when the latest reading hasn't expired, and making it can't panic.
- **The reserve.** Once a plan wakes the relay, its level never falls below the reserve. It never does at all, if the relay could sleep through the plan in the dark.
- **Firm fits.** If anything is firm, the battery can pay for all of the firm quarter hours, and for sleep in the rest, with no sunshine and without using the reserve.
- **What's called firm.** A planned quarter hour is marked firm exactly when it's sure to come, with a quarter hour's energy to spare. The worst case is cautious: it allows for a little sun even at night, and for waking for a need that a full battery can't serve.
- **Priority.** From the same level, adding, moving or removing lower needs doesn't change which quarter hours of a plan the higher needs get. This isn't proved of a plan that's made in the quarter hour in which the dates changed.
- **No needless sleep.** A needed quarter hour is left off only when the reserve, the higher needs and the two margins call for it, as [How it decides](#how-it-decides) describes. The cushion's size is only tested. A `protect_days` that's no greater than `days_ahead` holds nothing more back.
- **What it's for.** Each quarter hour counts as the highest need that wants it, weekly or by date, even if it's kept. If no need wants it, it counts as none. One that was under way when the dates changed keeps the need that it had.
- **Needs that can't be served.** The server finds exactly the needs that a full battery would never wake the relay for in the ordinary week. With no dates, no plan wakes for them.
- **Only what's wanted or kept.** The relay wakes for nothing else. It wakes for a kept quarter hour whenever that leaves the reserve, and enough to sleep through the planned days.

### Of each look at the dates

- **A file that's found to have a mistake** leaves the dates as they were, except that at startup, the entries that were found right are taken.
- **A change** applies from the next quarter hour, and keeps exactly the later ones that the server remembers as firm. It remembers the firm ones of every plan that it answers from. Laying the new dates out leaves the quarter hour under way as it was, and the earlier ones that a reading can be charged for.
- **Far-off dates.** Only so many days are laid out at a time, but laying them out again on a later day changes nothing in the days that were planned or protected.

### Of each new reading

These hold whatever the reading is, true or not.

- **Promises are off if one may not come.** If any later promise isn't sure to come, or after a drop isn't firm, the server forgets them all, and keeps no later quarter hour. So every promise that's left is sure to come, and after a drop it's firm.
- **Otherwise they stand.** If the reading leaves every promise so, including one for the quarter hour under way, nothing changes.
- **A later change takes none back.** If the quarter hours that it keeps were all sure to come, they still are, and each that was firm stays firm. That they stay so from a drop until that change is only tested.

### Of each reply

- **It's from the right plan.** A request that the server handles is answered, to its sender, from a plan that begins with the quarter hour in which it's handled. That includes a plan that was cached.
- **A new reading is used, and fairly dated.** The server plans from each new last line that it finds in the log, unless the line is late, as below. However fast the controller's clock is, the line counts as taken no more than two seconds after the file was written. A reset clock's line counts as taken when the file was written, or up to two seconds later. If the log has no readings, the one from before stays.
- **A late reading takes nothing back.** A line is late if it's dated before the quarter hour in which it was written, but by no more than 365 days. It can't lower the level that's counted on, or make the plan expire sooner, unless it shows less than the relay's costs could explain, or the file is older than the reading in use. Neither rule about readings covers a file that's dated in the future.
- **Its bytes say what's planned.** Each window's start, length and mark are the plan's. It's at least as long as was asked, the relay is planned to be on for all of it, and a firm one is firm throughout. Times are in whole seconds, so a window's start and end can be given up to a second late.
- **Its needs are the plan's.** A window's byte names every need that the plan gives what's left of its quarter hours, and no other, except that those from the eighth on share a bit.
- **`N?` and `W?` get the same windows** from a plan. All that's said here of a request or a window holds for both.
- **Nothing is missed.** The windows are in order, don't overlap and aren't cut short. Every time at which the connection would fit overlaps one of them, unless the reply is full of earlier ones. The first firm window is always there, even if it has to take the fourth place from an earlier sunshine window.
- **The power switch** is told that a window starts in 0 seconds exactly when the plan has the relay on.
- **Floods.** A datagram gets at most one reply, which is no larger than it, and isn't itself a request. Nothing else is ever sent.

### From one plan to the next

These are in [src/relay.stet](src/relay.stet). The first six hold in any weather, however late the readings come, and even if they stop. The first four hold however the dates change. The rest are proved only from one change to the next, beginning with the quarter hour after the change.

- **An old reading is never overrated.** As a later quarter hour begins, the battery holds at least what its plan starts from.
- **The real reserve.** A quarter hour that the relay wakes for ends with the reserve, and enough to sleep through the planned days.
- **Firm windows come.** If a reply calls a window firm, the power switch is told to be on whenever it asks during that window.
- **Promises are never called off.** No true reading gives the server a reason to call them off.
- **Higher needs keep their hours.** Once the relay wakes for a need, it's on all through the kept quarter hours and the higher needs' hours in the days that were then planned, for as long as there's a reading that hasn't expired.
- **The highest need keeps its protected days.** Once the relay wakes for a lower need, it's on all through the highest need's hours in the days that were then protected, whenever there's a reading that hasn't expired.
- **Plans come true.** If the sun and the relay's use are what a plan counted on, and the battery is read as each quarter hour begins and at no other time, the relay is on for exactly what was planned, and so for every window that was offered. With more frequent readings, a sunshine window can be cut short even if all goes as planned.

They assume these things, which the server can't check:

- The relay is on only in a quarter hour in which it was told to be, so a switch with no reply turns it off when the quarter hour ends. It uses no more than its costs, and nothing else drains the battery.
- Each reading is true, and so is the date that the server gives it. What happens over time with a wrong clock in the controller is only tested.
- The server's clock is set and doesn't go back, and the config stays the same.
- The server never loses its latest reading, or goes back to an older one. It can if it restarts with no log, or reads a copy of the log that's cut short.
- The server doesn't restart after the dates file has changed. That includes a change that was refused, since a restart then takes its right entries, or no dates at all.

## What's only tested

`stet test --scripts` tries these on many inputs, but they aren't proved.

- Reading the config, the dates file and the log, and finding their mistakes. The forecast, and which day of the week a date is.
- That the server keeps receiving datagrams, keeps its reading from one to the next, and counts a new reading within five seconds.
- That a change of the dates is taken within five seconds, that the same entries are no change, and what the operator is told. That the server lays the dates out each day and before each change, and carries what it remembers from one look to the next, as the proofs suppose.
- That the server gives the check of its promises the right readings, and plans by rank once they're off. That a firm visit comes after a drop, if the battery can still pay for it. That promises can be off as the next quarter hour begins, though nobody has asked since the reading, and that the operator is told.
- That asking by `N?` leaves the same quarter hours kept, and the same later windows, as asking by `W?`.
- What the example phone shows, and what the server says when it can't start.
- That the reserve is safe, firm windows come and no promise is called off, while the controller's clock is fast, slow or reset. With a slow clock, a restart can still cut a firm window short.
- That there's always a plan while a reset clock keeps logging, even across a restart.
- That the operator is told of each problem with the log. A log that's a pipe is tried on the built server.
- That the warning at startup prints the needs that can't be served.
- That the cushion is the size that's given above, so that lower needs don't change which of the highest need's hours are firm.
- That the whole program, from its config, dates and log to its datagrams, behaves as the relay in the proofs does. One test runs it for days in any time zone, and one while the dates are changed and spoiled. Others run the planner in drawn villages of every shape, up to seven days ahead and fourteen protected.

## What's checked as it runs

A config, a dates file or a line of the log is refused if its numbers are out of range. Working out the wake levels panics if a sum overflows, and a test shows that none does with the most ranks and the largest costs.
