# Notes

## Open questions
- **How far ahead does priority reach?** In an endless dark spell, any hour of lessons costs some later clinic call. So priority is judged over the planned days. Each midnight adds a day, whose higher needs and sleeping costs come first. A firm mark allows for that in advance, so an hour on a later day can depend on sunshine even though a lower need is firm today.
- **What if the battery is already under the reserve, or sleep alone takes it there?** No plan can prevent that. The relay then stays asleep until the sun has made up the difference.
- **Who switches the relay?** The spec only has the server tell people. The relay's power switch is taken to ask the server, as a phone does, and to obey it.

## Rules that must always hold
1. Waking the relay never takes the planned battery level below the emergency reserve, counted in whole units.
2. A window that I'm told is firm fits in the battery with no further sunshine.
3. When a firm window comes, the relay is on, whatever the weather has done since I asked.
4. A lower need never takes a planned hour from a higher one.
5. A window that I'm offered is as long as I asked for, and the relay is planned to be on for all of it.
6. Nobody can use the relay to flood someone else: a reply is never larger than its request, and a reply is never answered.
