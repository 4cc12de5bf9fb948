# Notes

## Open questions
- **Who may use it?** SPEC.md names one engineer and no sign-in, so there are no accounts. Anyone who can reach the server can read and change every show.
- **Where is the clip point?** SPEC.md doesn't say. Each show has one for all of its buses, which is 0 dB unless the show gives another.
- **Does a bus exactly at the clip point clip?** We say that it does. Levels are rounded, so a bus that's shown with 0.00 dB of headroom may really be just over.
- **Is a bus measured before or after its trim?** After. On a desk that can overload ahead of the trim, a bus with a trim below zero may clip there without being marked. Two channels at -1 dB with a trim of -6 dB read -3.99 dB and OK, though they reach 2.01 dB before it.
- **Should a channel over the clip point be marked?** Only buses are. A channel that peaks at 6 dB with its fader at -12 dB gets no warning.
- **Does a group stay correlated across buses?** We say that it does. A kick on one bus and its double on another add as amplitudes where those buses meet, since treating them as independent would read up to 3.01 dB too low. So two bands that each have a group named "kick" read too high where they meet.
- **Should a group with only one channel be marked?** It isn't. So a typo such as "kik", or a curly apostrophe for a straight one, splits a pair without warning, and its bus reads up to 3.01 dB too low.
- **Should a number with a decimal point be refused?** `6.02` is, but `6.0` is read as 6 hundredths. An engineer who meant 6 dB gets 0.06 dB, with no warning.
- **Is 2 MB enough for a show?** Thousands of channels with very long names that aren't ASCII can pass it. Fetching a show fills in its defaults, so one that was just under may be too large to send back with PUT.
- **Should the shows have a total size?** They have none, and they're all kept in memory, so 10,000 of the largest would take over 10 GB. Once memory is full, saving more gets 507 and the largest reports may get 503, despite rule 7. Deleting still works.

## Rules that must always hold
1. Two equal copies of a signal rise by 6.02 dB, and two equal independent channels by 3.01 dB.
2. A bus is never quieter than its loudest unmuted input, after the bus's trim.
3. A muted channel changes no bus above it.
4. Reordering a bus's inputs never changes its level.
5. A bus that will clip is never shown as safe, on the page or on the sheet.
6. A show that I was told is saved is still there after a crash, just as I saved it. So is a replacement, and a deleted show stays deleted.
7. A show that's within the limits gets its report, unless the server is too busy.

## Other rules
- A bus's level is rounded once, to the nearest hundredth, from the channels below it. So adding up the rounded levels of its inputs by hand can give an answer that's 0.01 dB off.
- A bus that clips passes its whole level on, as if it hadn't been cut off.
- A bus that no unmuted channel reaches is silent. It has no level or headroom: null in JSON, a dash on the page and an empty cell in the sheet.
- A group's name is matched throughout the show, whatever its case, the spaces around it, the width of the gaps between its words, or any invisible characters. The Turkish ı and İ match i.
- Buses and channels may share names. The sheet tells buses apart by what they feed into, nearest first. If that's the same too, only their order does.
- A peak, a fader, a trim or a clip point is from -200.00 to 200.00 dB. A name isn't blank, and has at most 80 characters.
- A show has at most 4,000 channels and 1,000 buses, which are at most 16 deep, counting the master. A show that breaks one of these limits, or has an unknown field, gets 400. One over 2 MB gets 413.
- The server keeps at most 10,000 shows. Saving another gets 409.
- PUT replaces the whole show. If two people edit one, the later save wins.
