# Notes

## Open questions
- **Who may use it?** SPEC.md names one engineer and no sign-in, so there are no accounts. Anyone who can reach the server can read and change every show.
- **Where is the clip point?** SPEC.md doesn't say. Each show has one for all of its buses, which is 0 dB unless the show gives another.
- **Does a bus exactly at the clip point clip?** We say that it does. Levels are rounded, so a bus that's shown with 0.00 dB of headroom may really be just over.
- **Is a bus measured before or after its trim?** After. On a desk that can overload ahead of the trim, a bus with a trim below zero may clip there without being marked.
- **Does a group stay correlated across buses?** We say that it does. A kick on one bus and its double on another add as amplitudes where those buses meet, since treating them as independent would read up to 3.01 dB too low.

## Rules that must always hold
1. Two equal copies of a signal rise by 6.02 dB, and two equal independent channels by 3.01 dB.
2. A bus is never quieter than its loudest unmuted input, after the bus's trim.
3. A muted channel changes no bus above it.
4. Reordering a bus's inputs never changes its level.
5. A bus that will clip is never shown as safe, on the page or on the sheet.
6. A show that I was told is saved is still there after a crash, just as I saved it.
