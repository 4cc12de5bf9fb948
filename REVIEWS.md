# Reviews

## 2027-01-07, at 8cb60b1
One minor bug, on rare input. Everything was tried on the built server.

### Bug: an invisible character just before an accent splits a group
Save this with `POST /shows`. The two group names differ only by a zero-width space.

    {"name": "G", "master": {"name": "M", "channels": [
      {"name": "L", "peak": -500, "group": "cafe\u0301"},
      {"name": "R", "peak": -500, "group": "cafe\u200b\u0301"}]}}

- **The right answer** is 1.02 dB and CLIPS, with no lone groups. NOTES.md says that a group's name is matched whatever "any invisible characters". That's the answer if the same character is one place earlier, in `"caf\u200be\u0301"`.
- **The program** gives -1.99 dB and OK, and the page says "No bus clips". It does warn of two lone groups. With two channels of each spelling, all at -1100, there's no warning either: it gives -1.97 dB and OK, where 1.04 dB and CLIPS is right.
- U+200D and U+034F in that place split the group too, and `"I\u200b\u0307"` doesn't match `"İ"`.

### For the owner to decide
These are all as README.md or NOTES.md says, but could hurt a user. The clip point is 0 in each.

1. **A short sheet hides a near miss.** Kick is at -0.01 dB, and feeds Drums, whose trim is -10 dB. With `?depth=2`, "Drums (+1)" has 10.01 dB of headroom and says OK. Only the page's verdict gives the 0.01 dB.
2. **A short sheet doesn't say which folded bus clips.** If that Kick is at 2 dB in Jazz, and Drums is loudest in Rock, the line reads headroom 4.00, CLIPS, Set "Rock", Clips in "Jazz". That CLIPS departs from the ticket, and is the open question in NOTES.md. It's safer than the ticket's OK.
3. **An overload ahead of a trim or a fader isn't marked.** Two channels at -1 dB reach 2.01 dB, but with a trim of -6 dB their bus says OK. So does the bus of a channel that peaks at 6 dB, with its fader at -12 dB.
4. **A misspelled group can still hide a clip.** Channels at -11 dB in "kick", "kick", "kik" and "kik" read -1.97 dB and OK, with no warning, where one group gives 1.04 dB. A lone "kik" is named on the page, but not on the sheet that's taped to the desk.
5. **A whole number of decibels is taken as hundredths.** A peak of -300 with `"fader": 6` reads -2.94 dB and OK. If 6 dB was meant, it clips by 3 dB.
6. **With sets, the bare rig isn't checked.** A rig that clips by 1 dB gets "No bus clips" if its only set turns that channel down.
7. **A large show can't always be fetched and sent back.** One that was saved as 1,944,126 bytes came back as 2,040,491, and PUT refused that with 413.
8. **Anyone who can reach the server can replace or delete any show,** and there's no undo.

### What was tried, and was right
- **Levels and tables.** 1,500 random shows, up to 16 deep and with gains up to 200 dB, against a model written for this review. That covered the JSON, and 7,842 pairs of a page and a sheet, with and without sets, `?set=` and `?depth=`.
- **Odd input.** Exponents, nulls, repeated fields, 50,000 nested buses and bad queries. About 40 odd names, with quotes, line breaks, formulas and control characters, each went through the page's links, the sheet and its file name.
- **Size.** Shows at the limits, with 30 sets, got each report within 1.4 s. Of 64 calls at once for the slowest, 13 got 429 and the rest were answered. Racing callers stopped at exactly 10,000 shows, and both lists paged through them all.
- **Saved data.** Eight kills during eight callers' writes lost nothing that was acknowledged. A repeat with the same key saved once, even across a restart. Data from before sets was read correctly, as was a folder behind a link. The server refused to start on a file that was cut short or damaged, or on a folder in use.
- **A full memory.** Saving got 507, or sometimes 503 for a large show. Reports, a restart and deleting still worked.
- **Strangers.** Another site's plain-text post got 403, and a foreign host name with the server's port got 421.

The page wasn't seen in a browser, since there was none. Its text, classes and links were read from the HTML.
