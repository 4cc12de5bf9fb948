# Reviews

## 2027-01-07, at 8cb60b1
One minor bug, on rare input. Everything was tried on the built server.

### Bug: an invisible character just before an accent splits a group
Save this with `POST /shows`. The two group names differ only by a zero-width space.

    {"name": "G", "master": {"name": "M", "channels": [
      {"name": "L", "peak": -500, "group": "cafe\u0301"},
      {"name": "R", "peak": -500, "group": "cafe\u200b\u0301"}]}}

- **The right answer** is 1.02 dB and CLIPS, with no lone groups. NOTES.md says that a group's name is matched whatever "any invisible characters". That's the answer if the same character is one place earlier, in `"caf\u200be\u0301"`.
- **The program** gives -1.99 dB and OK, and the page says "No bus clips". It does warn of two lone groups. With two channels of each spelling, all at -1100, there's no warning either: it gives -1.97 dB and OK, where 1.04 dB and CLIPS is right.
- U+200D and U+034F in that place split the group too, and `"I\u200b\u0307"` doesn't match `"İ"`.

### For the owner to decide
These are all as README.md or NOTES.md says, but could hurt a user. The clip point is 0 in each.

1. **A short sheet hides a near miss.** Kick is at -0.01 dB, and feeds Drums, whose trim is -10 dB. With `?depth=2`, "Drums (+1)" has 10.01 dB of headroom and says OK. Only the page's verdict gives the 0.01 dB.
2. **A short sheet doesn't say which folded bus clips.** If that Kick is at 2 dB in Jazz, and Drums is loudest in Rock, the line reads headroom 4.00, CLIPS, Set "Rock", Clips in "Jazz". That CLIPS departs from the ticket, and is the open question in NOTES.md. It's safer than the ticket's OK.
3. **An overload ahead of a trim or a fader isn't marked.** Two channels at -1 dB reach 2.01 dB, but with a trim of -6 dB their bus says OK. So does the bus of a channel that peaks at 6 dB, with its fader at -12 dB.
4. **A misspelled group can still hide a clip.** Channels at -11 dB in "kick", "kick", "kik" and "kik" read -1.97 dB and OK, with no warning, where one group gives 1.04 dB. A lone "kik" is named on the page, but not on the sheet that's taped to the desk.
5. **A whole number of decibels is taken as hundredths.** A peak of -300 with `"fader": 6` reads -2.94 dB and OK. If 6 dB was meant, it clips by 3 dB.
6. **With sets, the bare rig isn't checked.** A rig that clips by 1 dB gets "No bus clips" if its only set turns that channel down.
7. **A large show can't always be fetched and sent back.** One that was saved as 1,944,126 bytes came back as 2,040,491, and PUT refused that with 413.
8. **Anyone who can reach the server can replace or delete any show,** and there's no undo.

### What was tried, and was right
- **Levels and tables.** 1,500 random shows, up to 16 deep and with gains up to 200 dB, against a model written for this review. That covered the JSON, and 7,842 pairs of a page and a sheet, with and without sets, `?set=` and `?depth=`.
- **Odd input.** Exponents, nulls, repeated fields, 50,000 nested buses and bad queries. About 40 odd names, with quotes, line breaks, formulas and control characters, each went through the page's links, the sheet and its file name.
- **Size.** Shows at the limits, with 30 sets, got each report within 1.4 s. Of 64 calls at once for the slowest, 13 got 429 and the rest were answered. Racing callers stopped at exactly 10,000 shows, and both lists paged through them all.
- **Saved data.** Eight kills during eight callers' writes lost nothing that was acknowledged. A repeat with the same key saved once, even across a restart. Data from before sets was read correctly, as was a folder behind a link. The server refused to start on a file that was cut short or damaged, or on a folder in use.
- **A full memory.** Saving got 507, or sometimes 503 for a large show. Reports, a restart and deleting still worked.
- **Strangers.** Another site's plain-text post got 403, and a foreign host name with the server's port got 421.

The page wasn't seen in a browser, since there was none. Its text, classes and links were read from the HTML.

## 2027-01-07, second review, at 33aa6c1
Two minor bugs, both from unusual names. This review looked where the first didn't, on the built server. The code is the same, so the first review's bug is still there.

### Bug 1: a control character splits a group, and hides a clip
Save this with `POST /shows`. The second group's name ends in a NUL, as one that's exported from a fixed-width field might.

    {"name": "G", "master": {"name": "M", "channels": [
      {"name": "L", "peak": -500, "group": "kick"},
      {"name": "R", "peak": -500, "group": "kick\u0000"}]}}

- **The right answer** is 1.02 dB and CLIPS, or else a 400 for the name. NOTES.md says that a group's name is matched whatever "any invisible characters", and README.md says that's tried "with each such character in Unicode".
- **The program** gives -1.99 dB and OK. The page says "No bus clips", and warns of two lone groups whose names differ only by the NUL.
- All 59 control characters that aren't white space do this, such as U+001B and U+007F. So do the blank U+2800, and U+FFF9 to U+FFFC. With two channels of each spelling, all at -1100, there's no warning: it gives -1.97 dB and OK, where 1.04 dB and CLIPS is right.

### Bug 2: a set's name in Hebrew or Arabic scrambles its headroom on the page
Save this, and fetch its page. The set's name is "Rock" in Hebrew.

    {"name": "G", "master": {"name": "M", "channels": [{"name": "V", "peak": 102}]},
     "sets": [{"name": "\u05e8\u05d5\u05e7"}]}

- **The right answer,** in the list of sets, is `NAME: -1.02 dB of headroom, CLIPS`, as for any other name.
- **The program's line** is laid out as `1.02- :NAME dB of headroom, CLIPS`. The number is parted from its unit, and its minus sign comes after it. The status and the table's numbers are right.
- If a set is named `"Rock\u202e"`, the rest of its line runs backwards, so 12.05 dB of headroom shows as 50.21.
- There's no browser here. That layout is from the served line, put through FriBidi, which follows the same Unicode rules as a browser. The page's markup and styles set no direction.

### More for the owner to decide
The first three follow from NOTES.md. The clip point is 0 in each.

9. **One set's sheet can pass for the whole show's.** A bus is at -5 dB in Jazz and 2 dB in Rock. With `?set=Jazz`, its row says OK, Set "Jazz", and nothing under "Clips in". The whole show's sheet would look just the same if Jazz were the worst set, and both downloads have the same file name.
10. **A muted channel silences the warning of a lone group.** Two kick mics are at -5 dB, and only one was given the group "kick". If a muted spare has that group too, the bus reads -1.99 dB and OK with no warning, where the pair gives 1.02 dB.
11. **Two bands' groups of one name add as one signal.** A "kick" at -5 dB on each of two buses makes the master read 1.02 dB and CLIPS, where two different drums give -1.99 dB. Neither group is reported as lone.
12. **Some spellings that a person would call the same still split a group.** "Bob's" doesn't match "Bob’s", nor "kick" the full-width "ｋｉｃｋ", nor "μπάσο" its usual capitals "ΜΠΑΣΟ", which drop the accent. Nor does "İ" match "i" under a further accent. A pair of channels like that does get the warning.
13. **`DELETE /shows/ID?set=Rock` deletes the whole show,** with every set, and answers 204. Only the reports read `?set=`, but someone who knows it from there could expect to remove one set.
14. **A name that can't be seen isn't refused as blank.** A show named `"\u200b"` is saved, and its link on the front page has no visible text.

### What was tried, and was right
- **The documents.** The figures in README.md's examples, and the sheets in the ticket's cases 1 to 4 at depths 1 to 3.
- **Rounding.** 7,500 buses that were built to land next to a half hundredth, against 60-digit arithmetic. Any that rounded the other way was within 3e-14 dB of the tie.
- **Groups.** About 16,000 pairs of spellings of one character, which differ in case or in how an accent is composed, all matched.
- **Requests.** Repeated and oddly written queries, odd ids, other content types and encodings, chunked bodies and bodies cut short. A PUT that was cut short changed nothing. An idempotency key that was used again for another body or show got 409, and an old repeat neither undid a later PUT nor brought back a deleted show.
- **Saved data.** 800 replacements of a 2 MB show, while three callers read it, and then a restart. No report mixed two versions, the folder was under 10 MB whenever it was measured, and the other shows came back byte for byte. With the size of its files limited, the server answered 507, kept exactly what it had acknowledged, and saved again once the limit was lifted. Paging went on correctly after the shows at its cursor were deleted.
- **Load.** Shows with 120,000 changes saved in 0.1 s, and 16 at once were all saved. While eight callers asked for the slowest page, a small sheet took at most 0.12 s and no save failed, even on one core.
- **The sheet.** 34 bus names that resemble numbers, dates or formulas. Those that the library guards get a leading ', as in "'1-2" and "'5.1", but "Jan 7" and "8 PM" don't. There's no spreadsheet here to open it in.
- **Other sites.** With and without `HOSTS`, a foreign page's form post got 403, and no preflight was approved.
