# Notes

## Rules that must always hold
1. Two equal copies of a signal rise by 6.02 dB, and two equal independent channels by 3.01 dB.
2. A bus is never quieter than its loudest unmuted input, after the bus's trim.
3. A muted channel changes no bus above it.
4. Reordering a bus's inputs never changes its level.
5. A bus that will clip is never shown as safe, in words or in color, on the page or on the sheet. On the whole show's reports, that goes for a clip in any set.
6. A show that I was told is saved is still there after a crash, just as I saved it. So is a replacement, and a deleted show stays deleted.
7. A show that's within the limits gets all three reports, even the slowest one with 30 sets, unless the server is too busy. One whose memory is full counts as too busy.
8. The page and the JSON name exactly the groups that have one channel, and that never changes a level.
9. A number that I write with a decimal point is never saved as hundredths.
10. A set's levels are exactly what I'd get by making its changes on the rig by hand, whatever the other sets say.
11. The whole show's report gives each bus its highest level in any set.
12. Folding changes no number: each trim, level and headroom in a short table is the one that the full table gives that bus.
13. A request that names one set never deletes or replaces my show.
14. A sheet of one set always says that it's of that set only.
15. Adding an ignored character anywhere in a group's name never changes a level, or which groups are lone.

In a show with sets, rules 1 to 4 hold within each set, and a report of one set answers for that set alone.

## Other rules
These are the ones that neither SPEC.md nor README.md gives.

### Levels and groups
- A bus's level is rounded to the nearest hundredth from the channels below it, so adding up its inputs' rounded levels by hand can be 0.01 dB off.
- A bus that clips passes its whole level on, as if it hadn't been cut off.
- A silent bus's level and headroom are null in the JSON, a dash on the page and an empty cell in the sheet.
- In a group's name, spaces at either end don't count, the Turkish ı and İ match i, and the blank U+2800 is a space. The ignored characters are those that Unicode calls default ignorable, every control character that isn't white space, and U+FFF9 to U+FFFC. The name is still kept as typed.
- Groups and routing belong to the rig, so no set changes which groups are lone. A lone group doesn't keep a show from being saved, and changes no verdict or status.

### Limits and refusals
- A peak, a fader, a trim or a clip point is from -200.00 to 200.00 dB, and is written with no decimal point or exponent.
- A name isn't blank, and has at most 80 characters, counting ignored ones. Buses and channels may share names.
- A show has at most 4,000 channels and 1,000 buses, which are at most 16 deep, counting the master.
- No two sets share a name, exactly as typed, and a set changes each channel or bus at most once. A change's `peak`, `fader` or `muted` can't be null, and a bus's change needs its `trim`.
- A show that breaks one of those rules, in its rig or its sets, or has an unknown field, gets 400 and isn't saved. If one field is at fault, the reply names it, and for a repeat that's the later one.
- A show of over 2 MB gets 413, even a fetched one that's sent back, which has grown by its defaults.
- A PUT or DELETE with any query parameter, even an empty one, gets 400 with the first as its field. A bare `?` isn't a parameter.
- Of several mistakes in a write, the first of these is reported: its size, its query, a bad field or number, a name in its sets, and an unknown id. Sets are taken in order, each with its own name, then its channels, then its buses.
- The server keeps at most 10,000 shows, and saving another gets 409. Shows have no total size, and they're all kept in memory. Once that's full, saving gets 507 and the largest reports may get 503, but deleting still works.
- On the page or the sheet, a bad or empty `depth` gets 400 with that field, even if the show or the set is unknown. The JSON ignores `depth`. On any report, an unknown or empty `set` gets 404.

### Reports
- Each row is from its own bus's worst set, so it needn't add up from the rows that feed it. The verdict is worded from those rows.
- In the JSON, each bus has `set`, its worst set or null, and `clips_in`. `sets` has each set's name, least headroom (null if all its buses are silent) and status. With no sets, those are null, `[]` and `[]`.
- Only a show with sets has the columns "Set" and "Clips in", on its sheet and its page.
- Above its table, the page has the verdict, then any warning of lone groups, in neither the safe nor the clipping colors, and then the sets. Each set has its headroom and status, is colored as a bus is, and links to its own page. All three cover every bus, folded or not.
- One set's page names the set in its heading, links back to the whole show, and downloads that set's sheet. A sheet names its set at any depth, and even if it's the show's only one.
- A short page leaves out the channels of folded buses. If a page has `depth`, even one that folds nothing, its links to the sheet, each set and the whole show keep it. "All buses" drops it, and keeps the set.
- On a page, and in its title, each name reads in the direction of its first letter. The page leaves out a name's U+202A to U+202E and U+2066 to U+2069, which only steer direction, and shows a tab or a paragraph separator as a space.
- The sheet tells buses apart by what they feed into, nearest first, or else only by their order. It puts a ' before a bus's or a set's name that a spreadsheet would take for a formula or a number.
- In the sheet's file name, a slash, a control character or one that steers direction becomes `_`.
