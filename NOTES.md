# Notes

## Rules that must always hold
1. Two equal copies of a signal rise by 6.02 dB, and two equal independent channels by 3.01 dB.
2. A bus is never quieter than its loudest unmuted input, after the bus's trim.
3. A muted channel changes no bus above it.
4. Reordering a bus's inputs never changes its level.
5. A bus that will clip is never shown as safe, in words or in color, on the page or on the sheet.
6. A show that I was told is saved is still there after a crash, just as I saved it. So is a replacement, and a deleted show stays deleted.
7. A show that's within the limits gets all three reports, even the slowest one with 30 sets, unless the server is too busy. One whose memory is full counts as too busy.
8. The page and the JSON name exactly the groups that have one channel, and that never changes a level.
9. A number that I write with a decimal point is never saved as hundredths.
10. A set's levels are exactly what I'd get by making its changes on the rig by hand, whatever the other sets say.
11. The whole show's report gives each bus its highest level in any set, so one that clips in any set is never shown there as safe.
12. Folding changes no number: each trim, level and headroom in a short table is the one that the full table gives that bus.
13. A request that names one set never deletes or replaces my show.
14. A sheet of one set always says that it's of that set only.
15. Adding an ignored character anywhere in a group's name never changes a level, or which groups are lone.

In a show with sets, rules 1 to 4 hold within each set, and a report of one set answers for that set alone.

## Other rules
- There are no accounts. Anyone who can reach the server can read and change every show.
- A show has one clip point for all of its buses. A bus that's exactly at it clips.
- A bus is measured after its trim, and only buses are marked.
- A bus's level is rounded once, to the nearest hundredth, from the channels below it. So adding up the rounded levels of its inputs by hand can give an answer that's 0.01 dB off.
- A bus that clips passes its whole level on, as if it hadn't been cut off.
- A bus that no unmuted channel reaches is silent. It has no level or headroom: null in JSON, a dash on the page and an empty cell in the sheet.
- A group stays correlated across buses. So two bands that each have a group named "kick" add as amplitudes where their buses meet.
- A group's name is matched throughout the show, whatever its case, the spaces around it, the width of the gaps between its words, or any ignored characters. The Turkish ı and İ match i, and the blank U+2800 counts as a space. The name is still kept as typed.
- The ignored characters are those that Unicode calls default ignorable, such as a zero-width space, every control character that isn't white space, and U+FFF9 to U+FFFC. They still count toward a name's 80 characters.
- A group is lone if exactly one channel in the whole show has it, counting muted ones. Names match as they do for levels, and spellings aren't guessed at.
- The JSON's `lone_groups` has each lone group's name as typed, in the order in which the page lists their channels. If there are any, the page names them just under the verdict, in neither the safe nor the clipping colors. Such a show is still saved, and its verdict, statuses and sheet take no notice.
- On a page, and in its title, each name reads in the direction of its first letter, and moves nothing around it, not even a folded line's "(+4)". The page leaves out a name's U+202A to U+202E and U+2066 to U+2069, which only steer direction, and shows a tab or a paragraph separator in it as a space. The sheet and the JSON don't.
- Buses and channels may share names. The sheet tells buses apart by what they feed into, nearest first. If that's the same too, only their order does.
- A peak, a fader, a trim or a clip point is from -200.00 to 200.00 dB. A name isn't blank, and has at most 80 characters.
- A peak, a fader, a trim or a clip point that's written with a decimal point, even `0.0`, gets 400 with its field, and nothing is saved or replaced. A name may hold points and digits.
- A show has at most 4,000 channels and 1,000 buses, which are at most 16 deep, counting the master. A show that breaks one of these limits, or has an unknown field, gets 400. One over 2 MB gets 413, even a fetched show that's sent back, which has grown by its defaults.
- The server keeps at most 10,000 shows. Saving another gets 409. Shows have no total size, and they're all kept in memory. Once that's full, saving gets 507 and the largest reports may get 503, but deleting still works.
- PUT replaces the whole show. If two people edit one, the later save wins.
- A PUT or DELETE of a show with any query parameter, even an empty one, gets 400 and changes nothing. The field is the first parameter. That comes before a mistake in the body or an unknown id, but after 413. A bare `?` isn't a parameter.

### Sets
- A show has at most 30 sets. A set may change a channel's peak, fader or mute, and a bus's trim. What it leaves out is as on the rig, and nothing carries over between sets. Groups and routing belong to the rig, so lone groups ignore sets.
- The names of sets, and those in their changes, match exactly as typed. A channel and a bus that share a name don't get in each other's way.
- A show gets 400, and isn't saved, if a change's name matches no channel (or bus) or several, if a set changes one twice, or if two sets share a name. The field is the offending name, the later one if it's a repeat. Of several, it's the first, taking each set's name, then its channels, then its buses.
- The rules on numbers, names, unknown fields and size apply inside sets. A change's `peak`, `fader` or `muted` may be left out, but can't be null. A bus's change needs its `trim`.
- If a show has sets, only they count, and not the bare rig.
- A bus's worst set gives it the highest reported level, and is the first listed on a tie. The bus's level, headroom, status, trim and channels are that set's, and the verdict is worded from those rows. So rows may come from different sets, and then a bus's row needn't add up from those of the buses that feed it.
- A bus that's silent in every set has no worst set, and shows the first set's trim and channels.
- In the JSON, each bus has `set`, its worst set or null, and `clips_in`, the sets in which it clips, in the show's order. `sets` has each set's name, the least headroom of any bus in it (null if all are silent) and a status to match. With no sets, those are null, `[]` and `[]`.
- Only a show with sets has the last two columns "Set" and "Clips in", on its sheet and its page. The sheet guards set names against formulas, as it does bus names.
- The page lists the sets above the table, after the verdict and any warning. Each has its headroom and status, is colored as a bus is, and links to its own page.
- `?set=NAME` on any report answers as if the show had that set alone, except that the page and the sheet say which set it is. That page names the set in its heading, links back to the whole show, and downloads that set's sheet. An unknown or empty name gets 404.
- With `?set=Jazz`, the sheet of the show Gig is named "Gig - Jazz headroom.csv", and its first heading is "Bus (Jazz only)". That goes for any depth, and for a show's only set. In a file's name, a slash, a control character or one that steers direction becomes `_`.

### Short tables
- `?depth=N` on the page or the sheet lists the buses down to depth N, where the master is at 1. Each deeper bus is folded into the listed bus that it goes through, and the page leaves out its channels. The JSON ignores `depth`, even a bad one.
- N is a whole number from 1 to 16. Anything else, even an empty one, gets 400 with the field `depth`.
- A bus's name is followed by the number of buses that are folded into it, at any depth, as in "Drums (+4)". The line stands for them all, so it's red and says "CLIPS" if any of them clips, and "Clips in" has each set in which any does, in the show's order. The rest, including its numbers and "Set", is the listed bus's own.
- The verdict, the warning of lone groups and the list of sets cover every bus, folded or not.
- On a page with `depth`, even one that folds nothing, the download link and the links to each set and to the whole show keep the depth. "All buses" leads to the same page without it, and keeps the set.
