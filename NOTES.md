# Notes

## Open questions
None.

## Rules that must always hold
1. Two equal copies of a signal rise by 6.02 dB, and two equal independent channels by 3.01 dB.
2. A bus is never quieter than its loudest unmuted input, after the bus's trim.
3. A muted channel changes no bus above it.
4. Reordering a bus's inputs never changes its level.
5. A bus that will clip is never shown as safe, in words or in color, on the page or on the sheet.
6. A show that I was told is saved is still there after a crash, just as I saved it. So is a replacement, and a deleted show stays deleted.
7. A show that's within the limits gets its report, unless the server is too busy. One whose memory is full counts as too busy.
8. The page and the JSON name exactly the groups that have one channel, and that never changes a level.
9. A number that I write with a decimal point is never saved as hundredths.

## Other rules
- There are no accounts. Anyone who can reach the server can read and change every show.
- A show has one clip point for all of its buses. A bus that's exactly at it clips.
- A bus is measured after its trim, and only buses are marked.
- A bus's level is rounded once, to the nearest hundredth, from the channels below it. So adding up the rounded levels of its inputs by hand can give an answer that's 0.01 dB off.
- A bus that clips passes its whole level on, as if it hadn't been cut off.
- A bus that no unmuted channel reaches is silent. It has no level or headroom: null in JSON, a dash on the page and an empty cell in the sheet.
- A group stays correlated across buses. So two bands that each have a group named "kick" add as amplitudes where their buses meet.
- A group's name is matched throughout the show, whatever its case, the spaces around it, the width of the gaps between its words, or any invisible characters. The Turkish ı and İ match i.
- A group is lone if exactly one channel in the whole show has it, counting muted ones. Names match as they do for levels, and spellings aren't guessed at.
- The JSON's `lone_groups` has each lone group's name as typed, in the order in which the page lists their channels. If there are any, the page names them just under the verdict, in neither the safe nor the clipping colors. Such a show is still saved, and its verdict, statuses and sheet take no notice.
- Buses and channels may share names. The sheet tells buses apart by what they feed into, nearest first. If that's the same too, only their order does.
- A peak, a fader, a trim or a clip point is from -200.00 to 200.00 dB. A name isn't blank, and has at most 80 characters.
- A peak, a fader, a trim or a clip point that's written with a decimal point, even `0.0`, gets 400 with its field, and nothing is saved or replaced. A name may hold points and digits.
- A show has at most 4,000 channels and 1,000 buses, which are at most 16 deep, counting the master. A show that breaks one of these limits, or has an unknown field, gets 400. One over 2 MB gets 413, even a fetched show that's sent back, which has grown by its defaults.
- The server keeps at most 10,000 shows. Saving another gets 409. Shows have no total size, and they're all kept in memory. Once that's full, saving gets 507 and the largest reports may get 503, but deleting still works.
- PUT replaces the whole show. If two people edit one, the later save wins.
