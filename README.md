# Mix Bus Headroom Checker

An HTTP service that tells a live sound engineer which buses of a show will clip. Save your channels in a tree of buses, and it gives each bus's level and headroom as a page, as a sheet to tape beside the desk, or as JSON.

## Running it

    stet build
    tmp/main

It listens on http://127.0.0.1:8080 and keeps its data in data/. Set `HOST`, `PORT` or `DATA` to change those. If other machines can reach it, set `HOSTS` to its names, so that another site's page can't call it through a visitor's browser. **Nobody signs in, so anyone who can reach it can read and change every show.**

Save a show, and then open http://127.0.0.1:8080 to see it:

    curl 127.0.0.1:8080/shows --json '{
      "name": "Main stage",
      "clip_point": 0,
      "master": {
        "name": "Master", "trim": -300,
        "channels": [
          {"name": "Vocal", "peak": -600},
          {"name": "Spare", "peak": 0, "muted": true}],
        "buses": [
          {"name": "Drums", "channels": [
            {"name": "Kick in", "peak": -300, "fader": -200, "group": "kick"},
            {"name": "Kick out", "peak": -500, "group": "kick"}]}]}}'

Drums clips by 1.02 dB, and Master has 1.19 dB of headroom.

In JSON, every level is in whole hundredths of a decibel, so -600 is -6.00 dB. A number with a decimal point, such as `6.0`, is refused. **A plain `6` is still 0.06 dB,** so write `600` for 6 dB.

`fader`, `trim` and `clip_point` are 0 if you leave them out. Channels with the same `group` carry the same signal, and add as amplitudes wherever they meet. The rest add as power. A bus clips if its level, after its trim, reaches the clip point.

A group's name is matched whatever its case, the width of its blanks, or any invisible or control characters in it. **Spellings that can be seen to differ are different groups,** such as "Bob's" with a straight apostrophe and "Bob’s" with a curly one.

A misspelled group splits its channels apart, and their bus then reads too low. So the page warns of each group that has only one channel, and the JSON lists those as `lone_groups`. **A misspelling that two channels share goes unnoticed.**

**Only buses are marked, each after its trim.** An overload in a channel, or ahead of a bus's trim, isn't reported.

The sheet and the JSON have names just as you typed them, and don't guard against a name's direction as the pages do. So a spreadsheet may show a Hebrew bus's "(+4)" on the wrong side, or run " only)" backwards after a set's name that ends in U+202E. Numbers and statuses have cells of their own, so they can't be moved.

## Sets

If bands take turns on one rig, give the show a set for each, up to 30. A set lists its changes to the rig: any of a channel's `peak`, `fader` and `muted`, and a bus's `trim`. Whatever it leaves out is as on the rig, and nothing carries over from another set.

    curl 127.0.0.1:8080/shows --json '{
      "name": "Gig",
      "master": {
        "name": "Master", "trim": -300,
        "channels": [{"name": "Vocal", "peak": -600}],
        "buses": [
          {"name": "Drums", "channels": [
            {"name": "Kick in", "peak": -300, "fader": -200, "group": "kick"},
            {"name": "Kick out", "peak": -500, "group": "kick"}]}]},
      "sets": [
        {"name": "House"},
        {"name": "Rock", "channels": [{"name": "Kick in", "peak": -100}]},
        {"name": "Jazz", "buses": [{"name": "Drums", "trim": -600}]}]}'

Each bus is then reported in its worst set, which is the one that makes it loudest. Here Drums clips in House and Rock, and its worst set is Rock, by 2.08 dB. Add `?set=Jazz` to the page, the sheet or the JSON to see that set alone, where nothing clips. That sheet is named "Gig - Jazz headroom.csv", and its first heading is "Bus (Jazz only)", so that it can't pass for the whole show's.

**A set can only change channels and buses whose names are unique,** a channel's among the rig's channels and a bus's among its buses. Names have to match exactly as typed, or the show is refused.

**If a show has sets, only they count.** To check the bare rig too, add a set with no changes, like House.

To change or remove one set, fetch the show, edit its `sets`, and send it all back with `PUT`.

## A short table for the desk

If the sheet is too long, add `?depth=N` to it or to the page, where N is from 1 to 16. The master is at depth 1, and the buses that feed it are at 2. With the show's `id` in place of ID, this gets a sheet of just those:

    curl -OJ '127.0.0.1:8080/shows/ID/headroom.csv?depth=2'

Each deeper bus is folded into the listed bus that it goes through, so "Drums (+4)" stands for Drums and four more. It works with a set too, as in `?set=Jazz&depth=2`.

**A line says CLIPS if any bus that it stands for clips,** and "Clips in" has the sets in which any does. Its numbers are always the listed bus's own. So if a line has headroom and still says CLIPS, the trouble is in a folded bus, and the listed bus's trim won't cure it. The page's verdict names that bus, and "All buses" leads to the full table.

## Routes

| Route | What it does |
|-|-|
| `POST /shows` | Saves a show, and returns its `id` |
| `GET /shows` | Lists the shows, newest first. For more, pass the reply's `next` as `?from=` |
| `GET`, `PUT` or `DELETE /shows/:id` | Fetches, replaces or deletes a whole show. A `PUT` or `DELETE` with any query parameter is refused |
| `GET /` | The page that lists the shows |
| `GET /shows/:id/headroom` | The page with the bus tree |
| `GET /shows/:id/headroom.csv` | The sheet |
| `GET /shows/:id/headroom.json` | Each bus's level, headroom, status and worst set, each set's headroom, and the lone groups |
| `GET /healthz` | Says whether the server is ready |

## What's proved

These hold for every show that's within the limits in NOTES.md. **The proofs cover what's worked out for a report. Writing that out as a page, a sheet or JSON is only tested.** So is picking the set and the depth that you asked for.

### Levels

In a show with sets, these hold within each set. The whole show's table can take its rows from different sets, so there a bus may read lower than one that feeds it.

- A bus's level is the sum of the unmuted channels that reach it, after their faders and every trim on the way, rounded once. A group adds as amplitudes, and the rest as power. It's only tested that converting to and from decibels is accurate.
- A bus is silent exactly when no unmuted channel reaches it.
- A channel by itself keeps its level, apart from the trims. If just two reach a bus, at the same level, they rise by 6.02 dB if they're in one group and by 3.01 dB if they aren't, whichever buses they came through.
- Apart from its own trim, a bus is never quieter than an unmuted channel or a bus that feeds it.
- Adding, removing or changing a muted channel changes no bus's level.
- Reordering a bus's inputs changes neither its level nor that of any bus above it.
- Adding an ignored character anywhere in a group's name leaves it the same group, both for levels and for the warning of lone groups.

Which characters are ignored, and which other spellings count as the same group, is only tested.

### Reports

- The full table has each bus once, with its own level. Its headroom is the clip point minus that level, and it's marked as clipping exactly when none is left.
- The verdict names exactly the buses that clip. If none does, it gives the least headroom of any bus, or says that all are silent.
- The lone groups are exactly those with one channel in the whole show, muted or not. They're named as typed, in the order of the full table.
- Working out a report always ends, and never crashes, unless it runs out of stack, memory or time. Fetching the show and sending the reply are only tested.

### Sets

- A set's levels are those of the rig with that set's changes made, and no other set's.
- Each bus is reported in the set that makes it loudest, with that set's name, trim and channels. The first set wins a tie. A bus that's always silent names no set, and has the first set's trim and channels.
- In the full table, a bus that clips in any set is marked as clipping, and lists exactly the sets in which it does, in order.
- Each set is listed, in order, with the least headroom of any bus in it and a status to match.

### Short tables

- Each bus down to the depth has a line, in order, with the same trim, level, headroom, channels and worst set as in the full table. With no depth, nothing is folded.
- A line is marked as clipping if its own bus clips, or one that's folded into it. Otherwise it keeps its status. So a short table shows a clip exactly when the full one does.

It's only tested that each deeper bus is folded into the bus that it goes through, and that a line's name, its "(+N)" and its "Clips in" are right.

## What's only tested

- The page, the sheet and the JSON say the right thing of every bus, so one that will clip is never shown as safe. The page and the JSON also name the right lone groups. They're compared with a floating-point model, through the server, on random shows up to 16 deep, with and without sets, in full and at a random depth.
- One set's reports have the rows of a show with that set alone, and the page's links lead to it whatever its name. Its sheet names it in the first heading and the file name, at any depth, and no other sheet does.
- A short page's links keep its depth, apart from "All buses" and "All shows". A bad depth is refused, with the field, and the JSON ignores it.
- A show is refused, with the field, if a set's name is repeated, or a change's name is repeated, unknown or shared.
- By the page's own style sheet, a bus that will clip has a red row and a red verdict, with no green in either. A set that will clip is red in the same way. The tests work those colors out from the HTML and CSS, without a browser.
- A name in Hebrew or Arabic, or with characters that steer direction, reads as it does alone and moves nothing else on a page. That's tried on random names of every kind. The tests work out the layout by Unicode's rules, without a browser.
- Each bus's level is right to the nearest hundredth. The table of decibels is checked at every entry, and levels are compared with that model, with up to 4,000 channels.
- Group names match whatever their case, blanks or ignored characters, which NOTES.md lists. That's tried with each such character, and on random spellings. No other mark, sign or control character is ignored.
- A number with a decimal point is refused by POST and PUT, with its field, wherever it is in a random show.
- A PUT or DELETE with a query parameter, such as `?set=`, is refused with that field, and changes nothing. That's tried on random queries.
- Saving, replacing or deleting a show is all or nothing, and once it's acknowledged it outlasts crashes, power failures and a full disk. A retry with the same `idempotency-key` header doesn't save a show twice.
- The largest show gets its reports from the built server, and a deep show's take about as long as a flat one's. With 30 sets, the slowest show that we know of gets each report, full or short, within 10 seconds. It takes about one.

## What's checked as it runs

The ranges and sizes in NOTES.md, the names in sets, and the limit of 10,000 shows, are checked whenever a show is saved.
