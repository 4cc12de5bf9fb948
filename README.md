# Mix Bus Headroom Checker

This HTTP service tells a live sound engineer, before soundcheck, which buses of a show will clip. You save the show's channels in a tree of buses. The service then gives each bus's level and headroom as a page, as a sheet to tape beside the desk, or as JSON.

## From a show to its sheet

Build the server and start it:

    stet build
    tmp/main

In another terminal, save a show and fetch its sheet. The reply to the save holds the show's id, which `cut` picks out.

    id=$(curl -s 127.0.0.1:8080/shows --json '{
      "name": "Main stage",
      "clip_point": 0,
      "master": {
        "name": "Master", "trim": -300,
        "channels": [
          {"name": "Vocal", "peak": -600},
          {"name": "Spare", "peak": 0, "muted": true}],
        "buses": [
          {"name": "Drums", "channels": [
            {"name": "Kick in", "peak": -300, "fader": -200, "group": "kick"},
            {"name": "Kick out", "peak": -500, "group": "kick"}]}]}}' | cut -d '"' -f 4)
    curl -s "127.0.0.1:8080/shows/$id/headroom.csv"

The sheet says that Drums clips by 1.02 dB, and that Master has 1.19 dB of headroom:

    Bus,Feeds into,Trim (dB),Level (dB),Clip point (dB),Headroom (dB),Status
    "Master","","-3.00","-1.19","0.00","1.19","OK"
    "Drums","Master","0.00","1.02","0.00","-1.02","CLIPS"

Add `-OJ` to the second command to save the sheet as "Main stage headroom.csv". To see the show's page, open http://127.0.0.1:8080.

The server keeps its data in data/. Set `HOST`, `PORT` or `DATA` to change where it listens or saves. If other machines can reach it, set `HOSTS` to its names, so that another site's page can't call it through a visitor's browser. **Nobody signs in, so anyone who can reach it can read, replace or delete every show, and there's no undo.**

## Describing a show

In JSON, every level is in whole hundredths of a decibel, so -600 is -6.00 dB. A number with a decimal point, such as `6.0`, is refused. **A plain `6` is still 0.06 dB,** so write `600` for 6 dB. A `fader`, a `trim` or the `clip_point` is 0 if you leave it out.

A bus clips if its level reaches the show's clip point. **Only buses are marked, each after its trim.** An overload in a channel, or ahead of a bus's trim, isn't reported.

Channels with the same `group` carry the same signal, and add as amplitudes wherever they meet, even if they belong to different bands. The rest add as power. A group's name is matched whatever its case, the width of its blanks, or any invisible or control characters in it. **Spellings that can be seen to differ are different groups,** such as "Bob's" with a straight apostrophe and "Bob’s" with a curly one.

A misspelled group splits its channels apart, and their bus then reads too low. So the page warns of each group that has only one channel, and the JSON lists those as `lone_groups`. The sheet has no such warning. **A misspelling that two channels share goes unnoticed,** even if one of them is muted.

A name may be in any script. On a page, it reads in its own direction and moves nothing around it. The sheet and the JSON have names as you typed them, and don't guard against their direction. So a spreadsheet may show the "(+4)" after a Hebrew bus on the wrong side, or run " only)" backwards after a set's name that ends in U+202E. Numbers and statuses have cells of their own, so they can't be moved.

## Sets

If bands take turns on one rig, give the show a set for each, up to 30. A set lists its changes to the rig, which may be to a channel's `peak`, `fader` and `muted`, and to a bus's `trim`. Whatever it leaves out is as on the rig, and nothing carries over from another set.

    id=$(curl -s 127.0.0.1:8080/shows --json '{
      "name": "Gig",
      "master": {
        "name": "Master", "trim": -300,
        "channels": [{"name": "Vocal", "peak": -600}],
        "buses": [
          {"name": "Drums", "channels": [
            {"name": "Kick in", "peak": -300, "fader": -200, "group": "kick"},
            {"name": "Kick out", "peak": -500, "group": "kick"}]}]},
      "sets": [
        {"name": "House"},
        {"name": "Rock", "channels": [{"name": "Kick in", "peak": -100}]},
        {"name": "Jazz", "buses": [{"name": "Drums", "trim": -600}]}]}' | cut -d '"' -f 4)
    curl -s "127.0.0.1:8080/shows/$id/headroom.csv"

Each bus is then reported in its worst set, which is the one that makes it loudest:

    Bus,Feeds into,Trim (dB),Level (dB),Clip point (dB),Headroom (dB),Status,Set,Clips in
    "Master","","-3.00","-0.29","0.00","0.29","OK","Rock",""
    "Drums","Master","0.00","2.08","0.00","-2.08","CLIPS","Rock","House, Rock"

Add `?set=Jazz` to the page, the sheet or the JSON to see that set alone, where nothing clips. That sheet is named "Gig - Jazz headroom.csv", and its first heading is "Bus (Jazz only)", so that it can't pass for the whole show's.

**If a show has sets, only they count.** To check the bare rig too, add a set with no changes, like House.

A set can only change channels and buses whose names are unique, a channel's among the rig's channels and a bus's among its buses. Names have to match exactly as typed, or the show is refused.

To change or remove one set, fetch the show, edit its `sets`, and send it all back with `PUT`. **That replaces the whole show, so if two people edit one, the later save wins.**

## A short table for the desk

If the sheet is too long, add `?depth=N` to it or to the page, where N is from 1 to 16. The master is at depth 1, and the buses that feed it are at 2. Each deeper bus is folded into the listed bus that it goes through, so "Drums (+4)" would stand for Drums and four more. It works with a set too, as in `?set=Jazz&depth=2`.

    curl -s "127.0.0.1:8080/shows/$id/headroom.csv?depth=1"

For Gig, that leaves one line:

    Bus,Feeds into,Trim (dB),Level (dB),Clip point (dB),Headroom (dB),Status,Set,Clips in
    "Master (+1)","","-3.00","-0.29","0.00","0.29","CLIPS","Rock","House, Rock"

**A line says CLIPS if any bus that it stands for clips,** and "Clips in" has the sets in which any does. So if a line has headroom and still says CLIPS, the trouble is in a folded bus, and the listed bus's trim won't cure it. The page's verdict names that bus, and "All buses" leads to the full table.

**A line's numbers are always the listed bus's own,** so a short sheet doesn't show that a folded bus is close to clipping.

## Routes

NOTES.md has the limits on a show, and the finer rules of these routes.

| Route | What it does |
|-|-|
| `POST /shows` | Saves a show, and returns its `id` |
| `GET /shows` | Lists the shows, newest first. For more, pass the reply's `next` as `?from=` |
| `GET`, `PUT` or `DELETE /shows/:id` | Fetches, replaces or deletes a whole show. A `PUT` or `DELETE` with any query parameter is refused |
| `GET /` | The page that lists the shows |
| `GET /shows/:id/headroom` | The page with the bus tree |
| `GET /shows/:id/headroom.csv` | The sheet |
| `GET /shows/:id/headroom.json` | Each bus's level, headroom, status and worst set, each set's headroom, and the lone groups |
| `GET /healthz` | Says whether the server is ready |

## What's proved

The proofs cover what's worked out for a report, for every show that's within the limits. `stet prove` checks them.

### Levels

In a show with sets, these hold within each set. The whole show's table can take its rows from different sets, so there a bus may read lower than one that feeds it.

- A bus's level is the sum of the unmuted channels that reach it, after their faders and every trim on the way, rounded once. A group adds as amplitudes, and the rest as power.
- A bus is silent exactly when no unmuted channel reaches it.
- A channel by itself keeps its level, apart from the trims. If just two reach a bus, at the same level, they rise by 6.02 dB if they're in one group and by 3.01 dB if they aren't, whichever buses they came through.
- Apart from its own trim, a bus is never quieter than an unmuted channel or a bus that feeds it.
- Adding, removing or changing a muted channel changes no bus's level.
- Reordering a bus's inputs changes neither its level nor that of any bus above it.
- Adding an ignored character anywhere in a group's name leaves it the same group, both for levels and for the warning of lone groups.

### Reports

- The full table has each bus once, with its own level. Its headroom is the clip point minus that level, and it's marked as clipping exactly when none is left.
- The verdict names exactly the buses that clip. If none does, it gives the least headroom of any bus, or says that all are silent.
- The lone groups are exactly those with one channel in the whole show, muted or not. They're named as typed, in the order of the full table.
- Working out a report always ends, and never crashes, unless it runs out of stack, memory or time.

### Sets

- A set's levels are those of the rig with that set's changes made, and no other set's.
- Each bus is reported in the set that makes it loudest, with that set's name, trim and channels. The first set wins a tie. A bus that's always silent names no set, and has the first set's trim and channels.
- In the full table, a bus that clips in any set is marked as clipping, and lists exactly the sets in which it does, in order.
- Each set is listed, in order, with the least headroom of any bus in it and a status to match.

### Short tables

- Each bus down to the depth has a line, in order, with the same trim, level, headroom, channels and worst set as in the full table. With no depth, nothing is folded.
- A line is marked as clipping if its own bus clips, or one that's folded into it. Otherwise it keeps its status. So a short table shows a clip exactly when the full one does.

## What's only tested

`stet test --scripts` runs the tests. Those of a module are beside it in src/, and test/ has a script that runs the built server.

- **Writing a report out is only tested.** So is fetching the show, picking the set and the depth that you asked for, and sending the reply. The page, the sheet and the JSON are compared with a floating-point model on random shows, with and without sets, in full and short. Other tests follow the page's links, and check that one set's sheet names that set.
- Converting to and from decibels is tested to be right to the nearest hundredth, at every entry of its table and with up to 4,000 channels.
- Which characters a group's name ignores, and which other spellings count as the same group, is tested with each such character and on random spellings.
- In a short table, it's tested that each deeper bus is folded into the bus that it goes through, and that a line's name, its "(+N)" and its "Clips in" are right.
- It's tested that a bus or a set that will clip is red on the page, with no green, and that no name moves the text around it. The tests work out the colors and the layout without a browser.
- It's tested that a bad show or depth is refused, and so is a `PUT` or `DELETE` with a query, and that a refusal changes nothing. The limits on a show, the names in its sets and the number of shows are checked whenever one is saved.
- Simulated crashes, power failures and full disks test that a save, a replacement or a deletion is all or nothing, and is kept once it's acknowledged. A retry with the same `idempotency-key` header doesn't save a show twice.
- The script tests that the largest and the slowest shows that we know of get their reports, and that a deep show takes about as long as a flat one. With 30 sets, each report has to come within 10 seconds, and takes about one.
