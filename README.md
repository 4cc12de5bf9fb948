# Mix Bus Headroom Checker

An HTTP service that tells a live sound engineer which buses of a show will clip. Save your channels in a tree of buses, and it gives each bus's level and headroom as a page, as a sheet to tape beside the desk, or as JSON.

## Running it

    stet build
    tmp/main

It listens on http://127.0.0.1:8080 and keeps its data in data/. Set `HOST`, `PORT` or `DATA` to change those. **Nobody signs in, so anyone who can reach it can read and change every show.**

Save a show, and then open http://127.0.0.1:8080 to see it:

    curl 127.0.0.1:8080/shows --json '{
      "name": "Main stage",
      "clip_point": 0,
      "master": {
        "name": "Master", "trim": -300,
        "channels": [
          {"name": "Vocal", "peak": -600},
          {"name": "Spare", "peak": 0, "muted": true}],
        "buses": [
          {"name": "Drums", "channels": [
            {"name": "Kick in", "peak": -300, "fader": -200, "group": "kick"},
            {"name": "Kick out", "peak": -500, "group": "kick"}]}]}}'

Drums clips by 1.02 dB, and Master has 1.19 dB of headroom.

In JSON, every level is in whole hundredths of a decibel, so -600 is -6.00 dB. `fader`, `trim` and `clip_point` are 0 if you leave them out. Channels with the same `group` carry the same signal, and add as amplitudes wherever they meet. The rest add as power. A bus clips if its level, after its trim, reaches the clip point.

| Route | What it does |
|-|-|
| `POST /shows` | Saves a show, and returns its `id` |
| `GET /shows` | Lists the shows, newest first. For more, pass the reply's `next` as `?from=` |
| `GET`, `PUT` or `DELETE /shows/:id` | Fetches, replaces or deletes a show |
| `GET /` | The page that lists the shows |
| `GET /shows/:id/headroom` | The page with the bus tree |
| `GET /shows/:id/headroom.csv` | The sheet |
| `GET /shows/:id/headroom.json` | Each bus's level, headroom and status |
| `GET /healthz` | Says whether the server is ready |

## What's proved

These hold for every tree of buses whose levels get worked out. That the work never stops with a panic is only tested, up to the largest show.

- A bus is never quieter than any unmuted channel or any bus that feeds it, after its trim.
- Adding, removing or changing a muted channel changes the level of no bus.
- Reordering a bus's channels, or the buses that feed it, changes neither its level nor that of any bus above it.
- A bus's headroom is the clip point minus its level, and its status is `clips` exactly when none is left. Putting those on the page, the sheet and the JSON is only tested.

## What's only tested

- Two equal copies rise by 6.02 dB, and two equal independent channels by 3.01 dB. That's tried at every level that a channel can have.
- Each bus's level is right to the nearest hundredth. That's compared with a floating-point model, on random trees.
- A saved show outlasts crashes, power failures and a full disk, and a retry with the same `idempotency-key` header doesn't save it twice.

The ranges and sizes in NOTES.md are checked whenever a show is saved.
