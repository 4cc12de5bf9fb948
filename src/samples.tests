// The shows and sets that the tests of several subjects share, as JSON.

// Returns the show "Gig", with this master and these sets.
pub fn gig(master: Str, sets: [Str] = []) -> Text {
  "\{\"name\":\"Gig\",\"master\":{master},\"sets\":[{sets.join(",")}]}"
}

// Returns the bus "Master", with these channels, and then any other fields in `more`.
pub fn master_with(channels: Str, more: Str = "") -> Text {
  `{"name":"Master","channels":[` + channels + "]" + more + "}"
}

pub const club = `{"name":"Club","clip_point":1800,"master":{"name":"Mix"}}`

pub const festival = """
  \{"name": "Main stage", "master": \{
    "name": "Master", "trim": -300,
    "channels": [\{"name": "Vocal", "peak": -600}, \{"name": "Spare", "peak": 0, "muted": true}],
    "buses": [
      \{"name": "Drums", "channels": [
        \{"name": "Kick in", "peak": -300, "fader": -200, "group": "kick"},
        \{"name": "Kick out", "peak": -500, "group": "kick"}]},
      \{"name": "Talkback"}]}}
  """

// Its clip point is 18 dB. Kit clips three below the master, and Toms would if that were 0 dB.
pub const arena = """
  \{"name": "Arena", "clip_point": 1800, "master": \{
    "name": "Master", "trim": -1000,
    "buses": [
      \{"name": "Band", "buses": [
        \{"name": "Drums", "trim": -600, "buses": [
          \{"name": "Kit", "channels": [\{"name": "Kick", "peak": 2000}]},
          \{"name": "Toms", "channels": [\{"name": "Rack", "peak": 1000}]}]}]},
      \{"name": "Choir", "channels": [\{"name": "Altos", "peak": 1800}]}]}}
  """

// The vocal is safe in Jazz, and clips by 2 dB in Rock.
pub const two_bands = """
  \{"name": "Gig",
   "master": \{"name": "Master", "channels": [\{"name": "Vocal", "peak": -500}]},
   "sets": [\{"name": "Jazz"}, \{"name": "Rock", "channels": [\{"name": "Vocal", "peak": 200}]}]}
  """

// This is a master, and the sets that follow are for it.
pub const gig_rig = """
  \{"name": "Master", "trim": -300,
   "channels": [\{"name": "Vocal", "peak": -600}],
   "buses": [
     \{"name": "Drums", "channels": [
       \{"name": "Kick in", "peak": -300, "fader": -200, "group": "kick"},
       \{"name": "Kick out", "peak": -500, "group": "kick"}]},
     \{"name": "Keys", "channels": [\{"name": "Synth", "peak": -400, "muted": true}]}]}
  """

pub const house = `{"name": "House"}`
pub const rock = `{"name": "Rock", "channels": [{"name": "Kick in", "peak": -100}]}`
pub const jazz = `{"name": "Jazz", "buses": [{"name": "Drums", "trim": -600}]}`

pub const duo = """
  \{"name": "Duo", "channels": [
    \{"name": "Vocal", "peak": 200}, \{"name": "Synth", "muted": false},
    \{"name": "Kick in", "muted": true}, \{"name": "Kick out", "muted": true}]}
  """

pub const interval = """
  \{"name": "Break", "channels": [
    \{"name": "Vocal", "muted": true},
    \{"name": "Kick in", "muted": true}, \{"name": "Kick out", "muted": true}]}
  """

// Returns a chain of this many empty buses.
pub fn nested_bus(depth: Int) -> Text {
  `{"name":"Bus","buses":[`.repeat(depth) + "]}".repeat(depth)
}
