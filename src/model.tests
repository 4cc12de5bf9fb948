// A slow model that's written from SPEC.md with floats, and random rigs to try it on. It shares no
// code with the program.
import random
import ./rig { BandSet, Bus, BusChange, Channel, ChannelChange, Name, Setting, Show }

// Lists the group and the amplitude of each unmuted channel, as it leaves the bus.
fn amplitudes(tree: Bus) -> List<(Text?, F64)> {
  var found = tree.buses.flat_map(inner => amplitudes(inner))
  for each in tree.channels {
    if not each.muted { found.push((each.group, gain(each.peak + each.fader))) }
  }

  found.map(((group, amplitude)) => (group, amplitude * gain(tree.trim)))
}

fn gain(hundredths: Int) -> F64 { F64(10).pow(F64(hundredths) / 100.0 / 20.0) }

// Returns the bus's level in hundredths of a decibel, before any rounding.
pub fn level(tree: Bus) -> F64? {
  signals = amplitudes(tree)
  if signals.is_empty() { return none }
  var power = 0.0, groups = Map<Text, F64>()
  for (group, amplitude) in signals {
    match group {
      some(name) => groups.get_or_insert(name, 0.0) += amplitude
      none => power += amplitude * amplitude
    }
  }

  for _, amplitude in groups { power += amplitude * amplitude }
  10.0 * power.log10() * 100.0
}

// Makes the set's changes on the rig one at a time, as the engineer would.
pub fn by_hand(master: Bus, set: BandSet) -> Bus {
  var tree = master
  for change in set.channels { change_channel(edit tree, change) }
  for change in set.buses { change_trim(edit tree, change) }
  tree
}

fn change_channel(edit tree: Bus, change: ChannelChange) {
  for edit inner in tree.buses { change_channel(edit inner, change) }
  for edit channel in tree.channels {
    if channel.name != change.name { continue }
    if change.peak is some(peak) { channel.peak = peak }
    if change.fader is some(fader) { channel.fader = fader }
    if change.muted is some(muted) { channel.muted = muted }
  }
}

fn change_trim(edit tree: Bus, change: BusChange) {
  if tree.name == change.name { tree.trim = change.trim }
  for edit inner in tree.buses { change_trim(edit inner, change) }
}

// What every report should say of one bus. `feeds_into` has the nearest bus first.
pub data Line {
  bus: Bus,
  feeds_into: List<Text>,
  level: Int?,
  headroom: Int?,
  clips: Bool,
  set: Text? = none,
  clips_in: List<Text> = [],
}

// Does what the engineer did before there were sets: keeps a copy of the show for each band, and
// looks through them for each bus's worst case.
pub fn lines(show: Show) -> List<Line> {
  if show.sets.is_empty() { return rig_lines(show) }
  copies = show.sets.map(set => lines_in(show, set))
  List.filled_by(copies[0].size, bus => {
    highest = copies.filter_map(each => each[bus].level).max()
    worst = copies.find_where(each => each[bus].level == highest) else panic("some set is worst")
    var line = copy copies[worst][bus]
    if highest is not none { line.set = show.sets[worst].name }
    for at, set in show.sets {
      if copies[at][bus].clips { line.clips_in.push(set.name) }
    }

    line
  })
}

// Lists the buses down to this depth. To see what a line at that depth stands for, it takes that
// bus off the rig, and works it out as a show of its own.
pub fn short_lines(show: Show, depth: Int) -> List<Line> {
  bare = rig_lines(show)
  var found = List<Line>()
  for at, full in lines(show) {
    own_depth = full.feeds_into.size + 1
    if own_depth > depth { continue }
    var line = copy full
    if own_depth == depth and not line.bus.buses.is_empty() {
      branch = Show { ..show, master: bare[at].bus }
      line.bus.name = "{line.bus.name} (+{all_buses(branch.master).size - 1})"
      line.clips = lines(branch).any(each => each.clips)
      line.clips_in =
        show.sets.filter(set => lines_in(branch, set).any(each => each.clips)).map(set => set.name)
    }

    found.push(line)
  }

  found
}

fn lines_in(show: Show, set: BandSet) -> List<Line> {
  rig_lines(Show { ..show, master: by_hand(show.master, set) })
}

pub fn least_headroom(show: Show, set: BandSet) -> Int? {
  lines_in(show, set).filter_map(line => line.headroom).min()
}

fn rig_lines(show: Show) -> List<Line> {
  var found = List<Line>()
  var waiting: List<(Bus, List<Text>)> = [(show.master, [])]
  while waiting.pop() is some((bus, feeds_into)) {
    rounded = level(bus).map(exact => exact.round().to_int() else panic("a level is finite"))
    headroom = rounded.map(hundredths => show.clip_point - hundredths)
    clips = rounded is some(hundredths) and hundredths >= show.clip_point
    found.push(Line { bus, feeds_into, level: rounded, headroom, clips })
    for inner in bus.buses.reversed() { waiting.push((inner, ["{bus.name}"] + feeds_into)) }
  }

  found
}

// Lists the groups that exactly one channel in the show has, in the page's order. Random shows type
// each group's name in only one way.
pub fn lone_groups(show: Show) -> List<Text> {
  channels = rig_lines(show).flat_map(line => line.bus.channels)
  var found = List<Text>()
  for channel in channels {
    if channel.group is some(name) and channels.count(other => other.group == name) == 1 {
      found.push(name)
    }
  }

  found
}

fn random_setting(edit rng: random.Rng, spread: Int) -> Setting {
  rng.below(2 * spread + 1) - spread
}

// There are few names, so that some are shared.
fn random_name(edit rng: random.Rng, kind: Str) -> Name { "{kind} {rng.below(20)}" }

// Three groups are common, so that they often span buses. The rest often have just one channel.
fn random_group(edit rng: random.Rng) -> Name? {
  match rng.below(8) {
    0..=3 => "group {rng.below(3)}"
    4 => random_name(edit rng, "Rare")
    else => none
  }
}

pub fn random_bus(edit rng: random.Rng, depth: Int, spread: Int) -> Bus {
  var made = Bus { name: random_name(edit rng, "Bus"), trim: random_setting(edit rng, spread) }
  for _ in 0..rng.below(6) {
    made.channels.push(Channel {
      name: "{random_name(edit rng, "Mic")}{["", "a", "A", "b"][rng.below(4)]}",
      peak: random_setting(edit rng, spread),
      fader: random_setting(edit rng, spread),
      group: random_group(edit rng),
      muted: rng.below(5) == 0,
    })
  }

  for _ in 0..rng.below(depth + 1) { made.buses.push(random_bus(edit rng, depth - 1, spread)) }
  made
}

fn all_buses(tree: Bus) -> List<Bus> { [tree] + tree.buses.flat_map(inner => all_buses(inner)) }

fn unshared(names: [Name]) -> List<Name> {
  names.filter(name => names.count(other => other == name) == 1)
}

fn maybe_setting(edit rng: random.Rng, spread: Int) -> Setting? {
  if rng.below(2) == 0 { random_setting(edit rng, spread) } else { none }
}

// The set changes none, some or all of the channels and buses that it can, in any order.
pub fn random_set(edit rng: random.Rng, name: Name, master: Bus, spread: Int) -> BandSet {
  buses = all_buses(master)
  share = rng.below(4)
  var set = BandSet { name }
  for each in unshared(buses.flat_map(bus => bus.channels.map(channel => channel.name))) {
    if rng.below(3) >= share { continue }
    set.channels.push(ChannelChange {
      name: each,
      peak: maybe_setting(edit rng, spread),
      fader: maybe_setting(edit rng, spread),
      muted: if rng.below(2) == 0 { rng.below(2) == 0 } else { none },
    })
  }

  for each in unshared(buses.map(bus => bus.name)) {
    if rng.below(3) >= share { continue }
    set.buses.push(BusChange { name: each, trim: random_setting(edit rng, spread) })
  }

  rng.shuffle(edit set.channels)
  rng.shuffle(edit set.buses)
  set
}

// The show is up to 16 deep. Its clip point is often within a hundredth of some bus's level.
pub fn random_show(edit rng: random.Rng, spread: Int) -> Show {
  var master = random_bus(edit rng, 3, spread)
  for _ in 0..rng.below(13) {
    var outer = random_bus(edit rng, 1, spread)
    outer.buses.insert(rng.below(outer.buses.size + 1), master)
    master = outer
  }

  levels = lines(Show { name: "Gig", master }).filter_map(line => line.level)
  near_a_bus = rng.choice(levels).map(found => found + rng.below(3) - 1) else 0
  clip_point = if rng.below(4) == 0 { 20_000 } else { near_a_bus.clamp(-20_000, 20_000) }
  Show { name: "Gig", clip_point, master }
}

// The sets' names aren't in order, so that a tie can't be settled by name.
pub fn random_show_with_sets(edit rng: random.Rng, spread: Int) -> Show {
  var show = random_show(edit rng, spread)
  for at in 0..1 + rng.below(5) {
    show.sets.push(random_set(edit rng, "Band {rng.below(10)}{at}", show.master, spread))
  }

  show
}
