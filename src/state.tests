import ./rig { Bus }

fn may_keep(count: Int) -> Bool {
  var after = State {}, tx = saved_state.fake_tx("", Moment.epoch())
  for id in 0..count {
    after.shows.insert("{id}", Show { name: "Gig", master: Bus { name: "Mix" } })
  }

  saved_state.run_rules(State {}, after, edit tx)
  tx.broken_rule is none
}

test "there are at most 10,000 shows" { expect may_keep(10_000) and not may_keep(10_001) }
