// Saving, listing, replacing and deleting shows, through restarts, faults and races.
import fake_net
import system { FakeDisk, FakeEnv }
import tasks
import server/scenarios { anonymous, power_loss, set_disk_fault, start }
import ./client { all_reports, get, holds, post, save }
import ./main { run_for_one_request, with_server }
import ./samples {
  arena, club, duo, festival, gig, gig_rig, house, jazz, nested_bus, rock, two_bands,
}

test "each saved show gets an id of its own" with scenarios {
  with_server(() => {
    (first, second) = (post(festival), post(festival))
    expect first.status() == 201 and second.status() == 201
    expect first.text_at("id") != second.text_at("id")
  })
}

test "saving and fetching a show take no notice of a set in the query" with scenarios {
  with_server(() => {
    reply = anonymous().post("/shows?set=Rock", two_bands)
    expect reply.status() == 201
    expect holds("/shows/{reply.text_at("id")}?set=Rock", two_bands)
  })
}

test "shows are listed newest first, a hundred at a time" with scenarios {
  with_server(() => {
    _ = save(festival)
    for _ in 0..100 { _ = save(club) }
    first = get("/shows")
    expect first.int_at("shows.size") == 100 and first.text_at("shows.0.name") == "Club"
    second = get("/shows?from={first.text_at("next")}")
    expect second.int_at("shows.size") == 1 and second.text_at("shows.0.name") == "Main stage"
    expect second.json_at("next") == "null"

    older = "/?from={first.text_at("next")}"
    expect get("/").contains(older) and get(older).contains("Main stage")
  })
}

test "a show can be fetched, replaced and deleted, and each outlasts a power failure"
    with scenarios {
  with_server(() => {
    (kept, replaced, deleted) = (save(festival), save(club), save(club))
    expect anonymous().put(replaced, get(kept).body).status() == 204
    expect anonymous().delete(deleted).status() == 204

    power_loss()
    start([])
    expect holds(kept, festival) and holds(replaced, festival)
    expect get(deleted).status() == 404
    expect anonymous().put(deleted, club).status() == 404
    expect anonymous().delete(deleted).status() == 404
  })
}

test "a fetched show has its sets, and means the same when it's sent back" with scenarios {
  with_server(() => {
    show = gig(gig_rig, [duo, house, rock, jazz])
    path = save(show)
    reports = all_reports(path)
    expect get(path).json_at("sets.2.channels") == `[{"name":"Kick in","peak":-100}]`
    expect anonymous().put(path, get(path).body).status() == 204

    power_loss()
    start([])
    expect holds(path, show) and all_reports(path) == reports
  })
}

test "the deepest show is read back after a restart" with scenarios {
  with_server(() => {
    path = save(gig(nested_bus(16)))
    before = get(path).body
    power_loss()
    start([])
    expect get(path).status() == 200 and get(path).body == before
  })
}

test "a show is still on the disk after the server is stopped"
    with Fs, Disk, FileInfo, FileControl = FakeDisk.new(), Env = FakeEnv.new(), fake_net {
  saved = run_for_one_request(10s, "POST", "/shows", festival)
  expect saved.starts_with("HTTP/1.1 201")
  id = json.parse(saved.cut_text("\r\n\r\n").1 else "").at("id").text()
  expect run_for_one_request(60s, "GET", "/shows/{id}/headroom", "")
    .contains("1 bus will clip: Drums.")
}

test "a replacement that's refused leaves the show as it was" with scenarios {
  with_server(() => {
    path = save(festival)
    expect anonymous().put(path, `{"name":"Club"}`).status() == 400
    set_disk_fault(:full)
    expect anonymous().put(path, club).status() == 507
    set_disk_fault(:ok)
    expect holds(path, festival)
  })
}

fn post_with_key(key: Int) -> scenarios.Reply {
  anonymous().with_header("idempotency-key", "key-{key}").post("/shows", festival)
}

// This runs many times, each with a different crash, power loss or fault of the disk.
test "whatever fails, an acknowledged show is kept and a retry doesn't save it twice"
    with scenarios {
  with_server(() => {
    replies = simulate(() => tasks.map_index(2, key => post_with_key(key)))
    for reply in replies {
      if reply.end is :status(201) { expect holds("/shows/{reply.text_at("id")}", festival) }
    }

    for key in 0..2 { expect post_with_key(key).status() == 201 }
    expect get("/shows").int_at("shows.size") == 2
  })
}

// Saves one more show and cuts the power, which loses whatever a failed sync left behind.
fn save_and_lose_power() {
  latest = save(club)
  power_loss()
  start([])
  expect holds(latest, club)
}

test "whatever fails, a replacement is whole or not made, and is kept if it was acknowledged"
    with scenarios {
  with_server(() => {
    (path, other) = (save(festival), save(festival))
    reply = simulate(() => anonymous().put(path, arena))
    is_replaced = holds(path, arena)
    expect is_replaced or holds(path, festival)
    if reply.end is :status(204) { expect is_replaced }

    save_and_lose_power()
    expect holds(path, if is_replaced { arena } else { festival }) and holds(other, festival)
    expect get("/shows").int_at("shows.size") == 3

    expect anonymous().put(path, arena).status() == 204
    expect get("{path}/headroom").contains("2 buses will clip: Kit, Choir.")
  })
}

test "whatever fails, a deletion is whole or not made, and is kept if it was acknowledged"
    with scenarios {
  with_server(() => {
    (path, other) = (save(festival), save(arena))
    reply = simulate(() => anonymous().delete(path))
    is_deleted = get(path).status() == 404
    if reply.end is :status(204) { expect is_deleted }

    save_and_lose_power()
    expect if is_deleted { get(path).status() == 404 } else { holds(path, festival) }
    expect holds(other, arena)
    expect get("/shows").int_at("shows.size") == if is_deleted { 2 } else { 3 }

    expect anonymous().delete(path).status() == if is_deleted { 404 } else { 204 }
  })
}

test "a report that races two replacements is of one whole show" with scenarios {
  with_server(() => {
    versions = [club, festival, arena]
    sheets = versions.map(show => get("{save(show)}/headroom.csv").body)
    path = save(club)
    replies = simulate(only: [], () => tasks.map_index(3, client => {
      if client == 0 { get("{path}/headroom.csv") } else { anonymous().put(path, versions[client]) }
    }))

    expect replies.map(reply => reply.status()) == [200, 204, 204]
    expect sheets.has(replies[0].body)
    expect sheets[1..].has(get("{path}/headroom.csv").body)
  })
}

test "a replacement that races a deletion never brings the show back" with scenarios {
  with_server(() => {
    path = save(festival)
    statuses = simulate(only: [], () => tasks.map_index(3, client => {
      reply = if client == 0 { anonymous().put(path, club) } else { anonymous().delete(path) }
      reply.status()
    }))

    expect statuses[1..].sorted() == [204, 404]
    expect get(path).status() == 404
  })
}
