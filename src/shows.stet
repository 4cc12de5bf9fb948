// The routes that save, list, fetch and remove shows.
import error
import json { Json }
import server/http { Anyone, Body, Created, Later, NoLimit, Reply, Request, Response }
import server/rules
import server/verbs { Verbs }
import ./refusals { refuse_mistakes, refuse_query }
import ./rig { Show }
import ./state { database }

pub fn add_routes(edit router: http.Router<()>) {
  router.read("GET /shows", list)
  router.read("GET /shows/:id", fetch)
  router.write("PUT /shows/:id", replace_show)
  router.write("DELETE /shows/:id", remove)

  // allow(mass-assignment): a show holds only what the engineer enters.
  router.write("POST /shows", add)
}

const page_size = 100

pub data Cursor is http.Query { from: Text = "" }
pub data Summary is Json { id: Text, name: Text }

// `next` is the `from` of the following page, if there is one.
pub data Listing { shows: List<Summary>, next: Text? }
pub Listing is Json { writes_null = true }

// Lists the shows, newest first.
pub fn list(_: Anyone, request: Request, cursor: Cursor) -> Listing {
  database.read(request, state => {
    page = state.shows.all()
      .reversed()
      .page(cursor.from, page_size, (id, show) => { some(Summary { id, name: show.name }) })

    Listing { shows: page.items, next: page.next }
  })
}

// The reply can be edited and sent back with PUT.
fn fetch(_: Anyone, request: Request, id: Str) -> Response {
  database.read(request, state => {
    show = error.found(state.shows.get(id))
    body = json.encode_deep(show) catch _ { panic("a show's depth is limited") }
    http.json(200, body)
  })
}

fn add(_: Anyone<NoLimit>, request: Request, show: Show, body: Body) -> Response {
  refuse_mistakes(show, body)
  database.write(request, rules.no_caller(), (state, tx) => {
    id = tx.new_id()
    state.shows.insert(id, show)
    Created(Summary { id, name: show.name }).respond()
  })
}

// The query is refused before the body is read, since the body may then be just a set.
fn replace_show(
  _: Anyone<NoLimit>,
  request: Request,
  id: Str,
  sent: Later<Show>,
  body: Body,
) -> Response {
  refuse_query(request)

  // allow(mass-assignment): a show holds only what the engineer enters.
  show = sent.read()
  refuse_mistakes(show, body)
  database.write(request, rules.no_caller(), (state, _) => {
    if not state.shows.has(id) { fail error.not_found() }
    state.shows.put(id, show)
    http.empty(204)
  })
}

fn remove(_: Anyone<NoLimit>, request: Request, id: Str) -> Response {
  refuse_query(request)
  database.write(request, rules.no_caller(), (state, _) => {
    if not state.shows.has(id) { fail error.not_found() }
    state.shows.remove(id)
    http.empty(204)
  })
}
