// The routes that report a show's headroom, and the front page that leads to them.
import error
import json { Json }
import server/http { Anyone, Request, Response }
import server/page
import server/verbs { Verbs }
import ./folding { Depth }
import ./headroom { SetReading, Status }
import ./pages
import ./rig { Show }
import ./sheet
import ./shows
import ./state { State, database }
import ./subject { Subject }

pub fn add_routes(edit router: http.Router<()>) {
  router.read("GET /", front_page)
  router.read("GET /shows/:id/headroom", as_page)
  router.read("GET /shows/:id/headroom.json", as_json)
  router.read("GET /shows/:id/headroom.csv", as_sheet)
}

fn front_page(caller: Anyone, request: Request, cursor: shows.Cursor) -> Response {
  page.html(200, pages.of_listing(shows.list(caller, request, cursor)))
}

// An empty `set` is a name that no set has, and doesn't mean the whole show.
data Choice { set: Text? = none }
Choice is http.Query { null_is_none = false }

// An empty `depth` is refused, and doesn't mean the full table.
data Detail { depth: Depth? = none }
Detail is http.Query { null_is_none = false }

fn subject_of(state: State, id: Str, choice: Choice) -> Subject {
  error.found(Subject.of(error.found(state.shows.get(id)), choice.set))
}

fn as_page(_: Anyone, request: Request, id: Str, choice: Choice, detail: Detail) -> Response {
  database.read(request, state => {
    page.html(200, pages.of_show(id, subject_of(state, id, choice), detail.depth))
  })
}

data BusReport {
  name: Text,
  above: List<Text>,
  level: Int?,
  headroom: Int?,
  status: Status,
  set: Text?,
  clips_in: List<Text>,
}

BusReport is Json { writes_null = true }

data Report is Json {
  name: Text,
  clip_point: Int,
  buses: List<BusReport>,
  lone_groups: List<Text>,
  sets: List<SetReading>,
}

fn report_of(show: Show) -> Report {
  claim never panics except ["deep recursion"]
  claim terminates
  claim headroom.are_lone_groups_of(result.lone_groups, show)
  claim headroom.are_set_readings_of(result.sets, show)

  found = headroom.table_of(show)
  buses = found.rows.map(row => BusReport {
    name: row.name,
    above: row.above,
    level: row.reading.level,
    headroom: row.reading.headroom,
    status: row.reading.status,
    set: row.set,
    clips_in: row.clips_in,
  })

  Report {
    name: show.name,
    clip_point: show.clip_point,
    buses,
    lone_groups: headroom.lone_groups(show),
    sets: found.sets,
  }
}

fn as_json(_: Anyone, request: Request, id: Str, choice: Choice) -> Report {
  database.read(request, state => report_of(subject_of(state, id, choice).show))
}

fn as_sheet(_: Anyone, request: Request, id: Str, choice: Choice, detail: Detail) -> Response {
  database.read(request, state => sheet.download(subject_of(state, id, choice), detail.depth))
}
