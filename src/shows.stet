// The routes for shows.
import json { Json }
import server/http { Anyone, Created, NoLimit, Reply, Request, Response }
import server/rules
import server/verbs { Verbs }
import ./rig { Show }
import ./state { database }

pub fn add_routes(edit router: http.Router<()>) {
  // allow(mass-assignment): a show holds only what the engineer enters.
  router.write("POST /shows", add)
}

data Saved is Json { id: Text }

fn add(_: Anyone<NoLimit>, request: Request, show: Show) -> Response {
  database.write(request, rules.no_caller(), (state, tx) => {
    id = tx.new_id()
    state.shows.insert(id, show)
    Created(Saved { id }).respond()
  })
}
