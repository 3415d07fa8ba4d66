// The routes for storms.
import error
import json { Json }
import server/http { Created, Request, Response }
import server/verbs { Verbs }
import ./roles { Analyst }
import ./state { database, Slug, Storm, StormName }

pub fn add_routes(edit router: http.Router<Text>) { router.write("POST /storms", create) }

data NewStorm is Json { id: Slug, name: StormName }
data StormReply is Json { id: Text, name: Text }

fn create(analyst: Analyst, request: Request, new: NewStorm) -> Response {
  database.write(request, analyst.caller, (state, _) => {
    if state.storms.has(new.id) { fail error.conflict("a storm has that id", code: "taken") }
    state.storms.insert(new.id, Storm { name: new.name })
    Created(StormReply { id: new.id, name: new.name }).respond()
  })
}
