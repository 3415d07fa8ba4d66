// The routes for the teams' models.
import error
import json { Json }
import server/http { Created, Request, Response }
import server/verbs { Verbs }
import ./paging { Page, Wanted }
import ./roles { Admitted }
import ./state { database, Model, Slug }

const max_models_per_team = 100

pub fn add_routes(edit router: http.Router<Text>) {
  router.read("GET /models", list)
  router.write("POST /models", create)
}

data ModelReply is Json { id: Text, team: Text }

fn list(_: Admitted, request: Request, wanted: Wanted) -> Page<ModelReply> {
  page = database.read(request, state => {
    state.models.all().page(wanted.from, wanted.limit, (id, model) => (id, model.team))
  })

  // Read the members last, so that they include the team of a model that has only just been added.
  accounts = database.members()
  items = page.items.map(((id, team_id)) => {
    team = accounts.get(team_id) else panic("a member is never removed")
    ModelReply { id, team: team.name }
  })

  Page { items, next: page.next }
}

data NewModel is Json { id: Slug }

fn create(member: Admitted, request: Request, new: NewModel) -> Response {
  database.write(request, member.caller, (state, tx) => {
    roles.check_team(tx)
    if state.models.has(new.id) { fail error.conflict("a model has that id", code: "taken") }
    if state.models.count_by(it => it.team, tx.user_id) >= max_models_per_team {
      fail error.conflict("a team has at most 100 models", code: "too_many_models")
    }

    state.models.insert(new.id, Model { team: tx.user_id })
    team = tx.members.get(tx.user_id) else panic("the caller is a member")
    Created(ModelReply { id: new.id, team: team.name }).respond()
  })
}
