// The routes for the shop's coatings.
import error
import json { Json }
import server/http { Created, Later, Request, Response, Staff }
import server/verbs { Verbs }
import ./access
import ./paging { Cursor, Page, Wanted }
import ./queries
import ./state { database, Coating, Description, NewName }

pub fn add_routes(edit router: http.Router<Text>) {
  router.read("GET /coatings", list)
  router.write("POST /coatings", create)
}

data NewCoating is Json { name: NewName, description: Description = "" }
data CoatingResponse is Json { id: Text, name: Text, description: Text }

fn response_for(id: Str, coating: Coating) -> CoatingResponse {
  CoatingResponse { id, name: coating.name, description: coating.description }
}

fn list(_: Staff<Text>, request: Request, sent: Later<Wanted>) -> Page<CoatingResponse> {
  wanted = queries.read(request, sent)
  cursor = Cursor.read("coatings", wanted.from)
  database.read(request, state => {
    cursor.page(
      state.coatings.all().page(cursor.position, wanted.limit, (id, row) => response_for(id, row))
    )
  })
}

fn create(caller: Staff<Text>, request: Request, new: NewCoating) -> Response {
  access.permit(caller, :add_coating)
  database.write(request, caller, (state, tx) => {
    id = tx.new_id()
    coating = Coating { name: new.name, description: new.description }
    if state.coatings.has_conflict(id, coating) {
      fail error.conflict("Another coating has that name.", code: "taken")
    }

    state.coatings.insert(id, coating)
    Created(response_for(id, coating)).respond()
  })
}
