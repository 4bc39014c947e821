// The routes for a draft's working group. A person has one seat for each role that they hold.
import error
import json { Json }
import server/http { Anyone, Request, Response, SignedIn }
import server/verbs { Verbs }
import /src/access
import /src/state { database, Role, Seat }
import /src/words { Person }

pub fn add_routes(edit router: http.Router<Text>) {
  router.read("GET /drafts/:draft/seats", list)
  router.write("PUT /drafts/:draft/seats/:role/:name", appoint)
  router.write("DELETE /drafts/:draft/seats/:role/:name", dismiss)
}

const max_seats = 1_000

data Seats is Json { seats: List<Seat> }

fn list(_: Anyone, request: Request, draft: Str) -> Seats {
  database.read(request, state => {
    _ = error.found(state.drafts.get(draft))
    Seats { seats: state.seats.all().under(draft).values() }
  })
}

fn appoint(
  caller: SignedIn<Text>,
  request: Request,
  draft: Str,
  role: Role,
  name: Str,
) -> Response {
  database.write(request, caller, (state, tx) => {
    _ = access.permit(state, tx, draft, :appoint)
    member = error.found(tx.members.any_by_name(name))
    if not access.may_be_seated(member) {
      fail error.conflict("A director can't sit in a working group.", code: "is_director")
    }

    seat = Seat { person: Person { id: member.id, name: member.name }, role }
    state.seats.put((draft, member.id, role.name), seat)
    if state.seats.count_under(draft) > max_seats {
      fail error.conflict("A group has at most {max_seats} seats.", code: "too_many_seats")
    }

    http.json_of(200, seat)
  })
}

fn dismiss(
  caller: SignedIn<Text>,
  request: Request,
  draft: Str,
  role: Role,
  name: Str,
) -> Response {
  database.write(request, caller, (state, tx) => {
    _ = access.permit(state, tx, draft, :appoint)
    member = error.found(tx.members.any_by_name(name))
    if not state.holds(draft, member.id, role) { fail error.not_found() }
    state.seats.remove((draft, member.id, role.name))
    http.empty(204)
  })
}
