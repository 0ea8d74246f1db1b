// The routes. A handler only passes its inputs to replies.stet, so put any new logic there.
import settings
import server/config
import server/http { Body, Request, Response, SignedIn }
import server/verbs { Verbs }
import ./refusals { Refusal }
import ./replies
import ./requests { pour_id }
import ./state { State, database }
import ./views

pub fn add_routes(edit router: http.Router<Text>) {
  router.write("POST /pours", create_pour)
  router.read("GET /pours", list_pours)
  router.read("GET /pours/:id", show_pour)
  router.write("PUT /pours/:id/crew", set_crew)
  router.write("PUT /pours/:id/order", set_order)
  router.write("POST /pours/:id/close", close_pour)
  router.write("POST /pours/:id/loads", log_load)
  router.read("GET /pours/:id/loads", list_loads)
  router.write("POST /pours/:id/loads/:ticket/retest", retest_load)
  router.write("PUT /pours/:id/loads/:ticket/volume", correct_load)
  router.write("POST /pours/:id/loads/:ticket/place", place_load)
  router.write("POST /pours/:id/loads/:ticket/reject", reject_load)
}

// The checks that come before any handler: the token, the path, the method and the body's size.
pub data SpecOrder {}

pub SpecOrder is http.Order<Text> {
  fn answer(self, edit arrived: http.Arrived<Text>, steps: http.OrderSteps<Text>) -> Response {
    arrived.require_caller()

    // The library would answer `OPTIONS *` with a 204.
    if arrived.request().path == "*" { fail Refusal.not_found.to_error() }
    route = arrived.require_route()
    arrived.blank_unreadable()  // An id such as %ff names no pour, and that ranks below a 413.
    arrived.run(steps, route)
  }
}

fn create_pour(caller: SignedIn<Text>, request: Request, body: Body) -> Response {
  change(request, caller, (state, user) => {
    replies.create_pour(edit state, user, body.bytes, caller_names())
  })
}

fn list_pours(caller: SignedIn<Text>, request: Request) -> views.PageView {
  look(request, state => replies.list_pours(state, caller.id, request.target()))
}

fn show_pour(caller: SignedIn<Text>, request: Request, id: Str) -> views.PourView {
  look(request, state => replies.show_pour(state, caller.id, pour_id(id)))
}

fn set_crew(caller: SignedIn<Text>, request: Request, id: Str, body: Body) -> Response {
  change(request, caller, (state, user) => {
    replies.set_crew(edit state, user, pour_id(id), body.bytes, caller_names())
  })
}

fn set_order(caller: SignedIn<Text>, request: Request, id: Str, body: Body) -> Response {
  change(request, caller, (state, user) => {
    replies.set_order(edit state, user, pour_id(id), body.bytes)
  })
}

fn close_pour(caller: SignedIn<Text>, request: Request, id: Str) -> Response {
  change(request, caller, (state, user) => replies.close_pour(edit state, user, pour_id(id)))
}

fn log_load(caller: SignedIn<Text>, request: Request, id: Str, body: Body) -> Response {
  change(request, caller, (state, user) => {
    replies.log_load(edit state, user, pour_id(id), body.bytes)
  })
}

fn list_loads(caller: SignedIn<Text>, request: Request, id: Str) -> views.LogView {
  look(request, state => replies.list_loads(state, caller.id, pour_id(id)))
}

fn retest_load(
  caller: SignedIn<Text>,
  request: Request,
  id: Str,
  ticket: Str,
  body: Body,
) -> Response {
  change(request, caller, (state, user) => {
    replies.retest_load(edit state, user, pour_id(id), ticket, body.bytes)
  })
}

fn correct_load(
  caller: SignedIn<Text>,
  request: Request,
  id: Str,
  ticket: Str,
  body: Body,
) -> Response {
  change(request, caller, (state, user) => {
    replies.correct_load(edit state, user, pour_id(id), ticket, body.bytes)
  })
}

fn place_load(
  caller: SignedIn<Text>,
  request: Request,
  id: Str,
  ticket: Str,
  body: Body,
) -> Response {
  change(request, caller, (state, user) => {
    replies.place_load(edit state, user, pour_id(id), ticket, body.bytes)
  })
}

fn reject_load(
  caller: SignedIn<Text>,
  request: Request,
  id: Str,
  ticket: Str,
  body: Body,
) -> Response {
  change(request, caller, (state, user) => {
    replies.reject_load(edit state, user, pour_id(id), ticket, body.bytes)
  })
}

// Runs `find` on the state as it is at one moment.
inline fn look<T: Copy + Owned>(request: Request, find: pure fn(State) -> T fails Refusal) -> T {
  database.read(request, state => find(state) catch refusal { fail refusal.to_error() })
}

// Runs `act` as one transaction, and gives it the caller's name. A refusal saves nothing.
inline fn change(
  request: Request,
  caller: SignedIn<Text>,
  act: pure fn(edit State, Str) -> Response fails Refusal,
) -> Response {
  database.write(request, caller, (state, tx) => {
    act(edit state, tx.user_id) catch refusal { fail refusal.to_error() }
  })
}

fn caller_names() -> List<Text> { settings.Given<config.Tokens>.get().names() }
