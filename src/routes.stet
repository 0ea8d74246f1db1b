// The routes. Each makes its checks in the order of the table of failures in SPEC.md.
import settings
import server/config
import server/http { Body, Request, Response, SignedIn }
import server/verbs { Verbs }
import ./refusals { Refusal }
import ./requests
import ./state { State, database }
import ./views

pub fn add_routes(edit router: http.Router<Text>) {
  router.write("POST /pours", create_pour)
  router.read("GET /pours", list_pours)
  router.read("GET /pours/:id", show_pour)
  router.write("PUT /pours/:id/crew", set_crew)
  router.write("PUT /pours/:id/order", set_order)
  router.write("POST /pours/:id/close", close_pour)
  router.write("POST /pours/:id/loads", log_load)
  router.read("GET /pours/:id/loads", list_loads)
  router.write("POST /pours/:id/loads/:ticket/place", place_load)
  router.write("POST /pours/:id/loads/:ticket/reject", reject_load)
}

// The checks that come before any handler: the token, the path, the method and the body's size.
pub data SpecOrder {}

pub SpecOrder is http.Order<Text> {
  fn answer(self, edit arrived: http.Arrived<Text>, steps: http.OrderSteps<Text>) -> Response {
    arrived.require_caller()

    // The library would answer `OPTIONS *` with a 204.
    if arrived.request().path == "*" { fail Refusal.not_found.to_error() }
    route = arrived.require_route()
    arrived.blank_unreadable()  // An id such as %ff names no pour, and that ranks below a 413.
    arrived.run(steps, route)
  }
}

fn create_pour(caller: SignedIn<Text>, request: Request, body: Body) -> Response {
  change(request, caller, (state, user) => {
    pour = requests.new_pour(body.bytes, user, caller_names())
    id = state.create(pour)
    http.json_of(201, views.of_pour(id, pour))
  })
}

fn list_pours(caller: SignedIn<Text>, request: Request) -> views.PageView {
  look(request, state => views.of_page(state.page_for(caller.id, requests.after(request.target()))))
}

fn show_pour(caller: SignedIn<Text>, request: Request, id: Str) -> views.PourView {
  look(request, state => {
    pour_id = requests.pour_id(id)
    views.of_pour(pour_id, state.pour_for(caller.id, pour_id, :read))
  })
}

fn set_crew(caller: SignedIn<Text>, request: Request, id: Str, body: Body) -> Response {
  change(request, caller, (state, user) => {
    pour_id = requests.pour_id(id)
    pour = state.pour_for(user, pour_id, :change_crew)
    crew = requests.new_crew(body.bytes, pour.owner, caller_names())
    http.json_of(200, views.of_pour(pour_id, state.set_crew(pour_id, crew)))
  })
}

fn set_order(caller: SignedIn<Text>, request: Request, id: Str, body: Body) -> Response {
  change(request, caller, (state, user) => {
    pour_id = requests.pour_id(id)
    _ = state.pour_for(user, pour_id, :change_order)
    ordered_l = requests.new_order(body.bytes)
    http.json_of(200, views.of_pour(pour_id, state.set_order(pour_id, ordered_l)))
  })
}

fn close_pour(caller: SignedIn<Text>, request: Request, id: Str) -> Response {
  change(request, caller, (state, user) => {
    pour_id = requests.pour_id(id)
    _ = state.pour_for(user, pour_id, :close)
    http.json_of(200, views.of_pour(pour_id, state.close(pour_id)))
  })
}

fn log_load(caller: SignedIn<Text>, request: Request, id: Str, body: Body) -> Response {
  change(request, caller, (state, user) => {
    pour_id = requests.pour_id(id)
    _ = state.pour_for(user, pour_id, :log)
    (ticket, delivery) = requests.new_load(body.bytes)
    logged = state.log(user, pour_id, ticket, delivery)
    http.json_of(if logged.is_repeat { 200 } else { 201 }, views.of_entry(logged.entry))
  })
}

fn list_loads(caller: SignedIn<Text>, request: Request, id: Str) -> views.LogView {
  look(request, state => views.of_entries(state.entries_for(caller.id, requests.pour_id(id))))
}

fn place_load(
  caller: SignedIn<Text>,
  request: Request,
  id: Str,
  ticket: Str,
  body: Body,
) -> Response {
  change(request, caller, (state, user) => {
    serial = state.serial_for(user, requests.pour_id(id), ticket, :place)
    http.json_of(200, views.of_entry(state.place(user, serial, requests.placement(body.bytes))))
  })
}

fn reject_load(
  caller: SignedIn<Text>,
  request: Request,
  id: Str,
  ticket: Str,
  body: Body,
) -> Response {
  change(request, caller, (state, user) => {
    serial = state.serial_for(user, requests.pour_id(id), ticket, :reject)
    http.json_of(200, views.of_entry(state.reject(user, serial, requests.note(body.bytes))))
  })
}

// Runs `find` on the state as it is at one moment.
inline fn look<T: Copy + Owned>(request: Request, find: pure fn(State) -> T fails Refusal) -> T {
  database.read(request, state => find(state) catch refusal { fail refusal.to_error() })
}

// Runs `act` as one transaction, and gives it the caller's name. A refusal saves nothing.
inline fn change(
  request: Request,
  caller: SignedIn<Text>,
  act: pure fn(edit State, Str) -> Response fails Refusal,
) -> Response {
  database.write(request, caller, (state, tx) => {
    act(edit state, tx.user_id) catch refusal { fail refusal.to_error() }
  })
}

fn caller_names() -> List<Text> { settings.Given<config.Tokens>.get().names() }
