// The routes. Each makes its checks in the order of the table of failures in SPEC.md.
import settings
import server/config
import server/http { Body, Request, Response, SignedIn }
import server/verbs { Verbs }
import ./refusals { Refusal }
import ./requests
import ./state { State, database }
import ./views

pub fn add_routes(edit router: http.Router<Text>) { router.write("POST /pours", create_pour) }

fn create_pour(caller: SignedIn<Text>, request: Request, body: Body) -> Response {
  change(request, caller, (state, user) => {
    pour = requests.new_pour(body.bytes, user, caller_names())
    id = state.create(pour)
    http.json_of(201, views.of_pour(id, pour))
  })
}

// Runs `act` as one transaction, and gives it the caller's name. A refusal saves nothing.
inline fn change(
  request: Request,
  caller: SignedIn<Text>,
  act: pure fn(edit State, Str) -> Response fails Refusal,
) -> Response {
  database.write(request, caller, (state, tx) => {
    act(edit state, tx.user_id) catch refusal { fail refusal.to_error() }
  })
}

fn caller_names() -> List<Text> { settings.Given<config.Tokens>.get().names() }
