// Every way in which the service says no, and how that is sent.
import error
import json
import server/http

// A case's name is the word that the caller is sent.
pub table Refusal    | status: u16 {
  unauthorized       | 401
  not_found          | 404
  method_not_allowed | 405
  too_large          | 413
  forbidden          | 403
  bad_json           | 400
  missing_field      | 400
  invalid_field      | 400
  limit_reached      | 409
  ticket_conflict    | 409
  pour_closed        | 409
  over_order         | 409
  already_settled    | 409
  before_test        | 409
  too_old            | 409
  over_volume        | 409
  over_allowance     | 409
  below_delivered    | 409
  loads_on_site      | 409
}

pub fn Refusal.to_error(self) -> error.Error { error.new(@status, code: "{self}") }

// Makes the reply to any failure, whether it's a route's or the server library's.
pub fn respond(request: http.Request, failure: error.Error) -> http.Response {
  refusal: Refusal = match http.refusal_of(failure) {
    // The library signs nobody in for a write that it takes for another site's.
    some(:not_signed_in) | some(:cross_site) => :unauthorized
    some(:no_route) | some(:bad_path) | some(:bad_param) => :not_found
    some(:wrong_method) => :method_not_allowed
    some(:too_large) => :too_large
    else => return reply(failure.status, http.error_code(request, failure))
  }

  reply(refusal.status, refusal.name)
}

fn reply(status: u16, word: Str) -> http.Response {
  http.json(status, json.object().put("error", word).finish())
}
