// Each route's reply, as a function of the stored data and of who is asking. Each makes its checks
// in the order of the table of failures in SPEC.md.
//
// The claims on each route of one pour say that a stranger gets `not_found`, and that the crew get
// `forbidden` from an owner's route, whatever they send and whatever the pour holds. Nobody else is
// turned away in either way. Give a new route the same claims.
import server/http { Response }
import ./refusals { Refusal }
import ./requests
import ./state { State }
import ./views

// `callers` is the names in TOKENS.
pub fn create_pour(edit state: State, user: Str, body: [u8], callers: [Text]) -> Response {
  claim if succeeds { (old state).has_room_for_pour(user) }
  claim if fails Refusal.limit_reached { not (old state).has_room_for_pour(user) }

  pour = requests.new_pour(body, user, callers)
  id = state.create(pour)
  http.json_of(201, views.of_pour(id, pour))
}

pub fn list_pours(state: State, user: Str, target: Str) -> views.PageView {
  claim if succeeds {
    every shown in result.pours { state.role_of(user, shown.id) is not :stranger }
  }

  views.of_page(state.page_for(user, requests.after(target)))
}

pub fn show_pour(state: State, user: Str, id: Int) -> views.PourView {
  claim if state.role_of(user, id) is :stranger { fails Refusal.not_found } else { succeeds }

  views.of_pour(id, state.pour_for(user, id, :read))
}

pub fn set_crew(edit state: State, user: Str, id: Int, body: [u8], callers: [Text]) -> Response {
  claim (fails Refusal.not_found) == ((old state).role_of(user, id) is :stranger)
  claim (fails Refusal.forbidden) == ((old state).role_of(user, id) is :crew)

  pour = state.pour_for(user, id, :change_crew)
  crew = requests.new_crew(body, pour.owner, callers)
  http.json_of(200, views.of_pour(id, state.set_crew(id, crew)))
}

pub fn set_order(edit state: State, user: Str, id: Int, body: [u8]) -> Response {
  claim (fails Refusal.not_found) == ((old state).role_of(user, id) is :stranger)
  claim (fails Refusal.forbidden) == ((old state).role_of(user, id) is :crew)

  _ = state.pour_for(user, id, :change_order)
  ordered_l = requests.new_order(body)
  http.json_of(200, views.of_pour(id, state.set_order(id, ordered_l)))
}

pub fn close_pour(edit state: State, user: Str, id: Int) -> Response {
  claim (fails Refusal.not_found) == ((old state).role_of(user, id) is :stranger)
  claim (fails Refusal.forbidden) == ((old state).role_of(user, id) is :crew)

  _ = state.pour_for(user, id, :close)
  http.json_of(200, views.of_pour(id, state.close(id)))
}

pub fn log_load(edit state: State, user: Str, id: Int, body: [u8]) -> Response {
  claim (fails Refusal.not_found) == ((old state).role_of(user, id) is :stranger)
  claim never (fails Refusal.forbidden)

  // A repeat needs no room.
  claim if succeeds {
    (old state).has_room_for_load(id) or identical(state, old state)
  }

  claim if fails Refusal.limit_reached { not (old state).has_room_for_load(id) }

  _ = state.pour_for(user, id, :log)
  (ticket, delivery) = requests.new_load(body)
  recorded = state.log(user, id, ticket, delivery)
  http.json_of(if recorded.is_repeat { 200 } else { 201 }, views.of_entry(recorded.entry))
}

pub fn list_loads(state: State, user: Str, id: Int) -> views.LogView {
  claim if state.role_of(user, id) is :stranger { fails Refusal.not_found } else { succeeds }

  views.of_entries(state.entries_for(user, id))
}

pub fn retest_load(edit state: State, user: Str, id: Int, ticket: Str, body: [u8]) -> Response {
  claim (fails Refusal.not_found)
    == ((old state).role_of(user, id) is :stranger or not (old state).has_ticket(id, ticket))
  claim never (fails Refusal.forbidden)

  serial = state.serial_for(user, id, ticket, :retest)
  recorded = state.retest(user, serial, requests.sample(body))
  http.json_of(if recorded.is_repeat { 200 } else { 201 }, views.of_entry(recorded.entry))
}

pub fn correct_load(edit state: State, user: Str, id: Int, ticket: Str, body: [u8]) -> Response {
  claim (fails Refusal.not_found)
    == ((old state).role_of(user, id) is :stranger or not (old state).has_ticket(id, ticket))
  claim never (fails Refusal.forbidden)

  serial = state.serial_for(user, id, ticket, :correct)
  http.json_of(200, views.of_entry(state.correct(user, serial, requests.volume(body))))
}

pub fn place_load(edit state: State, user: Str, id: Int, ticket: Str, body: [u8]) -> Response {
  claim (fails Refusal.not_found)
    == ((old state).role_of(user, id) is :stranger or not (old state).has_ticket(id, ticket))
  claim never (fails Refusal.forbidden)

  serial = state.serial_for(user, id, ticket, :place)
  http.json_of(200, views.of_entry(state.place(user, serial, requests.placement(body))))
}

pub fn reject_load(edit state: State, user: Str, id: Int, ticket: Str, body: [u8]) -> Response {
  claim (fails Refusal.not_found)
    == ((old state).role_of(user, id) is :stranger or not (old state).has_ticket(id, ticket))
  claim never (fails Refusal.forbidden)

  serial = state.serial_for(user, id, ticket, :reject)
  http.json_of(200, views.of_entry(state.reject(user, serial, requests.note(body))))
}
