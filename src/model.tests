// Compares the server with a plain model of one pour, which is written from SPEC.md alone and calls
// none of the server's code. Values are few and small, so that random steps meet at the limits.
import server/scenarios { Reply, kill, start }
import ./helpers { changed, client, outcome, placing, slab, tokens, truck }
import ./main

type Caller = ann | bob | cat
type Ticket = a | b | c
type Litres = Int where 1 <= it <= 4

// Loads are batched at 08:00:00, and may be 90 minutes old.
table TimeOfDay | text: Str  | age: Int {
  early         | "08:30:00" | 1800
  last_second   | "09:30:00" | 5400
  late          | "09:30:01" | 5401
}

data Sent { volume: Litres, tested: TimeOfDay, is_stiff: Bool }

type Step =
  | log(Ticket, Sent)
  | place(Ticket, Litres, TimeOfDay)
  | reject(Ticket)
  | order(Litres)
  | crew(has_bob: Bool)
  | close

type Steps = List<(Caller, Step)> where it.size <= 24

data Truck { ticket: Ticket, sent: Sent, state: Text, placed: Int = 0 }

data Model {
  ordered: Int = 8,
  has_bob: Bool = true,
  is_closed: Bool = false,
  trucks: List<Truck> = [],
}

fn Model.volume(self, state: Str) -> Int {
  @trucks.filter(load => load.state == state).sum(load => load.sent.volume)
}

fn Model.delivered(self) -> Int { @trucks.sum(load => load.sent.volume) }

fn Model.answer(edit self, caller: Caller, step: Step) -> Text {
  if caller is :cat or (caller is :bob and not @has_bob) { return "404 not_found" }
  if caller is :bob and step is :order(_) | :crew(_) | :close { return "403 forbidden" }

  match step {
    :log(ticket, sent) => {
      if @trucks.first_where(load => load.ticket == ticket) is some(earlier) {
        return if earlier.sent == sent { "200" } else { "409 ticket_conflict" }
      }

      if @is_closed { return "409 pour_closed" }
      if @delivered() + sent.volume > @ordered { return "409 over_order" }
      state = if sent.is_stiff or sent.tested.age > 5400 { "rejected" } else { "accepted" }
      @trucks.push(Truck { ticket, sent, state })
      return "201"
    }
    :place(ticket, _, _) | :reject(ticket) => {
      at = @trucks.find_where(load => load.ticket == ticket) else return "404 not_found"
      if @is_closed { return "409 pour_closed" }
      edit found = @trucks[at]
      if found.state != "accepted" { return "409 already_settled" }
      if step is :place(_, litres, finished) {
        if finished.age < found.sent.tested.age { return "409 before_test" }
        if finished.age > 5400 { return "409 too_old" }
        if litres > found.sent.volume { return "409 over_volume" }
        found.state = "placed"
        found.placed = litres
      } else {
        found.state = "rejected"
      }
    }
    :order(litres) => {
      if @is_closed { return "409 pour_closed" }
      if 2 * litres < @delivered() { return "409 below_delivered" }
      @ordered = 2 * litres
    }
    :crew(has_bob) => @has_bob = has_bob
    :close => {
      if @is_closed { return "409 pour_closed" }
      if @trucks.any(load => load.state == "accepted") { return "409 loads_on_site" }
      @is_closed = true
    }
  }

  "200"
}

fn send(caller: Caller, step: Step) -> Reply {
  user = client(caller.name)
  match step {
    :log(ticket, sent) => {
      body = truck(ticket.name, sent.volume).replace("08:40:00", sent.tested.text)
      user.post("/pours/1/loads", if sent.is_stiff { changed(body, `"slump_mm":74`) } else { body })
    }
    :place(ticket, litres, finished) =>
      user.post("/pours/1/loads/{ticket}/place", placing(litres, finished.text))
    :reject(ticket) => user.post("/pours/1/loads/{ticket}/reject", `{"note":"Segregated"}`)
    :order(litres) => user.put("/pours/1/order", `{"ordered_l":` + "{2 * litres}}")
    :crew(has_bob) =>
      user.put("/pours/1/crew", if has_bob { `{"crew":["bob"]}` } else { `{"crew":[]}` })
    :close => user.post("/pours/1/close", "")
  }
}

fn expect_same_records(model: Model) {
  pour = client("ann").get("/pours/1")
  remainder = model.ordered - model.delivered()
  placed = model.trucks.sum(load => load.placed)
  expect pour.int_at("outstanding_l") == if model.is_closed { 0 } else { remainder }
  expect pour.int_at("cancelled_l") == if model.is_closed { remainder } else { 0 }
  expect pour.int_at("on_site_l") == model.volume("accepted")
  expect pour.int_at("rejected_l") == model.volume("rejected")
  expect pour.int_at("placed_l") == placed
  expect pour.int_at("returned_l") == model.volume("placed") - placed

  listed = client("ann").get("/pours/1/loads")
  expect listed.int_at("loads.size") == model.trucks.size
  for at, known in model.trucks {
    expect listed.text_at("loads.{at}.ticket") == known.ticket.name
    expect listed.text_at("loads.{at}.state") == known.state
    expect listed.int_at("loads.{at}.placed_l") == known.placed
  }
}

test "the server agrees with the model" (steps: Steps) with scenarios {
  set_time_limit(120s)
  scenarios.run(main.main, settings: [tokens], () => {
    _ = client("ann").post("/pours", changed(slab, `"ordered_l":8`))
    var model = Model {}

    // One load is always on site at first, so that a short run can settle it.
    opening: Step = :log(:a, Sent { volume: 3, tested: :early, is_stiff: false })
    expect outcome(send(:bob, opening)) == model.answer(:bob, opening)
    for (caller, step) in steps {
      expect outcome(send(caller, step)) == model.answer(caller, step)
    }

    kill()
    start([])
    expect_same_records(model)
  })
}
