// Compares the server with a plain model, which is written from SPEC.md alone and calls none of the
// server's code. Values are few and small, so that random steps meet at the limits.
import json { Json }
import server/scenarios { Reply, kill, start }
import ./helpers { client, with_server }

// ## What a caller can ask

pub type Caller = ann | bob | cat
pub type PourId = Int where 1 <= it <= 3

// The large values are for steps that are written out. A load of 40 litres is allowed 2 of water in
// a slab and 1 in a wall, and the small ones are allowed none.
pub type Litres = Int where 1 <= it <= 4 or it == 40
pub type Order = Int where 1 <= it <= 12 or it == 120
pub type Water = Int where 0 <= it <= 2

pub table Mix | max_age_min: Int | slump_min_mm: Int | slump_max_mm: Int | max_water: Int {
  slab        | 90               | 75                | 125               | 50
  wall        | 45               | 100               | 130               | 25
}

pub table Slump | mm: Int {
  stiffest      | 74
  stiff         | 75
  middling      | 100
  wet           | 125
  wettest       | 126
}

// Each ticket's load is batched at 08:00:00 on its own day.
pub table Ticket | text: Str | day: Str {
  first          | "t-1"     | "2025-05-01"
  second         | "T-1"     | "2000-02-29"
  third          | "3"       | "2099-12-31"
}

pub table TimeOfDay | text: Str  | age: Int {
  early             | "08:30:00" | 1800
  last_for_wall     | "08:45:00" | 2700
  late_for_wall     | "08:45:01" | 2701
  last_for_slab     | "09:30:00" | 5400
  late_for_slab     | "09:30:01" | 5401
}

pub type Crew = List<Caller> where it.size <= 2

pub type Action =
  | show
  | list_loads
  | log(Ticket, Litres, tested: TimeOfDay, Slump)
  | retest(Ticket, tested: TimeOfDay, Slump, Water)
  | correct(Ticket, Litres)
  | place(Ticket, Litres, finished: TimeOfDay)
  | reject(Ticket)
  | order(Order)
  | crew(Crew)
  | close

pub type Step = create(Mix, Order, Crew) | list(after: PourId?) | on(PourId, Action)

fn time(ticket: Ticket, clock: Str) -> Text { "{ticket.day}T{clock}Z" }
fn note(caller: Caller, ticket: Ticket) -> Text { "\"{ticket.text}\" looked wrong to {caller}" }
fn names(crew: [Caller]) -> List<Text> { crew.map(member => "{member}") }

// Returns a step's method, path and body.
pub fn request_of(caller: Caller, step: Step) -> (Text, Text, Text) {
  match step {
    :create(mix, ordered_l, crew) => (
      "POST",
      "/pours",
      json.object()
        .put("name", "{caller}'s {mix}")
        .put("ordered_l", ordered_l)
        .put("max_age_min", mix.max_age_min)
        .put("slump_min_mm", mix.slump_min_mm)
        .put("slump_max_mm", mix.slump_max_mm)
        .put("max_water_l_per_m3", mix.max_water)
        .put("crew", names(crew))
        .finish(),
    )
    :list(none) => ("GET", "/pours", "")
    :list(some(after)) => ("GET", "/pours?after={after}", "")
    :on(id, :show) => ("GET", "/pours/{id}", "")
    :on(id, :list_loads) => ("GET", "/pours/{id}/loads", "")
    :on(id, :log(ticket, volume_l, tested, slump)) => (
      "POST",
      "/pours/{id}/loads",
      json.object()
        .put("ticket", ticket.text)
        .put("volume_l", volume_l)
        .put("batched_at", time(ticket, "08:00:00"))
        .put("tested_at", time(ticket, tested.text))
        .put("slump_mm", slump.mm)
        .finish(),
    )
    :on(id, :retest(ticket, tested, slump, water_l)) => (
      "POST",
      "/pours/{id}/loads/{ticket.text}/retest",
      json.object()
        .put("tested_at", time(ticket, tested.text))
        .put("slump_mm", slump.mm)
        .put("water_l", water_l)
        .finish(),
    )
    :on(id, :correct(ticket, volume_l)) => (
      "PUT",
      "/pours/{id}/loads/{ticket.text}/volume",
      json.object().put("volume_l", volume_l).finish(),
    )
    :on(id, :place(ticket, placed_l, finished)) => (
      "POST",
      "/pours/{id}/loads/{ticket.text}/place",
      json.object()
        .put("placed_l", placed_l)
        .put("finished_at", time(ticket, finished.text))
        .finish(),
    )
    :on(id, :reject(ticket)) => (
      "POST",
      "/pours/{id}/loads/{ticket.text}/reject",
      json.object().put("note", note(caller, ticket)).finish(),
    )
    :on(id, :order(ordered_l)) =>
      ("PUT", "/pours/{id}/order", json.object().put("ordered_l", ordered_l).finish())
    :on(id, :crew(crew)) =>
      ("PUT", "/pours/{id}/crew", json.object().put("crew", names(crew)).finish())
    :on(id, :close) => ("POST", "/pours/{id}/close", "")
  }
}

pub fn send(caller: Caller, step: Step) -> Reply {
  (method, path, body) = request_of(caller, step)
  client(caller.name).call(method, path, body)
}

// ## The model

// A whole reply. Its body's keys are sorted, since their order is free.
pub data Answer { status: Int, body: Text }

fn answer_with(status: Int, body: Str) -> Answer {
  var tree = json.Tree.read_json(body) else panic("a reply isn't JSON")
  tree.sort()
  Answer { status, body: tree.json() }
}

pub fn answer_of(reply: Reply) -> Answer {
  expect reply.header("content-type") == "application/json"
  answer_with(reply.status(), reply.body)
}

pub fn refusal(status: Int, word: Str) -> Answer {
  answer_with(status, json.object().put("error", word).finish())
}

data Retest { tested_at: Text, slump_mm: Int, water_l: Int, tested_by: Text, reasons: List<Text> }

data Load {
  ticket: Text,
  volume_l: Int,
  logged_volume_l: Int,
  batched_at: Text,
  tested_at: Text,
  slump_mm: Int,
  logged_by: Text,
  corrected_by: Text? = none,
  state: Text = "accepted",
  reasons: List<Text> = [],
  placed_l: Int = 0,
  returned_l: Int = 0,
  finished_at: Text? = none,
  note: Text? = none,
  settled_by: Text? = none,
  retests: List<Retest> = [],
}

Load is Json { writes_null = true }

fn Load.latest_test(self) -> Text { @retests.last()?.tested_at else @tested_at }

data Pour {
  id: Int,
  owner: Caller,
  crew: Crew,
  mix: Mix,
  ordered_l: Int,
  is_closed: Bool = false,
  loads: List<Load> = [],
}

pub type Model { pours: List<Pour> = [] }

fn Pour.is_visible_to(self, caller: Caller) -> Bool { @owner == caller or @crew.has(caller) }
fn Pour.delivered_l(self) -> Int { @loads.sum(load => load.volume_l) }

fn Pour.volume_l(self, state: Str) -> Int {
  @loads.filter(load => load.state == state).sum(load => load.volume_l)
}

fn Pour.record(self) -> Text {
  remainder = @ordered_l - @delivered_l()
  json.object()
    .put("id", @id)
    .put("name", "{@owner}'s {@mix}")
    .put("owner", @owner.name)
    .put("crew", names(@crew))
    .put("status", if @is_closed { "closed" } else { "open" })
    .put("max_age_min", @mix.max_age_min)
    .put("slump_min_mm", @mix.slump_min_mm)
    .put("slump_max_mm", @mix.slump_max_mm)
    .put("max_water_l_per_m3", @mix.max_water)
    .put("ordered_l", @ordered_l)
    .put("outstanding_l", if @is_closed { 0 } else { remainder })
    .put("on_site_l", @volume_l("accepted"))
    .put("placed_l", @loads.sum(load => load.placed_l))
    .put("rejected_l", @volume_l("rejected"))
    .put("returned_l", @loads.sum(load => load.returned_l))
    .put("cancelled_l", if @is_closed { remainder } else { 0 })
    .finish()
}

fn is_valid_crew(crew: Crew, owner: Caller) -> Bool {
  not crew.has(owner) and Set.of(crew).size == crew.size
}

pub fn Model.answer(edit self, caller: Caller, step: Step) -> Answer {
  match step {
    :create(mix, ordered_l, crew) => {
      if not is_valid_crew(crew, caller) { return refusal(400, "invalid_field") }
      pour = Pour { id: @pours.size + 1, owner: caller, crew, mix, ordered_l }
      @pours.push(pour)
      answer_with(201, pour.record())
    }
    :list(after) => {
      listed = @pours.filter(pour => pour.is_visible_to(caller) and pour.id > (after else 0))
      answer_with(
        200,
        `{"next":null,"pours":[` + listed.map(pour => pour.record()).join(",") + "]}",
      )
    }
    :on(id, action) => {
      if id > @pours.size { return refusal(404, "not_found") }
      @pours[id - 1].answer(caller, action)
    }
  }
}

fn Pour.answer(edit self, caller: Caller, action: Action) -> Answer {
  if not @is_visible_to(caller) { return refusal(404, "not_found") }
  if caller != @owner and action is :order(_) | :crew(_) | :close {
    return refusal(403, "forbidden")
  }

  match action {
    :show => {}
    :list_loads => return answer_with(200, `{"loads":` + json.encode(@loads) + "}")
    :log(ticket, volume_l, tested, slump) => return @log(caller, ticket, volume_l, tested, slump)
    :retest(ticket, tested, slump, water_l) =>
      return @retest(caller, ticket, tested, slump, water_l)
    :correct(ticket, volume_l) => return @correct(caller, ticket, volume_l)
    :place(ticket, _, _) | :reject(ticket) => return @settle(caller, ticket, action)
    :order(ordered_l) => {
      if @is_closed { return refusal(409, "pour_closed") }
      if ordered_l < @delivered_l() { return refusal(409, "below_delivered") }
      @ordered_l = ordered_l
    }
    :crew(crew) => {
      if not is_valid_crew(crew, @owner) { return refusal(400, "invalid_field") }
      @crew = crew
    }
    :close => {
      if @is_closed { return refusal(409, "pour_closed") }
      if @loads.any(load => load.state == "accepted") { return refusal(409, "loads_on_site") }
      @is_closed = true
    }
  }

  answer_with(200, @record())
}

fn Mix.reasons(self, tested: TimeOfDay, slump: Slump) -> List<Text> {
  var reasons = List<Text>()
  if tested.age > @max_age_min * 60 { reasons.push("age") }
  if slump.mm < @slump_min_mm { reasons.push("slump_low") }
  if slump.mm > @slump_max_mm { reasons.push("slump_high") }
  reasons
}

fn Pour.log(
  edit self,
  caller: Caller,
  ticket: Ticket,
  volume_l: Int,
  tested: TimeOfDay,
  slump: Slump,
) -> Answer {
  tested_at = time(ticket, tested.text)
  if @loads.first_where(load => load.ticket == ticket.text) is some(earlier) {
    if earlier.logged_volume_l != volume_l
        or earlier.tested_at != tested_at
        or earlier.slump_mm != slump.mm {
      return refusal(409, "ticket_conflict")
    }

    return answer_with(200, json.encode(earlier))
  }

  if @is_closed { return refusal(409, "pour_closed") }
  if @delivered_l() + volume_l > @ordered_l { return refusal(409, "over_order") }

  var load = Load {
    ticket: ticket.text,
    volume_l,
    logged_volume_l: volume_l,
    batched_at: time(ticket, "08:00:00"),
    tested_at,
    slump_mm: slump.mm,
    logged_by: caller.name,
  }

  load.reasons = @mix.reasons(tested, slump)
  if not load.reasons.is_empty() {
    load.state = "rejected"
    load.settled_by = "{caller}"
  }

  @loads.push(load)
  answer_with(201, json.encode(load))
}

fn Pour.retest(
  edit self,
  caller: Caller,
  ticket: Ticket,
  tested: TimeOfDay,
  slump: Slump,
  water_l: Int,
) -> Answer {
  at = @loads.find_where(load => load.ticket == ticket.text) else return refusal(404, "not_found")
  edit load = @loads[at]
  tested_at = time(ticket, tested.text)
  if load.retests.any(
    it => it.tested_at == tested_at and it.slump_mm == slump.mm and it.water_l == water_l
  ) {
    return answer_with(200, json.encode(load))
  }

  if @is_closed { return refusal(409, "pour_closed") }
  if load.state != "accepted" and load.reasons.join(",") is not "slump_low" | "slump_high" {
    return refusal(409, "already_settled")
  }

  if tested_at <= load.tested_at or load.retests.any(it => it.tested_at == tested_at) {
    return refusal(409, "before_test")
  }

  if load.retests.size == 3 { return refusal(409, "limit_reached") }

  is_late = tested_at < load.latest_test()
  var reasons = @mix.reasons(tested, slump)
  if (load.retests.sum(it => it.water_l) + water_l) * 1000 > @mix.max_water * load.volume_l {
    reasons.push("water")
  }

  load.retests.push(Retest {
    tested_at,
    slump_mm: slump.mm,
    water_l,
    tested_by: caller.name,
    reasons,
  })

  load.retests.sort_by(it => it.tested_at[..])
  if is_late and not reasons.has("water") { return answer_with(201, json.encode(load)) }

  load.reasons = load.retests[load.retests.size - 1].reasons
  if is_late { load.reasons.push("water") }
  load.state = if load.reasons.is_empty() { "accepted" } else { "rejected" }
  load.settled_by = if load.reasons.is_empty() { none } else { "{caller}" }
  answer_with(201, json.encode(load))
}

fn Pour.correct(edit self, caller: Caller, ticket: Ticket, volume_l: Int) -> Answer {
  at = @loads.find_where(load => load.ticket == ticket.text) else return refusal(404, "not_found")
  if @is_closed { return refusal(409, "pour_closed") }
  outstanding_l = @ordered_l - @delivered_l()
  edit load = @loads[at]
  if load.reasons.has("water") { return refusal(409, "already_settled") }
  if volume_l - load.volume_l > outstanding_l { return refusal(409, "over_order") }
  if volume_l < load.placed_l { return refusal(409, "over_volume") }
  if load.retests.sum(it => it.water_l) * 1000 > @mix.max_water * volume_l {
    return refusal(409, "over_allowance")
  }

  if volume_l != load.volume_l { load.corrected_by = "{caller}" }
  load.volume_l = volume_l
  if load.state == "placed" { load.returned_l = volume_l - load.placed_l }
  answer_with(200, json.encode(load))
}

fn Pour.settle(edit self, caller: Caller, ticket: Ticket, action: Action) -> Answer {
  at = @loads.find_where(load => load.ticket == ticket.text) else return refusal(404, "not_found")
  if @is_closed { return refusal(409, "pour_closed") }
  edit load = @loads[at]
  if load.state != "accepted" { return refusal(409, "already_settled") }

  if action is :place(_, placed_l, finished) {
    finished_at = time(ticket, finished.text)
    if finished_at < load.latest_test() { return refusal(409, "before_test") }
    if finished.age > @mix.max_age_min * 60 { return refusal(409, "too_old") }
    if placed_l > load.volume_l { return refusal(409, "over_volume") }
    load.state = "placed"
    load.placed_l = placed_l
    load.returned_l = load.volume_l - placed_l
    load.finished_at = finished_at
  } else {
    load.state = "rejected"
    load.reasons = ["manual"]
    load.note = note(caller, ticket)
  }

  load.settled_by = "{caller}"
  answer_with(200, json.encode(load))
}

// ## Comparing the two

// Takes the steps on the server and in the model, and expects the same answers.
pub fn Model.play(edit self, steps: [(Caller, Step)]) {
  for (caller, step) in steps {
    expect (caller, step, answer_of(send(caller, step))) == (caller, step, @answer(caller, step))
  }
}

// Between them, these reads show all that is stored.
pub fn every_read() -> List<(Caller, Step)> {
  var reads = List<(Caller, Step)>()
  for caller in Caller.all {
    reads.push((caller, :list(none)))
    for id in 1..=3 { reads.push((caller, :on(id, :list_loads))) }
  }

  reads
}

// Kills and restarts the server, and expects it to hold just what the model does.
fn Model.expect_same_after_kill(edit self) {
  kill()
  start([])
  @play(every_read())
}

// Two pours that differ in every field, and have the same ticket on site. Cat can't see Ann's.
pub const opening: List<(Caller, Step)> = [
  (:ann, :create(:slab, 8, [:bob])),
  (:bob, :create(:wall, 9, [:cat, :ann])),
  (:bob, :on(1, :log(:first, 3, :last_for_wall, :stiff))),
  (:cat, :on(2, :log(:first, 2, :early, :wettest))),
]

// Runs a scene on a server that has been through the opening.
pub fn with_model(scene: fn(edit Model)) {
  with_server(() => {
    var model = Model {}
    model.play(opening)
    scene(edit model)
  })
}

type Steps = List<(Caller, Step)> where it.size <= 40

test "the server agrees with the model" (steps: Steps) with scenarios {
  set_time_limit(120s)
  with_model(model => {
    model.play(steps)
    model.expect_same_after_kill()
  })
}

type OpeningId = Int where 1 <= it <= 2
type Actions = List<(Caller, Action)> where it.size <= 40

// With every step on one pour, a run gets further into that pour's life.
test "the server agrees with the model on a busy pour" (id: OpeningId, actions: Actions)
    with scenarios {
  set_time_limit(120s)
  with_model(model => {
    model.play(actions.map(((caller, action)) => (caller, Step.on(id, action))))
    model.expect_same_after_kill()
  })
}

// A retest, and then perhaps something else.
data Turn { caller: Caller, slump: Slump, water_l: Water, then: Action? }

// Retests at random times seldom get far, so here each of three loads is tried at four times in
// order.
test "the server agrees with the model on loads that are retested often" (
  mix: Mix,
  turns: [[Turn; 3]; 4],
) with scenarios {
  set_time_limit(120s)
  with_model(model => {
    model.play([
      (:ann, :create(mix, 120, [:bob, :cat])),
      (:bob, :on(3, :log(:first, 40, :early, :stiffest))),
      (:bob, :on(3, :log(:second, 40, :early, :middling))),
      (:bob, :on(3, :log(:third, 40, :early, :wettest))),
    ])

    for round, tested in TimeOfDay.all[1..] {
      for i, turn in turns[round] {
        retest = Action.retest(Ticket.all[i], tested, turn.slump, turn.water_l)
        model.play([(turn.caller, :on(3, retest)), (:ann, :on(3, :show))])
        if turn.then is some(action) { model.play([(turn.caller, :on(3, action))]) }
      }
    }

    model.expect_same_after_kill()
  })
}

// Here each load's four retests arrive in an order of its own, so that some of them are late.
test "the server agrees with the model on retests that arrive out of order" (
  mix: Mix,
  turns: [[Turn; 4]; 3],
) with scenarios {
  set_time_limit(120s)
  with_model(model => {
    model.play([(:ann, :create(mix, 120, [:bob, :cat]))])
    for i, order in [[3, 1, 2, 4], [2, 1, 4, 3], [3, 2, 1, 4]] {
      ticket = Ticket.all[i]
      model.play([(:bob, :on(3, :log(ticket, 40, :early, :stiffest)))])
      for arrival, turn in turns[i] {
        retest = Action.retest(ticket, TimeOfDay.all[order[arrival]], turn.slump, turn.water_l)
        model.play([(turn.caller, :on(3, retest)), (:ann, :on(3, :show))])
        if turn.then is some(action) { model.play([(turn.caller, :on(3, action))]) }
      }
    }

    model.expect_same_after_kill()
  })
}

// A correction, and then perhaps something else.
data Amendment { caller: Caller, volume_l: Litres, then: Action? }

// One load is corrected before and after a retest, in an order that may have little room for it.
test "the server agrees with the model on a load that is corrected often" (
  mix: Mix,
  ordered_l: Order,
  logged_l: Litres,
  water_l: Water,
  rounds: [[Amendment; 3]; 2],
) with scenarios {
  set_time_limit(120s)
  with_model(model => {
    log = Step.on(3, :log(:first, logged_l, :early, :middling))
    model.play([(:ann, :create(mix, 120, [:bob, :cat])), (:bob, log)])
    for round in rounds {
      for turn in round {
        model.play([(turn.caller, :on(3, :correct(:first, turn.volume_l))), (:ann, :on(3, :show))])
        if turn.then is some(action) { model.play([(turn.caller, :on(3, action))]) }
      }

      model.play([
        (:cat, :on(3, :retest(:first, :last_for_wall, :middling, water_l))),
        (:ann, :on(3, :order(ordered_l))),
        (:cat, log),
      ])
    }

    model.expect_same_after_kill()
  })
}

// Only a load of 40 litres may take water, and random steps seldom correct one that has.
test "the server agrees with the model where a correction meets water or a full order"
    with scenarios {
  (logged_l, corrected_l) = each((4, 40), (40, 4), (40, 40))
  (mix, water_l) = (each(Mix.all), each(0..=2))
  with_model(model => {
    model.play([(:ann, :create(mix, 120, [:bob]))])
    day: List<Action> = [
      :log(:first, logged_l, :early, :middling),
      :log(:second, 40, :early, :middling),
      :log(:third, 40, :early, :stiffest),
      :correct(:first, corrected_l),
      :retest(:first, :last_for_wall, :middling, water_l),
      :correct(:first, 3),
      :correct(:first, 40),
      :place(:first, 4, :last_for_wall),
    ]

    for action in day { model.play([(:bob, :on(3, action)), (:ann, :on(3, :show))]) }
  })
}

test "the server agrees with the model on correcting a load in each state" with scenarios {
  water_l = each(0..=1)
  settling: Action = each(
    :show,
    :place(:first, 4, :last_for_slab),
    :reject(:first),
    :retest(:first, :last_for_slab, :stiffest, 0),
    :retest(:first, :late_for_slab, :middling, 0),
    :retest(:first, :last_for_slab, :middling, 2),
  )
  with_model(model => {
    model.play([
      (:ann, :create(:slab, 120, [:bob])),
      (:ann, :on(3, :log(:first, 40, :early, :middling))),
      (:ann, :on(3, :retest(:first, :last_for_wall, :middling, water_l))),
      (:ann, :on(3, settling)),
    ])
    day: List<(Caller, Action)> = [
      (:bob, :correct(:first, 40)),
      (:bob, :correct(:first, 3)),
      (:bob, :correct(:first, 4)),
      (:ann, :order(12)),
      (:bob, :correct(:first, 40)),
      (:ann, :order(120)),
      (:ann, :correct(:first, 40)),
      (:ann, :close),
      (:bob, :correct(:first, 4)),
    ]

    for (caller, action) in day {
      model.play([(caller, :on(3, action)), (:ann, :on(3, :show))])
    }
  })
}

// Random steps are often refused, so this makes sure that each change is tried on each pour.
test "each pour goes from its first load to its close by its own plan" with scenarios {
  with_model(model => {
    for (id, owner, hand) in [(1, Caller.ann, Caller.bob), (2, Caller.bob, Caller.ann)] {
      day: List<(Caller, Action)> = [
        (hand, :log(:second, 4, :late_for_wall, :wettest)),
        (owner, :order(12)),
        (owner, :log(:third, 1, :early, :middling)),
        (hand, :correct(:third, 4)),
        (owner, :place(:first, 1, :late_for_wall)),
        (hand, :place(:first, 2, :last_for_wall)),
        (hand, :retest(:third, :last_for_wall, :stiffest, 0)),
        (owner, :retest(:third, :late_for_wall, :middling, 0)),
        (hand, :reject(:third)),
        (hand, :log(:third, 1, :early, :middling)),
        (owner, :close),
        (owner, :crew([:cat])),
      ]

      for (caller, action) in day {
        model.play([(caller, :on(id, action)), (owner, :on(id, :show))])
        model.play(every_read())
      }

      expect model.pours[id - 1].is_closed
    }

    model.play([(:cat, :list(1)), (:cat, :list(2))])
  })
}
