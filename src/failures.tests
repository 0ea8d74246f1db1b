// The table of failures in SPEC.md, on every route. Each request here is wrong in as many ways as
// it can be at once, and the first row that applies has to decide.
import json
import server/scenarios { anonymous }
import ./helpers { changed, client }
import ./model {
  Action, Answer, Caller, Model, Step, answer_of, every_read, refusal, request_of, with_model,
}

with scenarios

// Pour 1 is full, with one load on site and one that has failed three retests. Pour 2 is closed
// with a retested load, and there is no pour 3.
// Ann and Bob each own one and crew the other. Cat is a stranger to pour 1, and has left pour 2.
const set_up: List<(Caller, Step)> = [
  (:ann, :on(1, :log(:second, 4, :early, :stiffest))),
  (:ann, :on(1, :retest(:second, :last_for_wall, :stiffest, 0))),
  (:ann, :on(1, :retest(:second, :late_for_wall, :wettest, 0))),
  (:bob, :on(1, :retest(:second, :last_for_slab, :stiffest, 0))),
  (:ann, :on(1, :order(7))),
  (:cat, :on(2, :retest(:first, :last_for_wall, :middling, 0))),
  (:cat, :on(2, :reject(:first))),
  (:bob, :on(2, :crew([:ann]))),
  (:bob, :on(2, :close)),
]

// Every route of one pour, with each ticket and each conflict.
const actions: List<Action> = [
  :show,
  :list_loads,
  :log(:first, 3, :last_for_wall, :stiff),
  :log(:first, 4, :early, :middling),
  :log(:third, 4, :late_for_slab, :stiffest),
  :retest(:first, :last_for_wall, :middling, 0),
  :retest(:first, :last_for_slab, :middling, 0),
  :retest(:second, :last_for_wall, :stiffest, 0),
  :retest(:second, :last_for_slab, :stiffest, 1),
  :retest(:second, :late_for_slab, :middling, 0),
  :retest(:third, :late_for_slab, :middling, 0),
  :correct(:first, 1),
  :correct(:first, 3),
  :correct(:first, 4),
  :correct(:second, 4),
  :correct(:second, 40),
  :correct(:third, 40),
  :place(:first, 4, :early),
  :place(:first, 4, :late_for_slab),
  :place(:first, 4, :last_for_slab),
  :place(:second, 4, :late_for_slab),
  :place(:third, 4, :late_for_slab),
  :reject(:first),
  :reject(:second),
  :reject(:third),
  :order(1),
  :crew([:cat]),
  :close,
]

fn every_step() -> List<Step> {
  var steps: List<Step> = [:create(:slab, 1, []), :list(none)]
  for id in 1..=3 {
    for action in actions { steps.push(:on(id, action)) }
  }

  steps
}

// Returns ways to spoil a body, each with the word that it earns.
fn spoiled(body: Str) -> List<(Text, Text)> {
  var ways: List<(Text, Text)> = [("", "bad_json"), ("[]", "bad_json"), ("\{}", "missing_field")]
  sent = json.parse(body)
  for member in sent.root().entries() {
    ways.push((changed(body, "\"{member.name}\":null"), "invalid_field"))
  }

  ways
}

// Calls `try_step` with each step, the answer that it would get with a sound body, and whether that
// would change anything. Then expects that nothing has changed.
fn for_every_step(caller: Caller, try_step: fn(Step, Answer, Bool)) {
  with_model(model => {
    model.play(set_up)
    for step in every_step() {
      var trial = copy model
      answer = trial.answer(caller, step)
      try_step(step, answer, trial != model)
    }

    model.play(every_read())
    model.play([(caller, :create(:slab, 1, []))])  // No id has been used up.
  })
}

test "on every route, the token outranks the method, which outranks the body's size" {
  caller = each(Caller.all)
  oversized = " ".repeat(65_537)
  for_every_step(caller, (step, _, _) => {
    (method, path, _) = request_of(caller, step)
    user = client(caller.name)
    expect answer_of(anonymous().call(method, path, oversized)) == refusal(401, "unauthorized")
    expect answer_of(anonymous().call("DELETE", path, oversized)) == refusal(401, "unauthorized")
    expect answer_of(user.call("DELETE", path, oversized)) == refusal(405, "method_not_allowed")
    expect answer_of(user.call(method, path, oversized)) == refusal(413, "too_large")
  })
}

test "on every route, who is asking outranks the body, which outranks the state" {
  caller = each(Caller.all)
  for_every_step(caller, (step, answer, is_change) => {
    (method, path, body) = request_of(caller, step)
    user = client(caller.name)
    if not is_change { expect answer_of(user.call(method, path, body)) == answer }
    if body.is_empty() {
      // This route lists no body, so it ignores one.
      if not is_change {
        expect answer_of(user.call(method, path, "not JSON")) == answer
      }

      return
    }

    for (sent, word) in spoiled(body) {
      expected = if answer.status is 403 | 404 { answer } else { refusal(400, word) }
      expect (path, sent, answer_of(user.call(method, path, sent))) == (path, sent, expected)
    }
  })
}
