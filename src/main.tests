// Scenes of what comes before any route: starting, signing in, and the request's path and headers.
import server/scenarios { anonymous, start, start_command, wait }
import ./helpers { client, outcome, slab, token, tokens, truck, with_server }

with scenarios

test "the token is checked first, then the path, the method and the body's size" {
  with_server(() => {
    full = slab.pad_end(65_536)
    for stranger in [
      anonymous(),
      client("dan"),
      anonymous().with_header("authorization", token("ann")),
      anonymous().with_header("authorization", "Basic {token("ann")}"),
      anonymous().with_header("origin", "https://example.com"),
    ] {
      for path in ["/pours", "/nowhere", "/pours/../pours"] {
        expect outcome(stranger.post(path, "{full} ")) == "401 unauthorized"
      }
    }

    ann = client("ann")
    for path in ["/", "/nowhere", "/pours/", "//pours", "/pours/../pours", "/%ff"] {
      expect outcome(ann.post(path, "{full} ")) == "404 not_found"
      expect outcome(ann.get(path)) == "404 not_found"
    }

    expect outcome(ann.call("OPTIONS", "*", "")) == "404 not_found"
    expect outcome(ann.put("/pours", "{full} ")) == "405 method_not_allowed"
    expect outcome(ann.post("/pours", "{full} ")) == "413 too_large"
    expect outcome(ann.post("/pours", full, :text)) == "201"
  })
}

test "an id that names no pour still fits its route" {
  with_server(() => {
    ann = client("ann")
    _ = ann.post("/pours", slab)
    for id in ["01", "x", "2", "%ff", "1%2F1", "1;a"] {
      expect outcome(ann.get("/pours/{id}")) == "404 not_found"
      expect outcome(ann.delete("/pours/{id}")) == "405 method_not_allowed"
      expect outcome(ann.put("/pours/{id}/crew", " ".repeat(65_537))) == "413 too_large"
    }

    expect outcome(ann.call("GET", "/pours/1", "not JSON")) == "200"
    expect outcome(ann.call("GET", "/pours/1", " ".repeat(65_537))) == "413 too_large"
  })
}

test "a write from another site's page needs a token, and JSON's content type if it has a cookie" {
  with_server(() => {
    origin = "http://localhost:3000"
    ann = client("ann").with_header("origin", origin).with_header("cookie", "theme=dark")
    expect outcome(ann.post("/pours", slab)) == "201"

    // SPEC.md would allow this too, but the owner has decided against it (NOTES.md).
    expect outcome(ann.post("/pours", slab, :text)) == "401 unauthorized"

    stranger = anonymous().with_header("origin", origin)
    expect outcome(stranger.post("/pours", slab, :text)) == "401 unauthorized"
  })
}

test "a wrong token is unauthorized, whatever name the service is called by" {
  with_server(() => {
    stranger = client("dan").with_header("host", "site-office.example:8090")
    expect outcome(stranger.get("/pours")) == "401 unauthorized"
  })
}

test "an idempotency key is ignored" {
  with_server(() => {
    ann = client("ann").with_header("idempotency-key", each("same", "", "a b ".repeat(500)))
    expect ann.post("/pours", slab).int_at("id") == 1
    expect ann.post("/pours", slab).int_at("id") == 2
  })
}

test "a name taken out of TOKENS stays on its records, but can't sign in or join a crew" {
  with_server(() => {
    ann = client("ann")
    _ = ann.post("/pours", slab)
    _ = client("bob").post("/pours/1/loads", truck("T1", 8000))
    start([tokens.replace("bob:{token("bob")},", "")])

    expect outcome(client("bob").get("/pours/1")) == "401 unauthorized"
    expect ann.get("/pours/1").json_at("crew") == `["bob"]`
    expect ann.get("/pours/1/loads").text_at("loads.0.logged_by") == "bob"
    expect outcome(ann.put("/pours/1/crew", `{"crew":["bob"]}`)) == "400 invalid_field"
    expect outcome(ann.post("/pours", slab)) == "400 invalid_field"
  })
}

test "the service won't start with a token that anyone could guess" {
  scenarios.run(main, autostart: false, () => {
    process = start_command("PORT=8090 DATA=data TOKENS=ann:a")
    wait(1s)
    expect anonymous().with_header("authorization", "Bearer a").get("/pours").end is not :status(_)
    expect process.exit_code() == 2
  })
}
