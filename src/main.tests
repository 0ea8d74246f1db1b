// These scenes run the real server on a simulated network, disk and clock.
import server/scenarios { anonymous, kill, start }
import ./helpers { changed, client, outcome, slab, token, tokens }

with scenarios

fn with_server(scene: fn()) { scenarios.run(main, settings: [tokens], scene) }

test "pours are numbered in order, across owners, refusals and restarts" {
  with_server(() => {
    first = client("ann").post("/pours", slab)
    expect first.status() == 201 and first.header("content-type") == "application/json"
    expect first.int_at("id") == 1 and first.text_at("owner") == "ann"
    expect outcome(client("bob").post("/pours", slab)) == "400 invalid_field"
    kill()
    start([])
    expect client("cat").post("/pours", slab).int_at("id") == 2
  })
}

test "the token is checked first, then the path, the method and the body's size" {
  with_server(() => {
    full = slab.pad_end(65_536)
    for stranger in [
      anonymous(),
      client("dan"),
      anonymous().with_header("authorization", token("ann")),
      anonymous().with_header("authorization", "Basic {token("ann")}"),
      anonymous().with_header("origin", "https://example.com"),
    ] {
      for path in ["/pours", "/nowhere", "/pours/../pours"] {
        expect outcome(stranger.post(path, "{full} ")) == "401 unauthorized"
      }
    }

    ann = client("ann")
    for path in ["/", "/nowhere", "/pours/", "//pours", "/pours/../pours", "/%ff"] {
      expect outcome(ann.post(path, "{full} ")) == "404 not_found"
      expect outcome(ann.get(path)) == "404 not_found"
    }

    expect outcome(ann.put("/pours", "{full} ")) == "405 method_not_allowed"
    expect outcome(ann.post("/pours", "{full} ")) == "413 too_large"
    expect outcome(ann.post("/pours", full, :text)) == "201"
  })
}

test "an idempotency key is ignored" {
  with_server(() => {
    ann = client("ann").with_header("idempotency-key", "same")
    expect ann.post("/pours", slab).int_at("id") == 1
    expect ann.post("/pours", slab).int_at("id") == 2
  })
}
