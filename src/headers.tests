// SPEC.md gives no header but Authorization a meaning, so no other may change a reply. These are
// the ones that browsers and proxies add, and that a server library is apt to act on.
import server/scenarios { TestClient, anonymous }
import ./helpers { client }
import ./model { Caller, Step, answer_of, every_read, refusal, request_of, with_model }

with scenarios

table Host  | text: Str {
  local     | "localhost:8090"
  address   | "10.0.0.7:8090"
  name      | "pours.example"
  with_port | "pours.example:8443"
}

table Origin | text: Str {
  own        | "http://127.0.0.1:8090"
  local      | "http://localhost:3000"
  other      | "https://supplier.example"
  hidden     | "null"
}

table Site | text: Str {
  own      | "same-origin"
  sibling  | "same-site"
  other    | "cross-site"
}

table Media | text: Str {
  json      | "application/json"
  form      | "application/x-www-form-urlencoded"
  plain     | "text/plain"
  bytes     | "application/octet-stream"
  rpc       | "application/connect+json"
}

table Extra   | header: Str                     | text: Str {
  cookie      | "cookie"                        | "theme=dark"
  referer     | "referer"                       | "https://supplier.example/trucks"
  navigation  | "sec-fetch-mode"                | "navigate"
  preflight   | "access-control-request-method" | "POST"
  accept      | "accept"                        | "text/html"
  proxied_for | "x-forwarded-for"               | "203.0.113.9"
  proxied_as  | "x-forwarded-host"              | "pours.example"
  override    | "x-http-method-override"        | "DELETE"
  retry_key   | "idempotency-key"               | "same"
}

data Headers { host: Host?, origin: Origin?, site: Site?, extras: List<Extra>, media: Media }

fn Headers.added_to(self, take sender: TestClient) -> TestClient {
  sender = sender.with_header("content-type", @media.text)
  if @host is some(host) { sender = sender.with_header("host", host.text) }
  if @origin is some(origin) { sender = sender.with_header("origin", origin.text) }
  if @site is some(site) { sender = sender.with_header("sec-fetch-site", site.text) }
  for extra in Set.of(@extras) { sender = sender.with_header(extra.header, extra.text) }
  sender
}

// After the model's opening, Ann succeeds with each of these in turn.
const every_route: List<Step> = [
  :create(:wall, 5, [:cat]),
  :list(none),
  :on(1, :show),
  :on(1, :log(:second, 4, :early, :middling)),
  :on(1, :retest(:first, :late_for_wall, :middling, 0)),
  :on(1, :correct(:first, 4)),
  :on(1, :place(:first, 2, :last_for_slab)),
  :on(1, :reject(:second)),
  :on(1, :list_loads),
  :on(1, :order(9)),
  :on(1, :crew([:cat])),
  :on(1, :close),
]

test "on every route, no header but the token's changes the reply" (
  headers: Headers,
  caller: Caller,
) {
  set_time_limit(120s)

  // With a good token and a cookie, the library wants JSON's content type (NOTES.md, main.tests).
  media: Media = if headers.extras.has(:cookie) { :json } else { headers.media }
  member = Headers { ..headers, media }.added_to(client(caller.name))
  with_model(model => {
    for step in every_route {
      (method, path, body) = request_of(caller, step)
      for stranger in [anonymous(), client("dan")] {
        reply = headers.added_to(stranger).call(method, path, body)
        expect answer_of(reply) == refusal(401, "unauthorized")
      }

      expect answer_of(member.call(method, path, body)) == model.answer(caller, step)
    }

    model.play(every_read())
  })
}
