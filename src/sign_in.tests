// Only a token of the form that SPEC.md gives can ever sign in, whatever TOKENS is set to.
import server/scenarios { anonymous, read_file, start_command }
import ./helpers { outcome, token }
import ./main

with scenarios

const alphabet = "-0123456789abcdefghijklmnopqrstuvwxyzABCDEFGHIJKLMNOPQRSTUVWXYZ"

// Starts the service with this as one of three callers' tokens, and tries it.
fn signs_in(candidate: Str, place: Int) -> Bool {
  var pairs: List<Text> = ["bob:{token("bob")}", "cat:{token("cat")}"]
  pairs.insert(place, "ann:{candidate}")
  var is_in = false
  scenarios.run(main.main, autostart: false, settings: ["TOKENS={pairs.join(",")}"], () => {
    process = start_command("PORT=8090 DATA=data")
    if process.wait_for_exit(1s) is some(code) {
      expect code == 2 and read_file("data/state.0") is none
      expect process.stderr().contains("TOKENS") and not process.stderr().contains(token("bob"))
    } else {
      expect read_file("data/state.0") is not none
      reply = anonymous().with_header("authorization", "Bearer {candidate}").get("/pours")
      is_in = outcome(reply) == "200"
    }
  })

  is_in
}

test "a token signs in only if it has 16 characters or more" {
  size = each(1..=alphabet.size)
  expect signs_in(alphabet[..size], each(0..3)) == (size >= 16)
}

test "a token signs in only if it has nothing but letters, digits and hyphens" {
  character = Char(u8(each(32..=255)))
  candidate = "{alphabet[..16]}{character}{alphabet[..16]}"
  expect signs_in(candidate, 1) == alphabet.contains("{character}")
}
