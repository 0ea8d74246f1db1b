// The callers' tokens.
import settings
import server/config

// Reads TOKENS. The library would take any token, however easy to guess, so this is stricter.
pub fn read_tokens() -> config.Tokens {
  tokens = config.tokens_from_env("TOKENS")
  listed = settings.secret("TOKENS") else panic("the library has just read it")
  if not listed.expose()
      .split(',')
      .all(pair => pair.cut(':').1 is some(token) and is_token(token)) {
    fail config.invalid("TOKENS", "each token has to be 16 or more letters, digits and hyphens")
  }

  tokens
}

fn is_token(text: Str) -> Bool {
  text.size >= 16 and text.bytes.all(byte => byte.is_letter() or byte.is_digit() or byte == '-')
}
