// Reads the callers from TOKENS. Only this module sees its text.
import json
import settings
import server/config

// The library would let a name have several tokens, each of which then gets that name's grain.
pub fn from_env() -> config.Tokens {
  tokens = config.tokens_from_env("TOKENS")
  setting = settings.secret("TOKENS") else panic("the library has just read it")
  var seen = Set<Text>()
  for name in names_in(setting.expose()) {
    if not seen.add(name) {
      fail config.invalid("TOKENS", "the name {name} is listed twice")
    }
  }

  tokens
}

// The names in a setting that the library has accepted, with any repeats, which `Tokens.names`
// leaves out. It's either name:token pairs, or a JSON object that maps each token to a name.
fn names_in(setting: Str) -> List<Text> {
  if not setting.trim().starts_with("\{") {
    return setting.split(',').map(pair => copy pair.cut(':').0)
  }

  // The failure isn't passed on, because it could quote a token.
  names = json.try_decode<Map<Text, Text>>(setting) else panic("the library has accepted it")
  names.values()
}
