// Who is calling. Each token belongs to one of the teams, or to the flight director.
import error
import server/config
import ./activity { Team }

pub const director = "director"

// Reads TOKENS, which is a list of name:token pairs.
pub fn read_tokens() -> config.Tokens {
  tokens = config.tokens_from_env("TOKENS")
  if not tokens.names().all(name => name == director or Team.from_name(name) is not none) {
    fail error.failed(
      "each name in TOKENS has to be imaging, power, communications or director",
      :setting,
      :app,
    )
  }

  tokens
}

// The team that this caller edits for. The flight director has none.
pub fn team_of(caller_id: Str) -> Team {
  Team.from_name(caller_id)
    else fail error.forbidden("only a team edits the plan", code: "not_a_team")
}

pub fn check_director(caller_id: Str) {
  if caller_id != director {
    fail error.forbidden("only the flight director freezes the plan", code: "not_the_director")
  }
}
