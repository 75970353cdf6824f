// Who may connect. Each restaurant has one token, which its kiosks share, and each planner has one.
import net
import server/auth_throttle
import server/config
import ./rejection { Rejection }

pub type Tokens { restaurants: config.Tokens, planners: config.Tokens }

pub fn read_tokens() -> Tokens {
  Tokens {
    restaurants: config.tokens_from_env("KIOSK_TOKENS"),
    planners: config.tokens_from_env("PLANNER_TOKENS"),
  }
}

// Returns the name of the restaurant that has this token.
pub fn Tokens.check_restaurant(self, socket: net.Conn, token: Str) -> Text {
  owner(socket, token, @restaurants)
}

pub fn Tokens.check_planner(self, socket: net.Conn, token: Str) {
  _ = owner(socket, token, @planners)
}

fn owner(socket: net.Conn, token: Str, tokens: config.Tokens) -> Text {
  match auth_throttle.verify_token_text(socket, token, tokens) {
    :valid(name) => name
    :invalid => fail Rejection.bad_token
    :try_later => fail Rejection.try_later
  }
}
