// Who may connect. Each person has a token, which the server is given as it starts.
import net
import server/auth_throttle
import server/config
import ./names { Name }
import ./refusal { Refusal }

pub type Client = office | substitute(Name)

pub type Accounts { office: config.Tokens, substitutes: config.Tokens }

pub fn read_accounts() -> Accounts {
  office = config.tokens_from_env("OFFICE_TOKENS")
  substitutes = config.tokens_from_env("SUB_TOKENS")
  if office.overlaps(substitutes) {
    fail config.exit_error(2, "a token can't be in both OFFICE_TOKENS and SUB_TOKENS")
  }

  if substitutes.names().any(name => Name.of(name) is none) {
    fail config.exit_error(
      2,
      "a name in SUB_TOKENS is 1 to 32 of a-z, 0-9, dot, dash and underscore",
    )
  }

  Accounts { office, substitutes }
}

// Returns the token's owner.
pub fn Accounts.identify(self, socket: net.Conn, token: Str) -> Client {
  match auth_throttle.verify_token_text(socket, token, @substitutes) {
    :valid(name) =>
      return :substitute(Name.of(name) else panic("the names were checked at startup"))
    :invalid => {}
    :try_later => fail Refusal.try_later
  }

  match auth_throttle.verify_token_text(socket, token, @office) {
    :valid(_) => :office
    :invalid => fail Refusal.bad_token
    :try_later => fail Refusal.try_later
  }
}
