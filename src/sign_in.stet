// Who may connect. Each person has a token, which the server is given as it starts.
import net
import server/auth
import server/auth_throttle
import server/config
import ./names { Name }
import ./refusal { Refusal }

pub type Client = office | substitute(Name)

pub type Accounts { office: config.Tokens, substitutes: config.Tokens }

pub fn read_accounts() -> Accounts {
  office = config.tokens_from_env("OFFICE_TOKENS")
  substitutes = config.tokens_from_env("SUB_TOKENS")
  if office.overlaps(substitutes) {
    fail config.exit_error(2, "a token can't be in both OFFICE_TOKENS and SUB_TOKENS")
  }

  if substitutes.names().any(name => Name.of(name) is none) {
    fail config.exit_error(
      2,
      "a name in SUB_TOKENS is 1 to 32 of a-z, 0-9, dot, dash and underscore",
    )
  }

  Accounts { office, substitutes }
}

// Returns the token's owner. Both lists are searched in one attempt, so that a token counts as a
// wrong guess only if it's in neither.
pub fn Accounts.identify(self, socket: net.Conn, token: Str) -> Client {
  source = auth_throttle.from_conn(socket).unless_long_token_text(token)
  match auth_throttle.attempt(source, () => @owner_of(token)) {
    :valid(client) => client
    :invalid => fail Refusal.bad_token
    :try_later => fail Refusal.try_later
  }
}

fn Accounts.owner_of(self, token: Str) -> Client? {
  if auth.verify_token_text(token, @office) is not none { return :office }
  name = (try auth.verify_token_text(token, @substitutes)).subject
  :substitute(Name.of(name) else panic("the names were checked at startup"))
}
