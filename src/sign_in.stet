// Who may connect. Each person has a token, which the server is given as it starts.
import net
import server/auth_throttle
import server/config
import ./refusal { Refusal }

pub type Accounts { tokens: config.Tokens }

pub fn read_accounts() -> Accounts { Accounts { tokens: config.tokens_from_env("OFFICE_TOKENS") } }

// Returns the name of the token's owner.
pub fn Accounts.identify(self, socket: net.Conn, token: Str) -> Text {
  match auth_throttle.verify_token_text(socket, token, @tokens) {
    :valid(name) => name
    :invalid => fail Refusal.bad_token
    :try_later => fail Refusal.try_later
  }
}
