// Who a client is. A token doesn't change while the server runs, so it's checked only once.
import net
import server/auth
import server/auth_throttle
import server/config
import ./rejection { Rejection }

pub type Role = curator | scanner(location: Text)

// The name beside a scanner's token is the location that it reports on.
pub type Accounts { curators: config.Tokens, scanners: config.Tokens }

pub fn read_accounts() -> Accounts {
  curators = config.tokens_from_env("CURATORS")
  scanners = config.tokens_from_env("SCANNERS")
  if curators.overlaps(scanners) {
    fail config.exit_error(2, "a token is in both CURATORS and SCANNERS")
  }

  Accounts { curators, scanners }
}

pub fn Accounts.sign_in(self, socket: net.Conn, token: Str) -> Role {
  // A role is given only for a token that was found in that role's list, and a scanner's is for the
  // location beside it.
  claim if succeeds {
    any auth.verify_token_text(tried, list) returned some(owner) {
      tried == token and match result {
        :curator => identical(list, @curators)
        :scanner(location) => identical(list, @scanners) and location == owner.id
      }
    }
  }

  // Both lists are checked in one try, or a good token would count as a wrong one for the other.
  origin = auth_throttle.from_conn(socket).unless_long_token_text(token)
  :valid(role) = auth_throttle.attempt(origin, () => @role_of(token)) else fail Rejection.denied
  role
}

fn Accounts.role_of(self, token: Str) -> Role? {
  if auth.verify_token_text(token, @scanners) is some(owner) { return :scanner(owner.id) }
  if auth.verify_token_text(token, @curators) is not none { :curator } else { none }
}
