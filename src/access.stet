// Who a client is. A token doesn't change while the server runs, so it's checked only once.
import net
import server/auth_throttle
import server/config
import ./rejection { Rejection }

pub type Role = curator | scanner(location: Text)

// The name beside a scanner's token is the location that it reports on.
pub type Accounts { curators: config.Tokens, scanners: config.Tokens }

pub fn read_accounts() -> Accounts {
  curators = config.tokens_from_env("CURATORS")
  scanners = config.tokens_from_env("SCANNERS")
  if curators.overlaps(scanners) {
    fail config.exit_error(2, "a token is in both CURATORS and SCANNERS")
  }

  Accounts { curators, scanners }
}

pub fn Accounts.sign_in(self, socket: net.Conn, token: Str) -> Role {
  // A role is given only for a token that was found in that role's list, and a scanner's is for the
  // location beside it.
  claim if succeeds {
    any auth_throttle.verify_token_text(_, tried, list) returned :valid(name) {
      tried == token and match result {
        :curator => identical(list, @curators)
        :scanner(location) => identical(list, @scanners) and location == name
      }
    }
  }

  match auth_throttle.verify_token_text(socket, token, @scanners) {
    :valid(location) => return :scanner(location)
    :invalid | :try_later => {}
  }

  match auth_throttle.verify_token_text(socket, token, @curators) {
    :valid(_) => :curator
    :invalid | :try_later => fail Rejection.denied
  }
}
