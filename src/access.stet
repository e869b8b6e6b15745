// Who a connection belongs to. Each office desk and each puller has a token of its own.
import net
import server/auth_throttle
import server/config
import ./names { Name, Puller }
import ./rejection { Rejection }

pub type Caller = office | puller(Puller)

pub type Staff { office: config.Tokens, pullers: config.Tokens }

pub fn staff_from_env() -> Staff {
  office = config.tokens_from_env("OFFICE_TOKENS")
  pullers = config.tokens_from_env("PULLER_TOKENS")
  if office.overlaps(pullers) {
    fail config.exit_error(2, "OFFICE_TOKENS and PULLER_TOKENS can't share a token")
  }

  if pullers.names().any(name => Name.of(name) is none) {
    fail config.exit_error(2, "a name in PULLER_TOKENS has to be 1 to 40 of a-z, 0-9 and -_./")
  }

  Staff { office, pullers }
}

pub fn Staff.sign_in(self, socket: net.Conn, token: Str) -> Caller {
  if owner(socket, token, @pullers) is some(name) {
    return :puller(Puller(Name.of(name) else panic("names are checked at startup")))
  }

  if owner(socket, token, @office) is none { fail Rejection.not_signed_in }
  :office
}

fn owner(socket: net.Conn, token: Str, tokens: config.Tokens) -> Text? {
  match auth_throttle.verify_token_text(socket, token, tokens) {
    :valid(name) => name
    :invalid => none
    :try_later => fail Rejection.busy
  }
}
