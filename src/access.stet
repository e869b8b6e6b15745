// Who a connection belongs to. Each office desk and each puller has a token of its own.
import json
import net
import settings
import server/auth_throttle
import server/config
import ./names { Name, Puller }
import ./protocol
import ./refusal { Refusal }

pub type Caller = office | puller(Puller)

pub type Staff { office: config.Tokens, pullers: config.Tokens }

pub fn staff_from_env() -> Staff {
  office = read_tokens("OFFICE_TOKENS")
  pullers = read_tokens("PULLER_TOKENS")
  if office.overlaps(pullers) {
    fail config.exit_error(2, "OFFICE_TOKENS and PULLER_TOKENS can't share a token")
  }

  if pullers.names().any(name => Name.of(name) is none) {
    fail config.exit_error(2, "a name in PULLER_TOKENS has to be 1 to 40 of a-z, 0-9 and -_./")
  }

  Staff { office, pullers }
}

fn read_tokens(setting: Literal) -> config.Tokens {
  tokens = config.tokens_from_env(setting)
  secret = settings.secret(setting) else panic("the tokens were just read from it")
  if not tokens_in(secret.expose()).all(token => protocol.can_carry(token)) {
    fail config.invalid(setting, "a token can't contain a space, and has to fit on the AUTH line")
  }

  tokens
}

// `config.Tokens` keeps only hashes, so this finds the tokens in a value that it has accepted.
fn tokens_in(value: Str) -> List<Text> {
  if json.try_decode<Map<Text, Text>>(value) is some(owners) { return owners.keys() }
  value.split(',').map(pair => copy (pair.cut(':').1 else panic("each pair is name:token")))
}

pub fn Staff.sign_in(self, socket: net.Conn, token: Str) -> Caller {
  if owner(socket, token, @pullers) is some(name) {
    return :puller(Puller(Name.of(name) else panic("names are checked at startup")))
  }

  if owner(socket, token, @office) is none { fail Refusal.not_signed_in }
  :office
}

fn owner(socket: net.Conn, token: Str, tokens: config.Tokens) -> Text? {
  match auth_throttle.verify_token_text(socket, token, tokens) {
    :valid(name) => name
    :invalid => none
    :try_later => fail Refusal.busy
  }
}
