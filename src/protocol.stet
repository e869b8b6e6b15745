// Parses a line into a request. README.md lists the commands.
import time
import ./names { CarId, Kind, Model, Name, OrderId, Place, Puller }
import ./parts { Outcome, PartId }
import ./refusal { Refusal }

pub const max_line_size = 16_384

pub type Request = query(Query) | office(OfficeCommand) | puller(PullerCommand)

pub type Query = show(CarId) | status(OrderId) | unfilled | due

pub type OfficeCommand =
  | put_car(CarId, Model, Place)
  | add_parts(CarId, List<Kind>)
  | drop_part(CarId, Kind)
  | add_fit(kind: Kind, donor: Model, model: Model)
  | remove_fit(kind: Kind, donor: Model, model: Model)
  | place_order(OrderId, Kind, Model)
  | add_job(OrderId, Model, List<Kind>)
  | cancel_order(OrderId)
  | recall(Puller)
  | reject(PartId)
  | schedule(CarId, time.Date?)
  | clear(CarId)

pub type PullerCommand = fetch | report(PartId, Outcome) | hand_back

// Returns the token in a connection's first line.
pub fn parse_sign_in(line: [u8]) -> Text {
  text = line.utf8() else fail Refusal.not_signed_in
  match text.words().list()[..] {
    [command, token] if command.equals_no_case_ascii("auth") => token
    else => fail Refusal.not_signed_in
  }
}

// Whether a client could sign in with this token.
pub fn can_carry(token: Str) -> Bool {
  line = "AUTH {token}"
  line.size <= max_line_size and ((parse_sign_in(line) == token) catch _ { false })
}

// An editor may put one at the start of a file, and files may be joined.
fn without_byte_order_mark(line: [u8]) -> [u8] { line.strip_prefix("\u{feff}") else line }

pub fn has_word(line: [u8]) -> Bool { without_byte_order_mark(line).words().first() is not none }

// Case is ignored, so that "C12" and "c12" can't be loaded as two cars.
pub fn parse(line: [u8]) -> Request {
  text = (without_byte_order_mark(line).utf8() else fail Refusal.unknown_command).lower_ascii()
  words = text.words().list()
  match words[..] {
    ["car", car, model, place] =>
      :office(:put_car(CarId(name(car)), Model(name(model)), Place(name(place))))
    ["parts", car, _, ..] => :office(:add_parts(CarId(name(car)), kind_list(words[2..])))
    ["drop", car, kind] => :office(:drop_part(CarId(name(car)), Kind(name(kind))))
    ["fits", kind, donor, model] =>
      :office(:add_fit(Kind(name(kind)), Model(name(donor)), Model(name(model))))
    ["unfit", kind, donor, model] =>
      :office(:remove_fit(Kind(name(kind)), Model(name(donor)), Model(name(model))))
    ["order", order, kind, model] =>
      :office(:place_order(OrderId(name(order)), Kind(name(kind)), Model(name(model))))
    ["job", job, model, ..] =>
      :office(:add_job(OrderId(name(job)), Model(name(model)), kind_list(words[3..])))
    ["cancel", order] => :office(:cancel_order(OrderId(name(order))))
    ["recall", puller] => :office(:recall(Puller(name(puller))))
    ["reject", car, kind] => :office(:reject((CarId(name(car)), Kind(name(kind)))))
    ["schedule", car, date] => :office(:schedule(CarId(name(car)), crush_date(date)))
    ["clear", car] => :office(:clear(CarId(name(car))))
    ["fetch"] => :puller(:fetch)
    ["return"] => :puller(:hand_back)
    [word, car, kind] if Outcome.from_name(word) is some(outcome) =>
      :puller(:report((CarId(name(car)), Kind(name(kind))), outcome))
    ["status", order] => :query(:status(OrderId(name(order))))
    ["unfilled"] => :query(:unfilled)
    ["due"] => :query(:due)
    ["show", car] => :query(:show(CarId(name(car))))
    else => fail Refusal.unknown_command
  }
}

fn name(word: Str) -> Name { Name.of(word) else fail Refusal.bad_name }

fn kind_list(words: [Str]) -> List<Kind> { words.map(kind => Kind(name(kind))) }

fn crush_date(word: Str) -> time.Date? {
  if word == "none" { return none }
  time.Date.parse(word) else fail Refusal.bad_date
}
