// These tests run the real main on a simulated network, disk and clock.
import json
import tasks
import server/scenarios {
  checkpoint, close, move_clock, power_loss, send_sigterm, set_disk_fault, start, wait, write_bytes,
}
import ./script {
  first_ticket, job_tickets, one_order_lines, second_ticket, the_job, three_civics_lines,
}

with scenarios

const staff_names: List<Text> = ["office", "ann", "bo", "cy"]

const test_settings: List<Text> = [
  "--listen",
  "127.0.0.1:8090",
  "OFFICE_TOKENS=office:Token-for-tests-office",
  "PULLER_TOKENS=ann:Token-for-tests-ann,bo:Token-for-tests-bo,cy:Token-for-tests-cy",
]

// Starts the server, with a connection that's signed in for each of the staff.
fn with_server(scenario: fn()) {
  scenarios.run(main, settings: test_settings, () => {
    for name in staff_names { sign_in(name) }
    scenario()
  })
}

fn sign_in(name: Str) { expect send(name, "AUTH Token-for-tests-{name}") == "OK" }

fn reconnect() {
  for name in staff_names {
    close(name)
    sign_in(name)
  }
}

// The power fails, and the server comes back.
fn restart() {
  power_loss()
  start([])
  reconnect()
}

// Sends a request on the named connection, which stays open. Returns the reply, which is empty if
// there wasn't one.
fn send(connection: Str, request: Str) -> Text {
  write_bytes(connection, "{request}\n", 10s).bytes().utf8_lossy().trim_end()
}

fn load(requests: [Str]) {
  for request in requests { expect send("office", request) == "OK" }
}

fn with_one_order(scenario: fn()) {
  with_server(() => {
    load(one_order_lines)
    scenario()
  })
}

fn with_three_civics(lines: [Str], scenario: fn()) {
  with_server(() => {
    load(three_civics_lines)
    load(lines)
    scenario()
  })
}

test "a car is loaded and corrected, whatever its case, and survives a power failure" {
  with_server(() => {
    expect send("office", "SHOW c1") == "ERR no_such_car"
    load(["CAR c1 civic row-1", "car C1 Accord row-2\r"])
    restart()
    expect send("office", "SHOW c1") == "OK 1\nc1 accord row-2 none"
  })
}

test "a name has at most 40 plain characters" {
  with_server(() => {
    load(["CAR {"c".repeat(40)} civic row-1"])
    expect send("office", "CAR {"c".repeat(41)} civic row-1") == "ERR bad_name"
    expect send("office", "CAR c1 citroën row-1") == "ERR bad_name"
  })
}

test "a line that isn't a command closes the connection, and the lines after it aren't run" {
  with_server(() => {
    reply = write_bytes("office", "HELLO\nCAR c1 civic row-1\n", 1s)
    expect reply.bytes() == "ERR unknown_command\n" and reply.is_closed()
    reconnect()
    expect send("office", "SHOW c1") == "ERR no_such_car"
  })
}

test "a line that's cut off by a dropped connection isn't run" {
  with_server(() => {
    _ = write_bytes("office", "ORDER o1 hood civic-20", 1s)
    reconnect()
    expect send("office", "STATUS o1") == "ERR no_such_order"
  })
}

test "a byte-order mark or a blank line doesn't end a list, but a misspelled command does" {
  with_server(() => {
    load(["CAR c2 civic row-2", "PARTS c2 ecu engine"])
    expect send("office", "\u{feff}ORDER o1 ecu civic\n\n  \r\nSTATUS o1") == "OK\nOK queued c2"
    reply = write_bytes("office", "ORDRE o2 ecu civic\n", 1s)
    expect reply.bytes() == "ERR unknown_command\n" and reply.is_closed()
  })
}

test "bytes that aren't text are refused" {
  with_server(() => {
    expect write_bytes("stranger", [0xff, '\n'], 1s).bytes() == "ERR not_signed_in\n"
    expect write_bytes("office", [0xff, '\n'], 1s).bytes() == "ERR unknown_command\n"
  })
}

test "a line that's too long is refused" {
  with_server(() => {
    expect send("office", "SHOW {"c".repeat(20_000)}") == "ERR too_long"
  })
}

test "a write that can't be saved is refused, and works once there's room" {
  with_server(() => {
    set_disk_fault(:full)
    expect send("office", "CAR c1 civic row-1") == "ERR not_saved"
    expect send("office", "SHOW c1") == "ERR no_such_car"
    set_disk_fault(:ok)
    load(["CAR c1 civic row-1"])
  })
}

test "a write is confirmed once it's saved, without waiting for the lines after it" {
  with_server(() => {
    set_disk_fault(:slow(500ms))
    batch = List.filled_by(20, car => "CAR c{car} civic row-1\n").join("")
    expect write_bytes("office", batch, 3s).bytes() == "OK\n"
    set_disk_fault(:ok)
  })
}

test "a shutdown doesn't wait for an idle client" {
  with_server(() => {
    load(["CAR c1 civic row-1"])
    since = checkpoint()
    send_sigterm()
    expect since.exit_codes() == [0]
    expect checkpoint().at - since.at < 1000
  })
}

test "a stranger is disconnected before any command runs" {
  with_server(() => {
    greeting = each("AUTH token-for-tests-office", "AUTH", "SHOW c1", "")
    reply = write_bytes("stranger", "{greeting}\nCAR c1 civic row-1\n", 1s)
    expect reply.bytes() == "ERR not_signed_in\n" and reply.is_closed()
    expect send("office", "SHOW c1") == "ERR no_such_car"
  })
}

test "a byte-order mark before AUTH is refused, and the list after it isn't run" {
  with_three_civics([], () => {
    reply = write_bytes("desk", "\u{feff}AUTH Token-for-tests-office\nORDER o1 ecu civic\n", 1s)
    expect reply.bytes() == "ERR not_signed_in\n" and reply.is_closed()
    expect send("office", "STATUS o1") == "ERR no_such_order"
  })
}

test "two handhelds that sign in under one name are one puller" {
  with_three_civics(["ORDER o1 engine civic", "ORDER o2 ecu civic"], () => {
    expect send("spare", "AUTH Token-for-tests-ann") == "OK"
    for handheld in ["ann", "spare"] {
      expect send(handheld, "FETCH") == "OK 1\nc1 civic row-1 engine o1"
    }

    expect send("spare", "PULLED c1 engine") == "OK"
    expect send("ann", "FETCH") == "OK 1\nc2 civic row-2 ecu o2"
  })
}

test "the office and the pullers can both look, but can't do each other's work" {
  with_server(() => {
    expect send("office", "FETCH") == "ERR forbidden"
    expect send("ann", "CAR c1 civic row-1") == "ERR forbidden"
    expect send("ann", "JOB j1 civic engine ecu") == "ERR forbidden"
    expect send("ann", "REJECT c1 engine") == "ERR forbidden"
    expect send("ann", "SHOW c1") == "ERR no_such_car"
  })
}

test "the server doesn't start with a shared token, or a puller's name that isn't plain" {
  with_server(() => {
    send_sigterm()
    since = checkpoint()
    start(["PULLER_TOKENS={each("ann:Token-for-tests-office", "Ann Lee:Token-for-tests-ann")}"])
    expect since.exit_codes() == [2]
  })
}

test "the server doesn't start with a space in a token, and names the setting but not the token" {
  with_server(() => {
    send_sigterm()
    since = checkpoint()
    setting = each("OFFICE_TOKENS", "PULLER_TOKENS")
    start(["{setting}=desk:aaaaaaaaaaaa bbbbbbbbbbbbbb"])
    expect since.exit_codes() == [2]
    expect since.was_logged(setting)
    expect not since.was_logged("aaaa") and not since.was_logged("bbbb")
  })
}

// Gives the token in each setting, and in each form. A name or the JSON may have spaces of its own.
fn expect_usable_or_refused(token: Str, is_usable: Bool) {
  in_json = json.encode(token)
  setting = each(
    "OFFICE_TOKENS=front desk:Token-for-tests-office,counter:{token}",
    "PULLER_TOKENS=cy:{token},ann:Token-for-tests-ann",
    "OFFICE_TOKENS= \{ {in_json}: \"front desk\" }",
    "PULLER_TOKENS=\{{in_json.replace(" ", `\u0020`)}:\"cy\"}",
  )

  with_server(() => {
    send_sigterm()
    since = checkpoint()
    start([setting])
    expect since.exit_codes() == if is_usable { [] } else { [2] }
    if is_usable { expect send("newcomer", "AUTH {token}") == "OK" }
  })
}

test "the server starts with just the tokens that can sign in, however they're written" {
  inside = each(" ", "  ", ": ", " :", "\t", "\n", "\r", "\u{c}", "", ":", "=", "é", "\u{a0}")
  token = "Token-for{inside}a-newcomer"
  expect_usable_or_refused(token, is_usable: token.words().count() == 1)
}

test "the server starts with just the tokens that fit on a line" {
  size = each(16_379, 16_380, 16_385)
  expect_usable_or_refused("x".repeat(size), is_usable: "AUTH ".size + size <= 16_384)
}

test "a crush date comes at midnight in the yard's time zone" {
  with_server(() => {
    load(["CAR c1 civic row-1", "SCHEDULE c1 2027-03-01"])
    send_sigterm()
    start(["TZ=HST10"])  // There, it's 23:00 on the day before.
    reconnect()
    expect send("office", "CLEAR c1") == "ERR not_due"
    move_clock(1h)
    load(["CLEAR c1"])
  })
}

test "a CLEAR that's refused changes nothing, though one of its tickets could move" {
  with_one_order(() => {
    load(["PARTS c1 door", "PARTS c2 door", "ORDER o2 hood civic", "ORDER o3 door civic"])
    load(["SCHEDULE c1 2020-01-01"])
    before = snapshot()
    expect send("office", "CLEAR c1") == "ERR open_tickets"
    if each(false, true) { restart() }
    expect snapshot() == before
  })
}

test "a silent puller is disconnected after an hour, and keeps their tickets" {
  with_one_order(() => {
    expect send("ann", "FETCH") == first_ticket
    wait(59m, jumps: 10)
    expect not write_bytes("ann", "", 1s).is_closed()
    wait(2m, jumps: 10)
    expect write_bytes("ann", "", 1s).is_closed()
    reconnect()
    expect send("bo", "FETCH") == "OK 0"
    expect send("ann", "FETCH") == first_ticket
  })
}

test "a blank line gets no reply, and doesn't count as a request that's under way" {
  with_server(() => {
    expect send("office", each("", " \t\r", "\u{feff}")) == ""
    wait(59m, jumps: 10)
    expect send("office", "DUE") == "OK 0"
  })
}

test "a silent stranger is disconnected after 30 seconds" {
  with_server(() => {
    expect not write_bytes("stranger", "", 29s).is_closed()
    expect write_bytes("stranger", "", 2s).is_closed()
  })
}

// ## Passing over cars

test "a puller passes over each car that they've handed back, even after a restart" {
  with_one_order(() => {
    load(["CAR c3 civic row-3", "PARTS c3 hood", "ORDER o2 hood civic", "ORDER o3 hood civic"])
    restarts = each(false, true)
    for n in [1, 2, 3, 1] {
      expect send("ann", "FETCH") == "OK 1\nc{n} civic row-{n} hood o{n}"
      expect send("ann", "RETURN") == "OK"
      if restarts { restart() }
    }
  })
}

test "a puller who has handed back every car goes around them again, even after a restart" {
  with_three_civics(["ORDER o1 engine civic", "ORDER o2 ecu civic"], () => {
    restarts = each(false, true)
    for _ in 0..3 {
      for ticket in ["c1 civic row-1 engine o1", "c2 civic row-2 ecu o2"] {
        expect send("ann", "FETCH") == "OK 1\n{ticket}"
        expect send("ann", "RETURN") == "OK"
        if restarts { restart() }
      }
    }
  })
}

// ## Races

// Sends each request on its connection at the same time, and tries them in many orders.
fn at_once(requests: [(Str, Str)]) -> List<Text> {
  simulate(only: [], () => tasks.map(requests, ((name, request)) => send(name, request)))
}

test "when two pullers fetch at once, only one gets the ticket" {
  with_one_order(() => {
    expect at_once([("ann", "FETCH"), ("bo", "FETCH")]).sorted() == ["OK 0", first_ticket]
  })
}

test "an order is canceled or sent, but never both" {
  with_one_order(() => {
    replies = at_once([("ann", "FETCH"), ("office", "CANCEL o1")])
    expect replies == [first_ticket, "ERR in_hand"] or replies == ["OK 0", "OK"]
  })
}

test "a new order doesn't take the last part from an older one that's being rematched" {
  with_one_order(() => {
    expect send("ann", "FETCH") == first_ticket
    expect at_once([("ann", "MISSING c1 hood"), ("office", "ORDER o2 hood civic")]) == ["OK", "OK"]
    expect send("bo", "FETCH") == second_ticket
  })
}

test "a car is cleared or promised to a new order, but never both" {
  with_server(() => {
    load(["CAR c1 civic row-1", "PARTS c1 hood", "SCHEDULE c1 2027-02-01"])
    expect send("counter", "AUTH Token-for-tests-office") == "OK"
    replies = at_once([("office", "CLEAR c1"), ("counter", "ORDER o1 hood civic")])
    status = send("office", "STATUS o1")
    expect (replies == ["OK", "OK"] and status == "OK unfilled")
      or (replies == ["ERR open_tickets", "OK"] and status == "OK queued c1")
  })
}

test "a puller isn't sent to a car as it's cleared, or as it becomes another model" {
  with_one_order(() => {
    load(["SCHEDULE c1 2020-01-01"])
    (request, refusal) =
      each(("CLEAR c1", "ERR open_tickets"), ("CAR c1 accord row-1", "ERR in_hand"))
    replies = at_once([("ann", "FETCH"), ("office", request)])
    expect replies == [first_ticket, refusal] or replies == [second_ticket, "OK"]
  })
}

test "a report counts, whether it comes just before a recall or just after" {
  with_one_order(() => {
    expect send("ann", "FETCH") == first_ticket
    replies = at_once([("ann", "PULLED c1 hood"), ("office", "RECALL ann")])
    expect replies == ["OK", "ERR no_tickets"] or replies == ["OK late", "OK"]
    expect send("office", "STATUS o1") == "OK filled c1"
  })
}

test "a late pull and a report of missing fill the order in either order, and can be repeated" {
  with_one_order(() => {
    expect send("ann", "FETCH") == first_ticket
    load(["RECALL ann"])
    expect send("bo", "FETCH") == first_ticket
    expect at_once([("ann", "PULLED c1 hood"), ("bo", "MISSING c1 hood")]) == ["OK late", "OK"]
    expect send("office", "STATUS o1") == "OK filled c1"

    before = snapshot()
    restart()
    expect send("ann", "PULLED c1 hood") == "OK late"
    expect send("bo", "MISSING c1 hood") == "OK"
    expect snapshot() == before
  })
}

// ## Crashes and disk faults

// Every command that writes is here, and each changes what `snapshot` shows.
const busy_day: List<(Text, Text)> = [
  ("office", "CAR c1 accord row-1"),
  ("office", "PARTS c1 hood starter wheel"),
  ("office", "ORDER o1 hood civic"),
  ("office", "FITS hood accord civic"),
  ("ann", "FETCH"),
  ("ann", "RETURN"),
  ("bo", "FETCH"),
  ("office", "RECALL bo"),
  ("office", "UNFIT hood accord civic"),
  ("office", "CANCEL o1"),
  ("office", "JOB j1 accord wheel starter"),
  ("office", "DROP c1 wheel"),
  ("office", "CANCEL j1"),
  ("office", "ORDER o2 starter accord"),
  ("ann", "FETCH"),
  ("ann", "PULLED c1 starter"),
  ("bo", "MISSING c1 hood"),  // This is late.
  ("office", "SCHEDULE c1 2027-02-01"),
  ("office", "CLEAR c1"),
  ("office", "REJECT c1 starter"),
]

fn snapshot() -> List<Text> {
  ["SHOW c1", "STATUS o1", "STATUS o2", "UNFILLED", "DUE"].map(query => send("office", query))
}

test "every kind of write survives a power failure just after its OK" {
  with_server(() => {
    for (name, request) in busy_day {
      before = snapshot()
      expect send(name, request).starts_with("OK")
      after = snapshot()
      expect after != before
      restart()
      expect snapshot() == after
    }
  })
}

fn expect_whole_order(send_with_faults: fn(Str) -> Text) {
  with_server(() => {
    load(["CAR c1 accord row-1", "PARTS c1 hood", "CAR c2 civic row-2", "PARTS c2 hood"])
    load(["FITS hood accord civic", "ORDER o1 hood civic"])
    reply = send_with_faults("ORDER o2 hood accord")
    reconnect()

    // Writes are saved in order, so after this one, the order can't arrive between the two reads.
    load(["CAR c3 ranger row-3"])
    statuses = [send("office", "STATUS o1"), send("office", "STATUS o2")]
    expect (statuses == ["OK queued c2", "OK queued c1"] and reply != "ERR not_saved")
      or (statuses == ["OK queued c1", "ERR no_such_order"] and reply != "OK")
  })
}

test "whatever fails, a new order and the ticket that it moves are saved together" {
  expect_whole_order(line => simulate(() => send("office", line)))
}

test "an order is saved whole if its connection is reset during a slow save" {
  expect_whole_order(
    line => simulate(
      replay: "random_fault(step, 1), random_fault(step, 2), random_fault(step, 6), order(3871888000), dice(967972)",
      () => send("office", line),
    )
  )
}

test "whatever fails, a ticket that reached one puller doesn't go to another" {
  with_one_order(() => {
    reply = simulate(() => send("ann", "FETCH"))
    reconnect()
    retries = [send("bo", "FETCH"), send("ann", "FETCH")]
    expect retries == ["OK 0", first_ticket]
      or (retries == [first_ticket, "OK 0"] and reply != first_ticket)
  })
}

test "whatever fails, a report and its reshuffle are saved together, and can be repeated" {
  with_one_order(() => {
    expect send("ann", "FETCH") == first_ticket
    reply = simulate(() => send("ann", "MISSING c1 hood"))
    reconnect()
    status = send("office", "STATUS o1")
    expect status == "OK queued c2" or (status == "OK sent c1" and reply != "OK")
    if reply == "ERR not_saved" { expect status == "OK sent c1" }

    expect send("ann", "MISSING c1 hood") == "OK"
    expect send("ann", "FETCH") == second_ticket
  })
}

test "whatever fails, a car is cleared together with the move of its ticket" {
  with_one_order(() => {
    load(["SCHEDULE c1 2020-01-01"])
    reply = simulate(() => send("office", "CLEAR c1"))
    restart()
    seen = [send("office", "SHOW c1"), send("office", "STATUS o1")]
    expect (seen == ["OK 1\nc1 civic row-1 cleared", "OK queued c2"] and reply != "ERR not_saved")
      or (seen == ["OK 2\nc1 civic row-1 2020-01-01\nhood queued o1", "OK queued c1"]
        and reply != "OK")
  })
}

// ## Jobs

// The job is queued on c2, and could move to c3.
fn with_one_job(scenario: fn()) { with_three_civics([the_job], scenario) }

fn show_cars() -> List<Text> { ["c1", "c2", "c3"].map(car => send("office", "SHOW {car}")) }

test "a job is pulled part by part, through restarts" {
  with_one_job(() => {
    expect send("office", "JOB j2 civic {each("", "ecu")}") == "ERR bad_job"
    expect send("office", "STATUS j1") == "OK queued c2"  // The connection is still open.
    restart()
    expect send("ann", "FETCH") == job_tickets(2)
    for (kind, status) in [("ecu", "sent"), ("engine", "filled")] {
      expect send("ann", "PULLED c2 {kind}") == "OK"
      restart()
      expect send("office", "STATUS j1") == "OK {status} c2"
    }

    expect send("office", "CANCEL j1") == "ERR already_reported"
  })
}

test "a CLEAR that would split a job is refused, and changes nothing" {
  with_one_job(() => {
    load(["SCHEDULE c2 2020-01-01", "DROP c3 engine"])
    before = show_cars()
    expect send("office", "CLEAR c2") == "ERR open_tickets"
    load(["ORDER o1 hood civic"])  // Nor does the next write save what the CLEAR had tried.
    if each(false, true) { restart() }
    expect show_cars() == before
  })
}

test "when two pullers fetch as a job's car is cleared, one of them gets the whole job" {
  with_one_job(() => {
    load(["SCHEDULE c2 2020-01-01"])
    replies = at_once([("ann", "FETCH"), ("bo", "FETCH"), ("office", "CLEAR c2")]).sorted()
    expect replies == ["ERR open_tickets", "OK 0", job_tickets(2)]
      or replies == ["OK", "OK 0", job_tickets(3)]
  })
}

test "a late pull and a fetch never leave a job on two cars" {
  with_one_job(() => {
    expect send("ann", "FETCH") == job_tickets(2)
    load(["RECALL ann", "SCHEDULE c3 2020-01-01"])
    replies = at_once([("ann", "PULLED c2 engine"), ("bo", "FETCH")])
    shown = send("office", "SHOW c2")
    expect (replies == ["OK late", job_tickets(3)] and shown.ends_with("engine surplus j1 ann"))
      or (replies == ["OK late", "OK 1\nc2 civic row-2 ecu j1"]
        and shown.ends_with("engine pulled j1 ann"))
  })
}

test "whatever fails, a job moves whole" {
  with_one_job(() => {
    reply = simulate(() => send("office", "DROP c2 ecu"))
    restart()
    tickets = send("ann", "FETCH")
    expect (tickets == job_tickets(3) and reply != "ERR not_saved")
      or (tickets == job_tickets(2) and reply != "OK")
  })
}

// ## Rejected parts

// Ann has pulled c1's hood for the order.
fn with_pulled_hood(scenario: fn()) {
  with_one_order(() => {
    expect send("ann", "FETCH") == first_ticket
    expect send("ann", "PULLED c1 hood") == "OK"
    scenario()
  })
}

const rejected_hood = "OK 2\nc1 civic row-1 none\nhood rejected o1 ann"

test "a rejected part is replaced, through restarts" {
  with_pulled_hood(() => {
    expect send("ann", "REJECT c1 hood") == "ERR forbidden"
    load(["REJECT c1 hood"])
    restart()
    expect send("office", "STATUS o1") == "OK queued c2"
    expect send("office", "SHOW c1") == rejected_hood
    expect send("bo", "FETCH") == second_ticket
    expect send("bo", "PULLED c2 hood") == "OK"
    restart()
    load(["REJECT c1 hood"])
    expect send("ann", "PULLED c1 hood") == "OK"
    expect send("office", "SHOW c1") == rejected_hood
    expect send("office", "STATUS o1") == "OK filled c2"
  })
}

test "a late report of damage is shown while it waits, and after the holder pulls the part" {
  with_server(() => {
    load(["CAR c2 civic row-2", "PARTS c2 ecu engine", "ORDER o1 ecu civic"])
    expect send("ann", "FETCH") == "OK 1\nc2 civic row-2 ecu o1"
    load(["RECALL ann"])
    expect send("bo", "FETCH") == "OK 1\nc2 civic row-2 ecu o1"
    expect send("ann", "DAMAGED c2 ecu") == "OK late"
    expect send("office", "SHOW c2").lines()[2] == "ecu sent o1 bo late damaged ann"
    expect send("office", "REJECT c2 ecu") == "ERR not_pulled"

    expect send("bo", "PULLED c2 ecu") == "OK"
    restart()
    expect send("office", "STATUS o1") == "OK filled c2"
    expect send("office", "SHOW c2").lines()[2] == "ecu pulled o1 bo late damaged ann"
    load(["REJECT c2 ecu"])
    expect send("office", "SHOW c2").lines()[2] == "ecu rejected o1 bo late damaged ann"
  })
}

test "once a late pull counts, SHOW gives no other late report, though each can be repeated" {
  with_three_civics(["ORDER o1 ecu civic"], () => {
    for puller in ["ann", "bo", "cy"] {
      expect send(puller, "FETCH") == "OK 1\nc2 civic row-2 ecu o1"
      if puller != "cy" { load(["RECALL {puller}"]) }
    }

    expect send("ann", "DAMAGED c2 ecu") == "OK late"
    expect send("cy", "MISSING c2 ecu") == "OK"
    expect send("office", "SHOW c2").lines()[2] == "ecu missing o1 cy late damaged ann"
    expect send("bo", "PULLED c2 ecu") == "OK late"
    expect send("office", "SHOW c2").lines()[2] == "ecu pulled o1 bo"
    expect send("office", "STATUS o1") == "OK filled c2"

    before = show_cars()
    restart()
    expect send("ann", "DAMAGED c2 ecu") == "OK late"
    expect send("cy", "MISSING c2 ecu") == "OK"
    expect show_cars() == before
    expect send("office", "STATUS o1") == "OK filled c2"
  })
}

test "when two desks reject a part as a puller fetches, its order gets one replacement" {
  with_pulled_hood(() => {
    expect send("counter", "AUTH Token-for-tests-office") == "OK"
    replies =
      at_once([("office", "REJECT c1 hood"), ("counter", "REJECT c1 hood"), ("bo", "FETCH")])
    status = send("office", "STATUS o1")
    expect (replies == ["OK", "OK", second_ticket] and status == "OK sent c2")
      or (replies == ["OK", "OK", "OK 0"] and status == "OK queued c2")
  })
}

test "a reopened order doesn't take the ticket that a puller fetches for a newer one" {
  with_pulled_hood(() => {
    load(["ORDER o2 hood civic"])
    replies = at_once([("office", "REJECT c1 hood"), ("bo", "FETCH")])
    unfilled = send("office", "UNFILLED")
    expect (replies == ["OK", second_ticket] and unfilled == "OK 1\no2 hood civic")
      or (replies == ["OK", "OK 1\nc2 civic row-2 hood o2"] and unfilled == "OK 1\no1 hood civic")
  })
}

test "whatever fails, a part is rejected together with the reopening of its order" {
  with_pulled_hood(() => {
    reply = simulate(() => send("office", "REJECT c1 hood"))
    restart()
    seen = [send("office", "SHOW c1"), send("office", "STATUS o1")]
    expect (seen == [rejected_hood, "OK queued c2"] and reply != "ERR not_saved")
      or (seen == ["OK 2\nc1 civic row-1 none\nhood pulled o1 ann", "OK filled c1"]
        and reply != "OK")
  })
}
