// Handles one connection. A write gets its reply only once it's safely on disk, and a read sees
// only what's on disk.
import error
import net
import time
import zone { Zone }
import server/listener
import server/rules
import ./access { Caller, Staff }
import ./commands
import ./protocol { max_line_size }
import ./refusal { Refusal }
import ./replies
import ./state { database }

pub const options: listener.Options = listener.Options {
  idle_timeout: 30s,  // This is raised once the client has signed in.
  request_read_timeout: 30s,
  shutdown_timeout: 4s,
  files_per_connection: 0,
}

pub fn handle_connection(edit connection: listener.Connection, staff: Staff, time_zone: Zone) {
  greeting = connection.read_line(max_line_size)
  caller = staff.sign_in(connection.socket, protocol.parse_sign_in(greeting)) catch reason {
    return send_reply(edit connection, "ERR {reason.name}")
  }

  connection.idle_timeout = 1h  // A handheld is silent while its puller works.
  send_reply(edit connection, "OK")
  serve_requests(edit connection, caller, time_zone)
}

fn serve_requests(edit connection: listener.Connection, caller: Caller, time_zone: Zone) {
  loop {
    connection.mark_idle()  // A shutdown doesn't wait for a connection that is between requests.
    line = connection.read_line(max_line_size) catch :closed {
      // A last line with no newline may have been cut off, so it isn't run.
      if protocol.has_word(connection.buffered()) {
        send_reply(edit connection, "ERR unfinished_line")
      }

      return
    }

    if not protocol.has_word(line) { continue }
    reply = respond(caller, line, today: time_zone.to_local(Clock.now()).date) catch e {
      match e {
        // The client may be speaking another protocol, so its later lines mustn't run as commands.
        Refusal(:unknown_command) => return send_reply(edit connection, "ERR unknown_command")
        Refusal(reason) => "ERR {reason.name}"
        error.Error(failure) => {
          Log.line("can't save a change: {failure}")
          if failure.had_no_effect() { "ERR not_saved" } else { "ERR unconfirmed" }
        }
      }
    }

    send_reply(edit connection, reply)
  }
}

fn send_reply(edit connection: listener.Connection, reply: Str) {
  connection.send("{reply}\n")
  connection.flush()  // Otherwise it would wait for all the requests that have arrived since.
}

fn respond(caller: Caller, line: [u8], today: time.Date) -> Text {
  match protocol.parse(line) {
    :query(query) => replies.answer(database.state(), query, today)
    :office(command) => {
      if caller is not :office { fail Refusal.forbidden }
      database.change(
        rules.no_caller(),
        (state, _) => commands.run_for_office(edit state, command, today),
      )
      "OK"
    }
    :puller(command) => {
      :puller(puller) = caller else fail Refusal.forbidden
      database.change(
        rules.no_caller(),
        (state, _) => commands.run_for_puller(edit state, puller, command),
      )
    }
  }
}

pub fn send_goodbye(socket: net.Conn, reason: listener.EndReason) {
  match reason {
    :full => _ = Net.write(socket, "ERR busy\n")
    :too_long => _ = Net.write(socket, "ERR too_long\n")
    :draining | :idle | :stopped(_) | :closed | :aborted => {}
  }
}
