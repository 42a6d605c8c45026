// Handles one connection: it signs the tester in, and then replies to each line.
import net
import tasks
import server/auth_throttle
import server/config
import server/listener
import server/saved_state
import ./planner { Planner }
import ./protocol
import ./reply { Refusal }
import ./session { Session, save_plan }
import ./state { State }
import ./views

const max_login_size = 1 << 10
const max_line_size = 64 << 10

// A tester leaves the console open while they play.
const signed_in_idle_timeout = 8h

pub const options: listener.Options = listener.Options {
  request_read_timeout: 5m,
  shutdown_timeout: 4s,
  limits: tasks.Limits { cpu: :per_slice(2m), memory: 256 << 20 },
}

pub fn handle_connection(
  edit connection: listener.Connection,
  tokens: config.Tokens,
  story: Planner,
) {
  claim before Session.run(_, _, _) { auth_throttle.verify_token_text returned :valid(_) }

  // Only a command writes to the store, so the claims on Session.run cover every change.
  claim never uses saved_state.Database.change except [Session.run]

  // **CONFIRM** applies the plan that this connection was last shown, to the character that it was
  // shown for. No question has been asked since.
  claim never uses State.confirm except [save_plan]
  claim before save_plan(name, plan, _) {
    last views.proposal(_, shown_for, shown) returned text
      and shown_for == name
      and shown is :ready(previewed)
      and identical(previewed, plan)
      and listener.Connection.send(bytes: text.bytes) returned _
  }

  // Whatever is saved is legal under this story, and reaches its goal.
  claim before save_plan(_, plan, _) { plan.is_sound(story.book) }

  // Anything but a good LOGIN closes the connection, since it may be some other protocol.
  connection.mark_idle()
  login = connection.read_line(max_login_size)
  tester = sign_in(connection.socket, login, tokens) catch refusal {
    return connection.send(refusal.reply())
  }

  connection.send(reply.ok("hello, {tester}"))
  connection.idle_timeout = signed_in_idle_timeout
  var session = Session(tester)
  loop {
    invariant session.is_sound(story.book)
    invariant if session.proposal is some(open) {
      last views.proposal(_, shown_for, shown) returned text
        and session.character == shown_for
        and identical(shown, open)
        and listener.Connection.send(bytes: text.bytes) returned _
    }

    connection.mark_idle()  // A shutdown doesn't wait for a connection that is between requests.
    line = connection.read_line(max_line_size)
    match session.respond(story, line) {
      :blank => {}
      :done(text) => connection.send(text)
      :refused(refusal) => connection.send(refusal.reply())
      :quit(text) => return connection.send(text)
    }
  }
}

// Returns the tester's name.
fn sign_in(socket: net.Conn, line: [u8], tokens: config.Tokens) -> Text {
  token = protocol.parse_login(line) else fail Refusal(:denied, "begin with LOGIN and your token")
  match auth_throttle.verify_token_text(socket, token, tokens) {
    :valid(tester) => tester
    :invalid => fail Refusal(:denied, "that token is wrong")
    :try_later => fail Refusal(:denied, "there have been too many tries, so wait a while")
  }
}

pub fn send_goodbye(socket: net.Conn, reason: listener.EndReason) {
  refusal = match reason {
    :full => Refusal(:full, "the server is busy")
    :too_long => Refusal(:usage, "the line is too long")
    :draining | :idle | :stopped(_) | :closed | :aborted => return
  }

  _ = Net.write(socket, refusal.reply())
}
