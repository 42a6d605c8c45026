// Handles one connection: it reads each line, and sends the reply.
import net
import server/listener
import ./protocol { Command }
import ./reply { Refusal }
import ./state { database }

const max_line_size = 64 << 10

pub const options: listener.Options = listener.Options { shutdown_timeout: 4s }

pub fn handle_connection(edit connection: listener.Connection) {
  loop {
    connection.mark_idle()  // A shutdown doesn't wait for a connection that is between requests.
    line = connection.read_line(max_line_size)

    // A bad line closes the connection, since the client may be speaking some other protocol.
    command = protocol.parse(line) catch refusal { return connection.send(refusal.reply()) }
    connection.send(run(command) catch refusal { refusal.reply() })
  }
}

fn run(command: Command) -> Text {
  match command {
    :characters => {
      names = database.state().character_names()
      reply.ok(names.size.with_noun("character", "characters"), names.map(name => "{name}"))
    }
    :create(name) => {
      state.change((draft, now) => draft.create(name, now))
      reply.ok("created {name}")
    }
  }
}

pub fn send_goodbye(socket: net.Conn, reason: listener.EndReason) {
  refusal = match reason {
    :full => Refusal(:full, "the server is busy")
    :too_long => Refusal(:usage, "the line is too long")
    :draining | :idle | :stopped(_) | :closed | :aborted => return
  }

  _ = Net.write(socket, refusal.reply())
}
