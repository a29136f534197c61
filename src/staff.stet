// The staff's connections. Each signs in with its first line, and then sends commands.
import error
import net
import server/auth_throttle
import server/config
import server/listener
import ./commands
import ./rejection { LabelAtFault, Rejection }

const max_sign_in_size = 512        // The longest token takes 500 bytes.
const max_command_size = 256 << 10  // The largest picture takes 171 KiB in base64.

const options: listener.Options = listener.Options {
  idle_timeout: 5m,
  request_read_timeout: 30s,
  shutdown_timeout: 4s,
}

// Runs until a shutdown. Returns false if it couldn't listen.
pub fn serve(address: net.Address, tokens: config.Tokens, background: concurrent fn()) -> Bool {
  listener.serve(
    address.host,
    address.port,
    options,
    port => Console.line("listening for staff on {address.line_with_port(port)}"),
    connection => handle_connection(edit connection, tokens),
    send_goodbye,
    background,
  )
}

fn handle_connection(edit connection: listener.Connection, tokens: config.Tokens) {
  claim before commands.run(_) {
    any auth_throttle.verify_token_text(_, _, accepted) returned :valid(_) {
      identical(accepted, tokens)
    }
  }

  connection.mark_idle()
  line = connection.read_line(max_sign_in_size).utf8_lossy()
  ["AUTH", token] = line.words().list() else return connection.send("ERR denied\n")
  match auth_throttle.verify_token_text(connection.socket, token, tokens) {
    :valid(_) => {
      connection.send("OK\n")
      run_commands(edit connection)
    }
    :invalid => connection.send("ERR denied\n")
    :try_later => connection.send("ERR busy\n")
  }
}

fn run_commands(edit connection: listener.Connection) {
  loop {
    connection.mark_idle()
    line = connection.read_line(max_command_size)
    reply = commands.run(line) catch e {
      match e {
        Rejection(reason) => "ERR {reason.name}"
        LabelAtFault(found) => "ERR {found.fault.name} {found.id}"
        error.Error(failure) => {
          Log.line("can't save a command: {failure}")
          "ERR down"
        }
      }
    }

    connection.send("{reply}\n")
  }
}

fn send_goodbye(socket: net.Conn, reason: listener.EndReason) {
  match reason {
    :full => _ = Net.write(socket, "ERR busy\n")
    :too_long => _ = Net.write(socket, "ERR too_long\n")
    :draining | :idle | :stopped(_) | :closed | :aborted => {}
  }
}
