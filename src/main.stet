// shelf-labels --radio HOST:PORT --staff HOST:PORT --data FOLDER [--quiet-from H] [--quiet-until H]
//
// Keeps a store's electronic shelf labels showing the right pictures. README.md has the staff's
// commands, and PROTOCOL.md has the labels' packets.
import cli
import net
import system
import tasks
import zone
import server/config
import server/saved_state
import ./calendar
import ./commands
import ./ghosting { Hour, QuietHours }
import ./memory
import ./radio
import ./staff
import ./state { database }
import ./tokens { read_tokens }

data Options is cli.Cli {
  radio: net.Address,     // where labels send their datagrams, over UDP
  staff: net.Address,     // where staff connect, over TCP
  data: cli.File,         // the folder that holds the labels and their pictures
  quiet_from: Hour = 2,   // the local hour from which labels may flash to clear ghosting
  quiet_until: Hour = 5,  // the local hour at which that stops
}

// Commands and reports each have one way in, which checks who sent them.
claim never uses commands.run except [staff.handle_connection]
claim never uses state.State.answer except [radio.replies_to]

// README.md has the exit codes.
fn main() {
  system.private_file_modes()  // The data holds the labels' keys.
  options = cli.read<Options>("shelf-labels")
  tokens = read_tokens()
  memory.check_limit()
  quiet_hours = QuietHours {
    from: options.quiet_from,
    until: options.quiet_until,
    zone: read_zone(),
  }

  with saved_state.Store = database.open_in(options.data.path()) {
    database.upkeep().run(() => serve(options, tokens, quiet_hours))
  }
}

fn read_zone() -> zone.Zone {
  zone.local(system.time_zone()) catch e { fail config.exit_error(2, "{e}") }
}

// The staff's listener handles a shutdown, and the radio and the calendar stop with it.
fn serve(options: Options, tokens: config.Tokens, quiet_hours: QuietHours) {
  socket = net.listen_udp(options.radio.host, options.radio.port)
  has_listened = staff.serve(options.staff, tokens, background: () => {
    tasks.cancel_when(() => radio.serve(socket, quiet_hours), calendar.keep_up)
    if not tasks.is_canceled() {
      Log.line("the radio's socket failed")
      tasks.quit(1)
    }
  })

  if not has_listened { tasks.quit(1) }
}
