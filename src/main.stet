// shelf-labels --staff HOST:PORT --data FOLDER
//
// Keeps a store's electronic shelf labels showing the right pictures. README.md has the commands.
import cli
import net
import system
import tasks
import server/config
import server/saved_state
import ./staff
import ./state { database }

data Options is cli.Cli {
  staff: net.Address,  // where staff connect, over TCP
  data: cli.File,      // the folder that holds the labels and their pictures
}

// The exit code is 2 for a bad setting, 3 if the data is in use, 4 if it's damaged, and 1 for any
// other failure.
fn main() {
  system.private_file_modes()  // The data holds the labels' keys.
  options = cli.read<Options>("shelf-labels")
  tokens = config.tokens_from_env("TOKENS")
  with saved_state.Store = database.open_in(options.data.path()) {
    database.upkeep().run(() => {
      if not staff.serve(options.staff, tokens) { tasks.quit(1) }
    })
  }
}
