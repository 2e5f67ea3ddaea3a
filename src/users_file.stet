// Reads the file that `--users` names.
import cli
import io
import ./users { Users }

// If the file is bad or can't be read, this logs why and returns none.
pub fn load(file: cli.File) -> Users? {
  users.parse(io.read(file.path())) catch e {
    Log.line("can't use the users file: {e}")
    return none
  }
}
