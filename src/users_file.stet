// Reads the file that `--users` names, at the start and at each SIGHUP.
import cli
import io
import tasks
import ./broker { Hub }
import ./users { Users }

// If the file is bad or can't be read, this logs why and returns none. The work is isolated, so
// that a file which doesn't fit in memory is only one that can't be read.
pub fn load(file: cli.File) -> Users? {
  tasks.isolated(() => users.parse(io.read(file.path()))) catch e {
    Log.line("can't use the users file: {e}")
    return none
  }
}

// Runs until it's canceled. `settings.on_reload` won't do, since it refuses a file that's empty.
pub fn reload_at_each_hangup(file: cli.File) {
  var handled = 0
  while Reload.wait(handled) is :again(total) {
    handled = total
    reload(file)
  }
}

fn reload(file: cli.File) {
  claim before Hub.replace_users(given) {
    last load returned some(loaded) and identical(given, loaded)
  }

  claim after load(_) returned some(_) { Hub.replace_users called }

  // A second read of one, as from `--users <(…)`, would find it empty and remove every user.
  if is_pipe(file) {
    return Log.line("can't use the users file: a pipe can be read only once")
  }

  Hub.replace_users(load(file) else return)
  Log.line("users reloaded")
}

fn is_pipe(file: cli.File) -> Bool {
  found = io.stat(file.path()) catch _ { return false }  // Reading it will say what's wrong.
  found?.kind == :pipe
}
