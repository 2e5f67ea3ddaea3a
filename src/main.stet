// broker --listen HOST:PORT [--users FILE] [--wills-at-stop]
//
// An MQTT 3.1.1 broker with at-most-once delivery.
import cli
import net
import sockets { Signals }
import tasks
import server/listener
import ./access { Access }
import ./broker { Broker, Hub, Limits }
import ./departure
import ./memory
import ./requests
import ./stop
import ./talk
import ./users_file
import ./writer

// These are the only ways to each of these calls, so new code can't go around their claims.
claim never uses Hub.cancel_will except [requests.handle_packet, departure.leave]

claim never uses Hub.close except [
  memory.make_room,
  departure.finish_output,
  departure.leave,
  requests.publish,
  writer.send_output,
]

claim never uses Hub.cut_off except [departure.finish_output]
claim never uses Hub.leave except [departure.leave]
claim never uses Hub.publish except [requests.publish]
claim never uses Hub.publish_once except [requests.publish]
claim never uses Hub.publish_will except [stop.publish_due_wills]
claim never uses Hub.replace_users except [users_file.reload]
claim never uses Hub.report_slow_write except [writer.send_output]
claim never uses Hub.report_stuck except [writer.send_output]
claim never uses Hub.stop_stage except [stop.stage]
claim never uses Hub.subscribe except [requests.handle_packet]
claim never uses Hub.take_output except [writer.send_output]

data Options is cli.Cli {
  listen: net.Address,  // where clients connect, such as 127.0.0.1:1883
  users: cli.File?,  // who may sign in, and their rights. Without it, anyone may do anything
  wills_at_stop: Bool = false,  // publish the clients' wills at SIGTERM or Ctrl-C
}

// The exit code is 2 for a bad option, and 1 for any other failure.
fn main() { run_broker(Limits {}) }

pub fn run_broker(limits: Limits) {
  Options { listen: address, users, wills_at_stop } = cli.read<Options>("broker")
  access: Access = if users is some(file) {
    _ = Reload.wait(-1)  // From here on, no SIGHUP is missed, even under nohup.
    :only(users_file.load(file) else tasks.quit(1))
  } else {
    :open
  }

  ends_at_hangup = users is none and not is_under_nohup()
  var options = talk.options

  // The stop's deadline has to come first, or the listener would end connections whose goodbyes are
  // still unread, and their wills would be published.
  if wills_at_stop { options.shutdown_timeout = 2 * stop.timeout }
  with Hub = Broker.new(limits, access, wills_at_stop) {
    has_listened = listener.serve(
      address.host,
      address.port,
      options,
      port => Console.line("listening on {address.line_with_port(port)}"),
      connection => talk.handle_connection(edit connection),
      (_, _) => {},  // MQTT 3.1.1 has no packet for a server's goodbye.
      background: () => {
        _ = tasks.all(
          () => {
            if users is some(file) { users_file.reload_at_each_hangup(file) }
            if ends_at_hangup { end_at_hangup() }
          },
          () => {
            if wills_at_stop { stop.run_at_signal() }
          },
        )
      },
    )
    if not has_listened { tasks.quit(1) }
  }
}

// The runtime catches SIGHUP in any program that can reload. With nothing to reload, this has it
// end the broker as usual.
fn end_at_hangup() {
  if Reload.wait(0) is :again(_) {
    Signals.exit_with_signal(:hup)
    tasks.quit(1)
  }
}

// `catch` leaves out a signal that was ignored when the program started.
fn is_under_nohup() -> Bool {
  :held(level, caught) = Signals.catch([:hup], false, 0) else return false
  _ = Signals.release(level, false)
  caught.is_empty()
}
