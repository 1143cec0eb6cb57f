// Tries the built relay, for what a simulation can't show: real sockets, speed and memory.
//
// It runs in an empty folder, with the program's path in PROGRAM and a free port in PORT.
import exec
import net
import settings

fn main() {
  program = Env.get("PROGRAM") else panic("PROGRAM isn't set")
  port = settings.port("PORT") else panic("PORT isn't set")
  command = exec.any_program("/usr/bin/env", [
    "TOKENS=ann:ann-0123456789abcdef",
    copy Str(program),
    "--listen",
    "127.0.0.1:{port}",
  ])
  :started(server) = exec.start(command, exec.Start { output: :pipe, error: :inherit })
    else panic("the relay didn't start")
  if Exec.stream(server, :output)?.next() is none { panic("the relay didn't start") }

  ann = net.connect("127.0.0.1", port)
  ann.add("HELLO ann-0123456789abcdef\n".bytes)
  if not (ann.next() else []).starts_with("WELCOME") { panic("ann wasn't let in") }

  if exec.stop(server, :term, 10s) is not :exited(0) { panic("the relay didn't stop cleanly") }
}
