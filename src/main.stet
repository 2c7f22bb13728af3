// spoken --port PORT --grammar FILE
//
// Turns uncertain speech transcripts into editing actions. README.md describes the protocol.
import cli
import net
import settings
import tasks
import server/listener
import ./grammar
import ./talk

data Options is cli.Cli {
  port: net.Port,     // the port on this machine where editors connect
  grammar: cli.File,  // the JSON file of commands
}

// The exit code is 2 for a bad option or grammar, and 1 for any other failure.
fn main() {
  options = cli.read<Options>("spoken")
  commands = grammar.compile(
    settings.json_file<grammar.Source>(options.grammar.path())
  ) catch grammar.Invalid(problem) {
    fail cli.invalid("spoken", "{problem}")
  }

  // There's no sign-in and no encryption, so only this machine may connect.
  has_listened = listener.serve(
    "127.0.0.1",
    options.port,
    talk.options,
    port => Console.line("listening on 127.0.0.1:{port}"),
    connection => talk.handle_connection(edit connection, commands),
    talk.send_goodbye,
  )
  if not has_listened { tasks.quit(1) }
}
