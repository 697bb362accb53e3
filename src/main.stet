// clippings --listen HOST:PORT [--data DIR]
//
// A broker that sends newly published newspaper articles to the readers whose clippings they
// resemble. README.md describes its settings and its protocol.
import cli
import net
import system
import tasks
import server/config
import server/listener
import server/saved_state
import server/saved_state_disk
import ./commands
import ./following
import ./looking_back
import ./mailbox { Mailbox }
import ./publisher
import ./reader
import ./replies
import ./state { database, State }
import ./talk
import ./turns { Searchers, Turns }

// There's one way for a delivery to be counted as sent, and one way for it to be sent.
claim never uses Mailbox.take_unsent except [State.take_unsent]
claim never uses State.take_unsent except [following.save_as_sent]
claim never uses following.save_as_sent except [following.send_until_request]
claim never uses following.send_letters except [following.send_until_request]
claim never uses following.send_match except [following.send_letters]
claim never uses replies.match_line except [following.send_match]

// Each of these changes is made only by the command that asks for it.
claim never uses State.publish except [publisher.respond]
claim never uses State.correct except [publisher.respond]
claim never uses State.subscribe except [reader.Session.subscribe]
claim never uses State.unsubscribe except [commands.apply]
claim never uses State.set_wanted except [commands.apply]
claim never uses State.mark except [commands.apply]
claim never uses State.unmark except [commands.apply]
claim never uses State.add_finds except [looking_back.look_back]

data Options is cli.Cli {
  listen: net.Address,  // where clients connect
  data: cli.File?,      // the folder that holds everything saved (data by default)
}

// A correction rewrites every profile that has a mark on its article, in one change. With a limit
// on that, a few large profiles could keep an article from ever being corrected.
const store_options: saved_state.Options = saved_state.Options { max_change_bytes: system.no_limit }

fn run_listener(address: net.Address, tokens: talk.Tokens) {
  has_listened = listener.serve(
    address.host,
    address.port,
    talk.options,
    port => Console.line("listening on {address.line_with_port(port)}"),
    connection => talk.handle_connection(edit connection, tokens),
    talk.send_goodbye,
  )
  if not has_listened { tasks.quit(1) }
}

fn main() {
  system.private_file_modes()  // so that this machine's other users can't read what it saves
  options = cli.read<Options>("clippings")
  tokens = talk.Tokens {
    publishers: config.tokens_from_env("PUBLISHERS"),
    readers: config.tokens_from_env("READERS"),
  }

  data: Path = options.data?.path() else "data"
  with saved_state.Store = saved_state_disk.open_in(database, data, store_options),
      Turns = Searchers() {
    database.upkeep().run(() => run_listener(options.listen, tokens))
  }
}
