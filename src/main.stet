// cascade --listen HOST:PORT [--data DIR] [--offer-time DURATION] [--zone NAME]
//
// Offers each teacher's absence to one substitute at a time. README.md describes the protocol.
import cli
import net
import settings
import system
import tasks
import tzdata
import server/listener
import server/saved_state
import ./dispatcher
import ./presence { Presence }
import ./privacy
import ./sign_in { Accounts }
import ./state { database }
import ./talk

// This is 12 hours behind UTC, in spite of its sign. What's over there is over everywhere.
const last_zone = "Etc/GMT+12"

data Options is cli.Cli {
  listen: net.Address,        // where clients connect
  data: cli.File?,            // the folder for the saved data (data by default)
  offer_time: Duration = 2m,  // how long each substitute has to answer
  zone: Text = last_zone,     // the school's time zone, such as America/Chicago
}

fn serve(options: Options, accounts: Accounts) {
  address = options.listen
  has_listened = listener.serve(
    address.host,
    address.port,
    talk.options,
    port => Console.line("listening on {address.line_with_port(port)}"),
    connection => talk.handle_connection(edit connection, accounts),
    talk.send_goodbye,
    background: () => dispatcher.run(options.offer_time),
  )
  if not has_listened { tasks.quit(1) }
}

fn main() {
  system.private_file_modes()  // so that this machine's other users can't read what it saves
  options = cli.read<Options>("cascade")
  if not (1s <= options.offer_time <= 24h) {
    fail cli.invalid("cascade", "--offer-time has to be from 1s to 24h")
  }

  zone = tzdata.load(options.zone)
    else fail cli.invalid("cascade", "--zone has to be an IANA name, such as America/Chicago")

  accounts = sign_in.read_accounts()
  data: Path = options.data?.path() else "data"
  with saved_state.Store = database.open_in(data),
      Presence = presence.new(),
      settings.Given = settings.give(zone) {
    database.upkeep().run(() => serve(options, accounts))
  }
}
