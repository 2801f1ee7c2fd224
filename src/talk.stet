// Handles one connection: it signs the client in, and then replies to each line and sends notices.
import net
import settings { Given }
import tasks
import zone { Zone }
import server/listener
import ./calendar
import ./commands
import ./notices { Feed }
import ./presence { Presence }
import ./refusal { Refusal }
import ./requests
import ./sign_in { Accounts, Client }
import ./state { database }

const max_line_size = 1_024

pub const options: listener.Options = listener.Options {
  request_read_timeout: 60s,
  shutdown_timeout: 4s,
  files_per_connection: 0,
  limits: tasks.Limits { cpu: :per_slice(10s), memory: 32 << 20 },
}

pub fn handle_connection(edit connection: listener.Connection, accounts: Accounts) {
  connection.mark_idle()  // A shutdown doesn't wait for a connection that is between requests.
  line = connection.read_line(max_line_size)
  client = accounts.identify(connection.socket, requests.parse_login(line)) catch refusal {
    return connection.send(error_line(refusal))
  }

  connection.idle_timeout = forever  // A client may only listen. TCP keepalive drops a dead one.
  match client {
    :office => {
      connection.send("OK office\n")
      serve(edit connection, client)
    }
    :substitute(name) => {
      _visit = Presence.join(name) else return connection.send(error_line(:too_many))
      connection.send("OK substitute {name}\n")
      serve(edit connection, client)
    }
  }
}

fn serve(edit connection: listener.Connection, client: Client) {
  var feed = catch_up(edit connection, client)
  loop {
    connection.send(feed.take_news(database.state()))
    news = database.watch(state => feed.has_news(state)) catch e {
      Log.line("can't watch for notices: {e}")
      fail listener.EndReason.aborted
    }

    connection.mark_idle()
    line = connection.read_line_or(max_line_size, news.key, () => news.is_due()) else continue
    connection.flush()  // An offer mustn't be held back while this request waits for the disk.
    reply = commands.run(client, line) catch refusal {
      connection.send(error_line(refusal))

      // The client has to sign in again to learn what happened.
      if refusal is :unconfirmed { return }
      continue
    }

    connection.send("{reply}\n")
  }
}

// The feed starts from the same State that the client is shown, so no event is missed or repeated.
fn catch_up(edit connection: listener.Connection, client: Client) -> Feed {
  state = database.state()
  first_date = calendar.today(Clock.now(), Given<Zone>.get())
  notices.catch_up(state, client, first_date, line => connection.send(line))
  Feed(state, client)
}

fn error_line(refusal: Refusal) -> Text { "ERR {refusal.name} {refusal.explanation}\n" }

// The listener calls this when a connection ends, unless handle_connection returned normally.
pub fn send_goodbye(socket: net.Conn, reason: listener.EndReason) {
  match reason {
    :full => _ = Net.write(socket, "BYE full the server has no room for another connection\n")
    :draining => _ = Net.write(socket, "BYE stopping the server is shutting down\n")
    :too_long => _ = Net.write(socket, "BYE too_long a line is at most {max_line_size} bytes\n")
    :idle | :stopped(_) | :closed | :aborted => {}
  }
}
