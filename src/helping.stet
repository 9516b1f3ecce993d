// Carries a helper's requests and replies over TCP. Go, which has the sockets, does the rest.
import net
import streams
import tasks
import ./prober { Helper }

// A request has three addresses and a time, and is written as soon as its connection is open.
const max_request_bytes = 1024
const max_request_wait = 10s

// Each check that's in flight holds a connection. Any more than this wait for their turn.
const max_connections = 1000

pub fn serve(helper: Helper, listener: net.Conn) {
  tasks.workers(
    max_tasks: max_connections,
    () => listener.next_client(),
    client => {
      answer(helper, client) catch e { Log.line("nominator: a request failed: {e}") }
    },
  )
}

fn answer(helper: Helper, client: net.Conn) {
  var lines = streams.LineReader.new(max_request_bytes)
  if not tasks.limit_waits(max_request_wait, () => client.next_line(edit lines)) { return }

  match helper.answer(lines.line(), reply => client.add(reply)) {
    :ok => {}
    :failed(e) => fail e
    :timed_out | :canceled | :malformed => fail NoAnswer {}
  }
}
