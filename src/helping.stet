// Takes a helper's TCP connections, which Go may not do in its sandbox, and relays their bytes.
import net
import tasks
import ./prober { Channel, Helper }

// Each session keeps up to two calls waiting in Go, and only about 128 can wait there at once.
const max_sessions = 50

pub fn serve(helper: Helper, listener: net.Conn) {
  tasks.workers(
    max_tasks: max_sessions,
    () => listener.next_client(),
    client => {
      channel = helper.open_channel()

      // Whichever way the connection ends, it's the session that reports it, so it's just closed.
      tasks.cancel_when(() => relay_requests(client, channel), () => relay_replies(channel, client))
    },
  )
}

fn relay_requests(client: net.Conn, channel: Channel) {
  loop {
    bytes = (client.next() catch _ { return }) else return
    if channel.write(bytes) is not :ok { return }
  }
}

fn relay_replies(channel: Channel, client: net.Conn) {
  while channel.read() is :ok(bytes) {
    client.add(bytes) catch _ { return }
  }
}
