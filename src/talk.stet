// Answers each datagram with at most one. A change gets its reply only once it's on disk.
import net
import tasks
import server/rules
import ./access { Tokens }
import ./feed { Stretch }
import ./outlets { Order, Outlet }
import ./protocol { Request }
import ./queries
import ./state { database }

// More requests than this wait in the socket's buffer, and are lost once that's full.
const max_requests_at_once = 64

data Datagram { sender: net.Peer, bytes: List<u8> }

// Serves until it's canceled or the socket fails.
pub fn serve(socket: net.Socket, tokens: Tokens) {
  tasks.workers<Datagram>(
    max_tasks: max_requests_at_once,
    limits: tasks.request_limits,
    () => next_datagram(socket),
    datagram => {
      // If the reply is lost, the client asks again.
      if reply_to(datagram.bytes, tokens) is some(reply) {
        _ = Udp.reply(socket, datagram.sender, reply)
      }
    },
  )
}

fn next_datagram(socket: net.Socket) -> tasks.Next<Datagram> {
  var bytes = List<u8>()
  match Udp.receive(socket, edit bytes, protocol.max_datagram_size) {
    :ok(_, sender) => :ok(Datagram { sender, bytes })
    :refused | :timed_out => :not_yet
    :closed | :canceled | :malformed => :done
  }
}

fn reply_to(datagram: [u8], tokens: Tokens) -> Text? {
  envelope = try protocol.open_envelope(datagram)
  reply = answer(envelope, tokens) catch e {
    Log.line("can't carry out a request: {e}")
    "ERR down"
  }

  framed(envelope.tag, reply)
}

fn framed(tag: Str, reply: Str) -> Text { "{tag} {reply}\n" }

// Both refusals are shorter than a token, so a forged sender's address can't be used to flood
// anyone.
fn answer(envelope: protocol.Envelope, tokens: Tokens) -> Text {
  // A RUN is carried out only with the feed's token, and anything else only with the support
  // tools'.
  claim before carry_out(request, _) {
    if request is :run(_) {
      Tokens.admits(_, :feed, envelope.token) returned true
    } else {
      Tokens.admits(_, :support, envelope.token) returned true
    }
  }

  // Anyone else learns nothing, since what they're told depends only on what they sent.
  claim if succeeds and carry_out never called {
    result == if protocol.parse(envelope.words) is none { "ERR syntax" } else { "ERR denied" }
  }

  parsed = protocol.parse(envelope.words) else return "ERR syntax"
  if not tokens.admits(parsed.caller(), envelope.token) { return "ERR denied" }
  carry_out(parsed, room: protocol.max_datagram_size - framed(envelope.tag, "").size)
}

fn carry_out(request: Request, room: Int) -> Text {
  match request {
    :run(stretch) => run(stretch)
    :set_priority(outlet, order) => set_priority(outlet, order)
    :query(query) => queries.answer(database.state(), query, room)
  }
}

fn run(stretch: Stretch) -> Text {
  database.change(rules.no_caller(), (state, _) => {
    verdict = if state.run(stretch) { "OK" } else { "ERR turn" }
    "{verdict} {queries.clock_field(state)}"
  })
}

fn set_priority(outlet: Outlet, order: Order) -> Text {
  database.change(rules.no_caller(), (state, _) => {
    verdict = if state.give_order(outlet, order) { "OK" } else { "ERR stale" }
    "{verdict} {queries.setting_fields(state, outlet)}{queries.lapse_fields(state, outlet)}"
  })
}
