// Checks a server's side of a handshake against a model of it. The server has a bug that only shows
// after a connection has been reset, so it takes an allowance of one extra state to be sure of it.

import conformance { Model }

type Packet = syn | ack | payload | reset
type Reply = syn_ack | accepted | refused | silence
type Phase = listening | half_open | established

// The model. It says what should happen for every phase and every packet.
table handshake(phase: Phase, packet: Packet) -> (Phase, Reply) {
  _            | :reset   => (:listening, :silence)
  :listening   | :syn     => (:half_open, :syn_ack)
  :half_open   | :ack     => (:established, :silence)
  :established | :payload => (:established, :accepted)
  _            | _        => (phase, :refused)
}

// The implementation. It could as well be another program, or a device on a bench.
type Server { saw_syn: Bool = false, saw_ack: Bool = false }

fn Server.receive(edit self, packet: Packet) -> Reply {
  match packet {
    :reset => {
      @saw_syn = false  // The bug: saw_ack should be cleared too.
      :silence
    }
    :syn if not @saw_syn => {
      @saw_syn = true
      :syn_ack
    }
    :ack if @saw_syn and not @saw_ack => {
      @saw_ack = true
      :silence
    }
    :payload if @saw_syn and @saw_ack => :accepted
    else => :refused
  }
}

// Each test starts with a new server.
fn run_test(packets: [Packet]) -> List<Reply> {
  var server = Server {}
  packets.map(packet => server.receive(packet))
}

fn check_server(model: Model<Packet, Reply>, extra_states: Size) -> Text {
  suite = model.suite(extra_states, max_steps: 100_000) catch refusal { return "{refusal}" }
  results = suite.tests.map(case => run_test(case.inputs))
  mismatch = suite.first_mismatch(results) else return "all {suite.tests.size} tests pass"
  "of {suite.tests.size} tests, the first to fail is {mismatch}"
}

fn main() {
  model = conformance.explore(Phase.listening, Packet.all, handshake, max_states: 1000)
  Console.print("The model has {model.state_count()} states.")
  for extra_states in [0, 1, 10] {
    Console.print("Allowing {extra_states} extra: {check_server(model, extra_states)}")
  }
}
