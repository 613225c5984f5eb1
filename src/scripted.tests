// Plays the gun's controller on simulated sockets, from a script.
import tasks
import test_peers { with_peers }
import ./abort { Abort }

pub data NoAbort {}

pub NoAbort is Abort {
  fn wait(self, time: Duration) -> Abort.wait {
    if tasks.sleep(time) is :woke { :quiet } else { :canceled }
  }
}

// A request that should come next, such as "POST /arm", and its answer. With a status of 0, the
// connection is reset instead.
pub data Exchange { request: Text, status: Int = 200, body: Text = "\{\}", delay_ms: Int = 5 }

pub data Heard { at_ms: Int, message: Text }

// Runs the program, which has to make exactly the script's requests, and returns what arrived.
pub fn against(script: [Exchange], program: concurrent fn()) -> List<Heard> {
  var heard = List<Heard>()
  outcome = with_peers(
    1h,
    [test_peers.Server { port: 80 }],
    [],
    (event, received) => {
      message = test_peers.read_http_message(edit received) else return []
      expect heard.size < script.size
      exchange = script[heard.size]
      expect message.cut_text(" HTTP/1.1").0 == exchange.request
      heard.push(Heard { at_ms: event.at_ms, message })
      if exchange.status == 0 { return [test_peers.Step { action: :reset }] }
      test_peers.response_steps(exchange.delay_ms, exchange.status, exchange.body)
    },
    () => {
      program()
      true
    },
  )
  expect outcome.result == true and heard.size == script.size
  heard
}
