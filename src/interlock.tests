import client
import fake_net
import web
import ./abort { Abort }
import ./gun { Gun }
import ./progress { Setting }
import ./scripted { Exchange, against }

data Aborted {}

Aborted is Abort {
  fn wait(self, _time: Duration) -> Abort.wait { :came }
}

fn controller() -> gun.Controller {
  gun.controller_at("http://gun:80", 10) catch e { panic("{e}") }
}

with fake_net, Abort = Aborted {}

test is_dangerous {
  "POST /arm HTTP/1.1\r\n"                      => true
  "POST /shots/s1/fire HTTP/1.1\r\n"            => true
  "POST /left/shots/s1/fire?key=a HTTP/1.1\r\n" => true
  "POST /disarm HTTP/1.1\r\n"                   => false
  "POST /fire/disarm?next=/arm HTTP/1.1\r\n"    => false
  "GET /shots/fire HTTP/1.1\r\n"                => false
}

// This fails if gun.stet spells a path another way, or the client takes to writing in another way.
test "after an abort, the real requests to arm and fire are stopped, and a disarm gets through" {
  // A client might write a large request differently.
  setting = Setting { pin: "A".repeat(each(1, 100_000)), volts: 4000, polarity: :positive }
  _ = against([Exchange { request: "POST /disarm" }], () => {
    with Net = Interlock {} {
      with web.Http = client.new_pool(quiet: true) {
        with Gun = controller() {
          expect Gun.arm(setting) is :failed(_)
          expect Gun.fire("s1") is :unclear(_)
          expect Gun.disarm() is :disarmed
        }
      }
    }
  })
}
