import client
import fake_net
import ./abort { Abort }
import ./scripted { Exchange, NoAbort, against }

fn controller(rate: Rate) -> Controller {
  controller_at("http://gun:80", rate) catch e { panic("{e}") }
}

with fake_net, web.Http = client.new_pool(quiet: true)
with Abort = NoAbort {}, Gun = controller(2)

const vbus = Setting { pin: "VBUS", volts: 4000, polarity: :negative }
const vbus_json = `{"pin":"VBUS","volts":4000,"polarity":"negative"}`

test address_in {
  "http://gun:80"             => "http://gun:80"
  "HTTP://Gun/Left/"          => "HTTP://Gun/Left"
  "http://gun//"              => "http://gun/"
  "http://gun?key=a/"         => "http://gun"
  "http://gun/left/?key=a?b/" => "http://gun/left"
}

test "a level is sent again until the controller answers" {
  script = [
    Exchange { request: "PUT /level", status: 503 },
    Exchange { request: "PUT /level", status: 0 },
    Exchange { request: "PUT /level", body: vbus_json },
  ]
  heard = against(script, () => { expect Gun.set_level(vbus) == :now_at(vbus) })
  expect heard.all(request => request.message.ends_with(vbus_json))
}

test "a request is tried four times, and no more" {
  script = List.filled(4, Exchange { request: "GET /shots/s1", status: each(0, 429, 500, 503) })
  _ = against(script, () => { expect Gun.read_back("s1") is :failed(_) })
}

test "a request has ten seconds to be answered" {
  slow = Exchange { request: "PUT /level", body: vbus_json, delay_ms: 9900 }
  script: List<Exchange> = each([slow], [Exchange { ..slow, delay_ms: 10_100 }, slow])
  _ = against(script, () => { expect Gun.set_level(vbus) == :now_at(vbus) })
}

test "a 429 holds back the next request, even after a fire command, but not a disarm" {
  script = [
    Exchange { request: "POST /shots/s1/fire", status: 429 },
    Exchange { request: "POST /disarm" },
    Exchange { request: "GET /shots/s1", status: 404 },
  ]
  heard = against(script, () => with Gun = controller(10) {
    expect Gun.fire("s1") is :busy(_)
    expect Gun.disarm() is :disarmed
    expect Gun.read_back("s1") is :unknown
  })

  expect heard[1].at_ms - heard[0].at_ms < 100
  expect heard[2].at_ms - heard[0].at_ms >= 1000
}

test "a refusal gives the controller's reason" {
  script = [Exchange { request: "POST /arm", status: 409, body: `{"error":"interlock open"}` }]
  _ = against(script, () => {
    expect Gun.arm(vbus) == :failed("interlock open (status 409)")
  })
}

test "the controller's reason is given even after a retry" {
  interlock = Exchange { request: "POST /arm", status: 409, body: `{"error":"interlock open"}` }
  _ = against([Exchange { request: "POST /arm", status: each(0, 503) }, interlock], () => {
    expect Gun.arm(vbus) == :failed("interlock open (status 409)")
  })
}

test "a controller that keeps failing gives its reason" {
  fault = Exchange { request: "PUT /level", status: 500, body: `{"error":"no supply"}` }
  _ = against(List.filled(4, fault), () => {
    expect Gun.set_level(vbus) == :failed("no supply (status 500)")
  })
}

test "the gun may arm late just if some try at arming it went unanswered" {
  (statuses, may_arm_late): (List<Int>, Bool) = each(
    ([200], false),
    ([409], false),
    ([429, 200], false),
    ([0, 200], true),
    ([500, 200], true),
    ([0, 409], true),
    ([202], true),
  )
  script = (statuses + [200]).map(status => {
    Exchange { request: "POST /arm", status, body: `{"shot":"s1"}` }
  })

  _ = against(script, () => {
    _ = Gun.arm(vbus)
    expect Gun.arm(vbus) == :armed("s1")  // A later answer says nothing of the earlier request.
    expect Gun.may_arm_late() == may_arm_late
  })
}

test "a shot's id can't name another path" {
  script = [Exchange { request: "POST /arm", body: each(`{"shot":"../a"}`, `{"shot":""}`, "<p>") }]
  _ = against(script, () => { expect Gun.arm(vbus) is :failed(_) })
}

test "a fire command is never sent again" {
  status = each(0, 202, 429, 500, 503)
  _ = against([Exchange { request: "POST /shots/s1/fire", status }], () => {
    answer = Gun.fire("s1")
    expect if status is 429 | 503 { answer is :busy(_) } else { answer is :unclear(_) }
  })
}

test "only a 404 means that a shot is unknown" {
  script = [
    Exchange { request: "GET /shots/s1", body: `{"state":"glitched"}` },
    Exchange { request: "GET /shots/s1", status: 404 },
    Exchange { request: "GET /shots/s1", status: 403 },
    Exchange { request: "GET /shots/s1", body: `{"state":"melted"}` },
  ]
  _ = against(script, () => {
    expect Gun.read_back("s1") is :state(:glitched)
    expect Gun.read_back("s1") is :unknown
    expect Gun.read_back("s1") == :failed("status 403")
    expect Gun.read_back("s1") is :failed(_)
  })
}

test "requests stay within the controller's limit" {
  heard = against(List.filled(7, Exchange { request: "POST /disarm" }), () => {
    for _ in 0..7 { expect Gun.disarm() is :disarmed }
  })

  for i in 2..7 { expect heard[i].at_ms - heard[i - 2].at_ms >= 1000 }
}
