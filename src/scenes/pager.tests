// The address that alerts go to, for the scenes that set ALERT_URL.
import json
import server/scenarios { FakeResponse, PeerRequest, Peers, becomes_true, peer_address, wait }
import ../main
import ./salon { Salon, technician_login }

// It refuses the alerts that mention `refuses`.
pub shared type Pager {
  pub tries: List<PeerRequest> = [],
  pub taken: List<PeerRequest> = [],
  pub refuses: Text? = none,
}

pub Pager is Peers {
  fn respond(edit self, request: PeerRequest) -> FakeResponse {
    expect request.peer == "pager" and request.route == ["POST", "hooks", "backups"]
    expect request.query.get("for") == "tess"
    expect request.header("content-type") == "application/json"

    // An id is one alert's alone.
    expect @tries.all(
      it => (it.text_at("id") == request.text_at("id")) == (it.body == request.body)
    )
    @tries.push(request)
    if @refuses is some(word) and request.body.contains(word) {
      return FakeResponse { status: 500 }
    }

    @taken.push(request)
    FakeResponse { status: 204 }
  }
}

with Peers = Pager {}

pub fn alert_url() -> Text { "ALERT_URL={peer_address("pager")}/hooks/backups?for=tess" }

pub fn with_alerts(scene: fn()) {
  scenarios.run(main.main, settings: technician_login + [alert_url()[..]], scene)
}

pub fn statuses_of(alerts: [PeerRequest]) -> List<Text> {
  alerts.map(it => it.text_at("sender.status"))
}

// The statuses that the address has been told of, once it has dropped repeats by their ids.
pub fn statuses_told(salon: Salon) -> List<Text> {
  var told = Peers.taken.filter(it => salon.path.ends_with(it.text_at("sender.id")))
  told.dedup_by(it => it.text_at("id"))
  statuses_of(told)
}

// The address gets one more alert within a minute, which shows the sender as it is now.
pub fn expect_alert(salon: Salon, status: Str, cause: fn()) -> PeerRequest {
  earlier = Peers.taken.size
  cause()
  expect becomes_true(1m, () => Peers.taken.size > earlier)
  wait(1s)
  expect statuses_of(Peers.taken[earlier..]) == [status]

  alert = Peers.taken[earlier]
  expect json.parse(alert.body).at("sender").json() == salon.shown().body
  alert
}
