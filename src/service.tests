// A fake lookup service, for the tests that run the whole command.
import json
import server/scenarios { FakeResponse, PeerRequest, Peers }
import ./findings { Registration }

pub table Trouble | status: Int | pause_seconds: Int? {
  short_pause     | 429         | 2
  long_pause      | 429         | 30
  maintenance     | 503         | 7
  broken          | 500         | none
  redirect        | 307         | none
  hang_up         | 0           | none
}

// Acme holds the .org names, and Mallory holds and uses the rest.
pub shared type Service {
  pub batches: List<List<Text>> = [],
  pub times: List<Moment> = [],
  pub delay_ms: Int = 0,
  pub other_holders: Map<Text, Text> = Map(),
  pub fixed_reply: Text? = none,

  // How the first requests go. None is a normal answer, and so is every one after these.
  pub troubles: List<Trouble?> = [],
}

pub Service is Peers {
  fn respond(edit self, request: PeerRequest) -> FakeResponse {
    expect request.route == ["POST", "lookup"]
    query = json.try_decode<Map<Text, List<Text>>>(request.body) else panic("a query is JSON")
    @batches.push(query["names"])
    @times.push(request.at)
    if @troubles.get(@times.size - 1) is some(some(trouble)) {
      var headers: List<(Text, Text)> = [("location", "/lookup")]
      if trouble.pause_seconds is some(seconds) { headers.push(("retry-after", "{seconds}")) }
      return FakeResponse { status: trouble.status, headers, delay_ms: @delay_ms }
    }

    if @fixed_reply is some(body) { return FakeResponse { body } }
    records = Map.of(query["names"].reversed(), name => {
      holder = @other_holders.get(name)
        else if name.ends_with(".org") { "Acme Ltd" } else { "Mallory" }
      (name, Registration { holder, in_use: true })
    })

    FakeResponse { body: "\{\"records\":{json.encode(records)}\}", delay_ms: @delay_ms }
  }
}
