import web
import server/scenarios { Peers, run_command, set_peer }
import ./main { with_tool }
import ./registry { RemoteRegistry }
import ./samples { held_by }
import ./service { Service }

with Peers = Service {}

const one_record = `{"records":{"a.test":{"holder":"Mallory","in_use":true}}}`

// Returns the findings, and how many requests they took.
fn looked_up(names: [Text], take replies: List<web.SendResult>) -> (List<Finding>, Int) {
  var http = web.FakeHttp { replies }, found = List<Finding>()
  with Http = edit http {
    with Registry = RemoteRegistry("https://registry.example"), Pace = limiter(60) {
      expect wait_for_turn()
      found = look_up(names)
    }
  }

  (found, http.sent.size)
}

test "each name gets its own record, whatever order they come in" {
  body = `{"records":{"c.test":{"holder":" ","in_use":false},"z.test":{"in_use":true},`
    + `"a.test":{"holder":"Mallory","in_use":true},"d.test":{"holder":null,"in_use":true}}}`
  (found, _) = looked_up(["a.test", "b.test", "c.test", "d.test"], [web.reply(200, body)])
  expect found
    == [held_by("Mallory", true), :unconfirmed(:no_record), held_by(none), held_by(none, true)]
}

table Shape      | json: Str                                   | is_readable: Bool {
  plain          | `{"holder":"Mallory","in_use":true}`        | true
  more_fields    | `{"holder":"Mallory","in_use":true,"age":1e999}` | true
  null           | `null`                                      | false
  text           | `"Mallory"`                                 | false
  half_a_pair    | `"\ud83d"`                                  | false
  list           | `["Mallory",true]`                          | false
  empty          | `{}`                                        | false
  null_use       | `{"holder":"Mallory","in_use":null}`        | false
  text_use       | `{"holder":"Mallory","in_use":"yes"}`       | false
  number_holder  | `{"holder":7,"in_use":true}`                | false
  repeated_field | `{"holder":"A","holder":"B","in_use":true}` | false
}

type NameNumber = Int where 0 <= it <= 5

test "whatever the other records are, a name's finding goes by its own, with no retry" (
  records: List<(NameNumber, Shape)>,
) {
  members = records.map(((number, shape)) => "\"a.t{number}\":{shape.json}")
  expected = List.filled_by(4, asked => {
    own = records.filter(((number, _)) => number == asked)
    if own.is_empty() { return Finding.unconfirmed(:no_record) }
    if own.all(((_, shape)) => shape.is_readable) { return held_by("Mallory", true) }
    Finding.unconfirmed(:lookup_failed)
  })

  reply = web.reply(200, `{"records":{` + members.join(",") + `}}`)
  expect looked_up(["a.t0", "a.t1", "a.t2", "a.t3"], [reply, web.reply(403)]) == (expected, 1)
}

test "a record that's very deep, or that a repeat contradicts, fails only its own name" {
  odd = each("[".repeat(50_000) + "]".repeat(50_000), `{"in_use":true},"b.test":{"in_use":false}`)
  reply = web.reply(200, one_record.trim_suffix(`}}`) + `,"b.test":` + odd + `}}`)
  expect looked_up(["a.test", "b.test"], [reply, web.reply(403)])
    == ([held_by("Mallory", true), :unconfirmed(:lookup_failed)], 1)
}

test "a reply that isn't JSON, or has no object of records, is tried again" {
  body = each(`{"records":{"a.test":}}`, `{}`, `[]`, `null`, `{"records":null}`, `{"records":[]}`)
  expect looked_up(["a.test"], [web.reply(200, body), web.reply(200, one_record)])
    == ([held_by("Mallory", true)], 2)
}

test "a passing failure is tried again" {
  failure = each(web.reply(503), web.reply(429), web.reply(200, "<html>"), web.SendResult.timed_out)
  expect looked_up(["a.test"], [failure, web.reply(200, one_record)])
    == ([held_by("Mallory", true)], 2)
}

test "it gives up at once if it's refused, and otherwise after five attempts" {
  expect looked_up(["a.test"], [web.reply(403)]) == ([:unconfirmed(:lookup_failed)], 1)
  failures = List.filled(9, web.reply(each(500, 429)))
  expect looked_up(["a.test"], failures) == ([:unconfirmed(:lookup_failed)], 5)
}

test "a reply that's too long to read whole isn't used" {
  too_long = web.reply(200, one_record + " ".repeat(web.Request {}.max_body))
  expect looked_up(["a.test"], [too_long, web.reply(403)]) == ([:unconfirmed(:lookup_failed)], 2)
}

test "it waits as long as the service asks" {
  start = Clock.monotonic()
  busy = web.reply(each(429, 503), headers: [("retry-after", "90")])
  _ = looked_up(["a.test"], [busy, web.reply(200, one_record)])
  expect 90s <= Clock.monotonic() - start < 92s
}

test "a name is still reported when the service refuses or is down" with scenarios {
  with_tool(() => {
    status = each(403, 500)
    set_peer("registry", :status(status))
    ran = run_command("screen marks feed")
    expect ran.exit_code == 1 and ran.stdout.contains("acm3.test: scores 93, its lookup failed")
    expect ran.stderr.contains("a lookup failed: the service answered {status}")
  })
}

test "a record that can't be read fails only its own name, and the run says so" with scenarios {
  run_as_written()
  with_tool(() => {
    Peers.fixed_reply = `{"records":{"acme.com":{"holder":"Acme Ltd","in_use":true},"acme-a.com":`
      + each(`{"holder":"X","in_use":null}`, `null`, `{"holder":"X"}`)
      + `,"acme-b.com":{"holder":"Mallory","in_use":true},"unasked.com":null}}`
    ran = run_command("screen marks", input: "acme.com\nacme-a.com\nacme-b.com\n")
    expect ran.stdout == """
      Case 2: Acme, held by Mallory (1 name, 1 known to be in use)
        acme-b.com: has the whole mark, in use
          at 5, remove the added "-b"
          at 7, remove the ending ".com"

      Case 1: Acme, holder not confirmed (1 name, 0 known to be in use)
        acme-a.com: has the whole mark, its lookup failed
          at 5, remove the added "-a"
          at 7, remove the ending ".com"

      3 screened, 3 close: 2 in cases, 1 held by the mark's owner, 0 dropped

      """
    expect ran.exit_code == 1 and Peers.batches.size == 1
    expect ran.stderr == "lookalike: the service's record for acme-a.com can't be read\n"
  })
}
