import server/scenarios { Peers, run_command, start_command }
import ./main { Example, expect_example, with_tool }
import ./samples { flood }
import ./service { Service }

with Peers = Service {}

// Returns the names that were dropped.
fn Backlog.add_names(edit self, names: [Str]) -> List<Text> {
  names.filter_map(name => @add(samples.suspect(name))).map(dropped => dropped.domain.shown())
}

fn Backlog.take_names(edit self, max_size: Size) -> List<Text> {
  @take_batch(max_size).map(suspect => suspect.domain.shown())
}

test "the weakest name is dropped, and the newest if there's a tie" {
  var backlog = Backlog(2)
  expect backlog.add_names(["acne.test", "acm3.test"]).is_empty()
  expect backlog.add_names(["4cme.test", "acrne.test"]) == ["acne.test", "acrne.test"]
  expect backlog.take_names(9) == ["acm3.test", "4cme.test"]
}

test "whole marks stay even with no room, and so does a name that's also weakly like another" {
  var backlog = Backlog(0)
  names = ["acme.test", "acm3.test", "northwond-acme.test", "amce-northwind.test"]
  expect backlog.add_names(names) == ["acm3.test"]
  expect backlog.size() == 3
}

test "a batch gathers the strongest name's relatives before it moves on" {
  var backlog = Backlog(9)
  _ = backlog.add_names(["acne.test", "n0rthwind.test", "acme.test", "northwond.test"])
  expect backlog.take_names(3) == ["acme.test", "acne.test", "n0rthwind.test"]
  expect backlog.take_names(3) == ["northwond.test"]
  expect backlog.take_names(3).is_empty()
}

test "a name that also has a coincidence waits by the best of its other matches" {
  var backlog = Backlog(3)
  names = ["pacmen-northwond.test", "acm3.test", "pacmen-n0rthwind.test", "acme.test"]
  expect backlog.add_names(names) == ["pacmen-northwond.test"]
  expect backlog.add_names(["northwind.test"]) == ["pacmen-n0rthwind.test"]

  var roomy = Backlog(9)
  _ = roomy.add_names(["acme.test", "pacmen-northwind.test", "acne.test"])
  expect roomy.take_names(2) == ["acme.test", "acne.test"]
}

type Stem = acme | acm3 | acne | northwind | n0rthwind | northwond
type Few = Int where 0 <= it <= 4
type Action = add(Stem) | look_up(Few)

test "acts like a list that's searched each time" (limit: Few, actions: List<Action>) {
  var backlog = Backlog(limit), model = List<Suspect>()
  for number, action in actions {
    match action {
      :add(stem) => {
        suspect = samples.suspect("{stem.name}.t{number}")
        model.push(suspect)
        model.sort_by(each => -each.score)
        is_over = model.size > limit and model.any(each => each.score < 100)
        expect backlog.add(suspect) == if is_over { model.pop() } else { none }
      }
      :look_up(size) => {
        groups = model.group_by(each => each.closest_mark).values().flatten()
        expected = groups.first_items(size)
        expect backlog.take_batch(size) == expected
        model.retain(each => not expected.has(each))
      }
    }

    expect backlog.size() == model.size
  }
}

test "a flood loses its weakest names, and no whole mark" with scenarios {
  with_tool(() => {
    (limit, lookalikes, typos) = each((0, 0, 0), (30, 6, 0), (40, 12, 4), (48, 12, 12))
    printed = run_command("screen marks --backlog {limit}", input: flood()).stdout
    expect printed.count("  acme.t") == 12 and not printed.contains(".org")
    expect printed.count("  acm3.t") == lookalikes and printed.count("  acne.t") == typos
    expect printed.ends_with("12 held by the mark's owner, {24 - lookalikes - typos} dropped\n")
  })
}

test "the feed is read during a lookup, and related names gather for the next" with scenarios {
  with_tool(() => {
    Peers.delay_ms = 15_000
    process = start_command("screen marks --rate 6 --batch 2")
    for name in ["acme.a", "acne.b", "n0rthwind.c", "acme.d"] {
      process.type_text("{name}\n")
      scenarios.wait(1s)
    }

    process.close_input()
    expect process.wait_for_exit(1m) == 0
    expect Peers.batches.map(batch => batch.join(" ")) == ["acme.a", "acme.d acne.b", "n0rthwind.c"]
  })
}

test "a name that was dropped isn't taken again" with scenarios {
  events = [
    `{"event":"dropped","name":"4cme.com","registered":"4cme.com",`
      + `"mark":"Acme","mark_letters":"acme","score":93,`
      + `"edits":[{"kind":"lookalike","at":0,"from":"4","to":"a"},`
      + `{"kind":"ending","at":4,"from":".com","to":""}]}`,
    `{"event":"dropped","name":"acne.com","registered":"acne.com",`
      + `"mark":"Acme","mark_letters":"acme","score":50,`
      + `"edits":[{"kind":"wrong_letter","at":2,"from":"n","to":"m"},`
      + `{"kind":"ending","at":4,"from":".com","to":""}]}`,
    `{"event":"filed","case":1,"name":"acme.com","registered":"acme.com",`
      + `"mark":"Acme","mark_letters":"acme","score":100,`
      + `"lookup":{"confirmed":{"holder":"Quickflip LLC","in_use":false}},`
      + `"edits":[{"kind":"ending","at":4,"from":".com","to":""}]}`,
    `{"event":"filed","case":2,"name":"acm3.com","registered":"acm3.com",`
      + `"mark":"Acme","mark_letters":"acme","score":93,`
      + `"lookup":{"confirmed":{"holder":"Parkside Domains","in_use":false}},`
      + `"edits":[{"kind":"lookalike","at":3,"from":"3","to":"e"},`
      + `{"kind":"ending","at":4,"from":".com","to":""}]}`,
    `{"event":"summary","screened":5,"malformed":0,"close":4,"filed":2,"owned":0,"dropped":2}`,
  ]

  expect_example(Example {
    marks: ["Acme,Acme Corp"],
    feed: ["acme.com", "acm3.com", "4cme.com", "acne.com", "4cme.com"],
    options: "--backlog 2 --json",
    stdout: events.join("\n") + "\n",
  })
}
