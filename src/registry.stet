// The service that says who holds a name, and whether it's in use.
import json { Json }
import web
import ./findings { Registration }

const call_timeout = 20s
const default_pause = 1s

pub type Record = readable(Registration) | unreadable

pub port Registry {
  // A name that the service doesn't know is left out of `records`. After `unavailable`, another
  // attempt may work, and after `refused` it won't.
  look_up(names: [Text]) within 30s
    -> records(Map<Text, Record>)
      | slow_down(pause: Duration)
      | unavailable(reason: Text)
      | refused(reason: Text)
}

pub type RemoteRegistry { api: web.Client }

data Query is Json { names: List<Text> }
data Reply is Json { records: json.RawJson }

// The client doesn't retry, because each attempt has to wait for its turn under the rate limit.
pub fn RemoteRegistry.new(url: Url) -> RemoteRegistry {
  RemoteRegistry { api: web.Client { site: web.site(url), timeout: call_timeout } }
}

pub RemoteRegistry is Registry {
  fn look_up(self, names: [Text]) -> Registry.look_up {
    request = web.Request {
      method: "POST",
      body: :json(json.encode(Query { names })),

      // It only reads, but the client would send a read again if a kept connection broke.
      effect: :once,

      // A refusal's status and Retry-After still count if its body breaks off.
      truncate_body: true,
    }

    match @api.send("/lookup", request) {
      :response(response) => read_response(response)
      other => :unavailable(other.describe())
    }
  }
}

fn read_response(response: web.Response) -> Registry.look_up {
  pause = response.retry_after(Clock.now())
  match response.status {
    200 if response.truncated => :unavailable("the reply is too long")
    200 => :records(read_records(response.body)) catch e {
      :unavailable("the reply can't be read: {e}")
    }
    429 => :slow_down(pause else default_pause)
    503 if pause is some(asked) => :slow_down(asked)
    408 | 500..=599 => :unavailable("the service answered {response.status}")
    else => :refused("the service answered {response.status}")
  }
}

// Each record is read by itself, so that nothing in one can spoil another.
fn read_records(body: [u8]) -> Map<Text, Record> {
  lenient = json.Options { allow_duplicates: true, keep_deeper_raw: true }
  listed = json.parse_with(json.decode<Reply>(body).records.text(), lenient)
  var records = Map<Text, Record>()
  for member in listed.root().entries() {
    record = Record.readable(member.value.decode<Registration>()) catch _ { Record.unreadable }
    is_contradicted = records.get(member.name) is some(earlier) and earlier != record
    records[member.name] = if is_contradicted { :unreadable } else { record }
  }

  records
}
