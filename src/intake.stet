// Reads the feed, which has a name on each line, and screens it a piece at a time.
import cores
import io
import tasks
import ./desk { Screened }
import ./domains { Problem }
import ./list_lines { name_in }
import ./suspects { Suspect }
import ./watchlist { Watchlist }
import ./whole_marks { contains_whole }

// Handing a job to a core has a cost, so each has several lines.
const lines_per_job = 64

pub type Intake { feed: io.Reader, line_number: Int = 0 }

type Verdict = stopped | no_name | malformed(Problem) | unrelated | close(Suspect)

pub fn Intake.new(take feed: io.Reader) -> Intake { Intake { feed } }

// Waits for a line, and screens it along with any others that have arrived. Returns none at the
// end. A cancel leaves out the lines from the first that it kept from being screened.
pub fn Intake.screen_next(edit self, watchlist: Watchlist) -> Screened? {
  var lines: List<List<u8>> = [try @feed.read_line()]
  while @feed.buffered().has('\n') and @feed.read_line() is some(line) { lines.push(line) }

  verdicts = screen_lines(lines, watchlist)
  var screened = Screened {}
  for verdict in take verdicts {
    @line_number += 1
    match take verdict {
      :stopped => break
      :no_name => {}
      :malformed(problem) => {
        screened.malformed += 1
        Log.line("lookalike: skipped line {@line_number} of the feed: {problem.message}")
      }
      :unrelated => screened.names += 1
      :close(suspect) => {
        screened.names += 1
        screened.suspects.push(suspect)
      }
    }
  }

  screened
}

fn screen_lines(lines: [List<u8>], watchlist: Watchlist) -> List<Verdict> {
  jobs = lines.chunks(lines_per_job).list()
  cores
    .map(jobs, job => job.map(line => {
      // One line can take a good part of a second, so a cancel can't wait for the end of the job.
      if tasks.yield_now() { screen_line(line, watchlist) } else { Verdict.stopped }
    }))
    .flatten()
}

fn screen_line(line: [u8], watchlist: Watchlist) -> Verdict {
  // A name is passed on with a match for every mark that it contains.
  claim if name_in(line) is some(name) {
    if domains.parse(name) returns domain {
      every mark in watchlist.marks {
        if contains_whole(domain, mark.value) {
          result is :close(suspect)
            and suspect.domain.value == domain
            and any found in suspect.matches { found.mark == mark }
        }
      }
    }
  }

  name = name_in(line) else return :no_name
  domain = Frozen.of(domains.parse(name) catch problem { return :malformed(problem) })
  :close(Suspect.of(domain, watchlist.screen(domain)) else return :unrelated)
}
