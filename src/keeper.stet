// One run's use of a file of verdicts. No other run can have the file until the keeper is dropped.
import io
import ./entries { Entry, header, strike_mark }
import ./findings { Finding, Findings }
import ./ledger { Ledger }
import ./questions { Question }
import ./tree { GoalId }

// A run that has just been killed keeps its lock until the system has freed its memory.
const lock_patience = 250ms

pub data NotVerdicts {}

pub unique type Keeper {
  pub readonly reused: Map<GoalId, Finding>,
  path: Path,
  log: io.Appender,
  in_place: io.File,      // the same file, to strike out entries
  asked: List<Question>,  // each goal's
  known: Findings,
  written_at: Map<Question, Size> = Map(),  // where this run's entries begin
  arrivals_seen: Size = 0,
  failure: io.Error? = none,  // the first write that failed
}

// Changes nothing in a file that it refuses.
pub fn Keeper.open(path: Path, take asked: List<Question>) -> Keeper {
  var log = io.open_appender(path, wait: lock_patience)
  in_place = io.open_to_write(path, create: false)

  // A file that was named by mistake may be huge, so its start is read first.
  if not entries.is_recognizable(log.file.reader(max_bytes: header.size).read_all()) {
    fail NotVerdicts {}
  }

  contents = log.file.read_all()
  if contents.size < header.size {
    log.add(header.bytes[contents.size..])
    log.sync()  // So that a power cut later in the run leaves the file recognizable.
  } else {
    log.cut_to(entries.whole_size(contents))
  }

  known = entries.parse(contents)
  Keeper { reused: reusable(known, asked), path, log, in_place, asked, known }
}

fn reusable(known: Findings, asked: [Question]) -> Map<GoalId, Finding> {
  claim every goal: GoalId {
    result.get(goal)
      == if asked.get(Int(goal)) is some(own) { known.by_question.get(own) } else { none }
  }

  var reused = Map<GoalId, Finding>()
  for number, question in asked {
    if known.by_question.get(question) is some(finding) { reused[GoalId(number)] = finding }
  }

  reused
}

// Writes the verdicts that have arrived since the last call. A failure is left for `finish`, so
// that the run goes on.
pub fn Keeper.keep_arrivals(edit self, outcomes: Ledger) {
  // All that's written is a goal's own proof or refutation, under that goal's question.
  claim before Keeper.write(_, written) {
    any number, state in outcomes.states {
      (old @asked).get(number) == written.question and match written.finding {
        :proved(note) => state == :settled(:proved(note))
        :refuted(note) => state == :settled(:refuted(note))
      }
    }
  }

  for goal in outcomes.arrivals[@arrivals_seen..] {
    finding = outcomes.state(goal).finding() else continue
    entry = Entry { question: @asked[Int(goal)], finding }
    if not @known.learn(entry.question, entry.finding) { continue }
    as_cleanup(() => @write(entry)) catch e {
      if @failure is none { @failure = e }
    }
  }

  @arrivals_seen = outcomes.arrivals.size
}

fn Keeper.write(edit self, entry: Entry) {
  // The proof that a refutation overrules would count again if the refutation were ever lost.
  if @written_at.get(entry.question) is some(overruled) {
    @in_place.write_at(overruled, strike_mark)
  }

  start = @log.size
  @log.add(entry.line())
  @written_at[entry.question] = start
}

// Fails if any verdict wasn't kept.
pub fn Keeper.finish(edit self) {
  as_cleanup(() => {
    // A run that learns nothing doesn't grow even an empty file.
    if @log.size == header.size { @log.cut_to(0) }
    @log.sync()
  })

  if @failure is some(failure) { fail failure }
}

// Drops all but this run's questions. A new file takes the old one's place in one step, so a kill
// leaves one or the other. The lock doesn't cover the new file, so this has to come last.
pub fn Keeper.prune(take self) { io.save(@path, entries.file_with_only(@asked, @known)) }
