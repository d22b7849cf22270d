// The event loop. It carries out the dispatcher's orders on real processes, and tells it what they
// do.
import children { Children }
import exec
import net
import system
import tasks
import unix
import ./dispatcher { Dispatcher, Order, SlotId }
import ./lines { Splitter }

// How long a checker has to exit by itself once it's no longer needed.
const exit_grace = 1s

// How long whatever a checker started may outlive its exit, since that may be passing on a reply.
const relay_grace = 1s

// How much is kept of each line that a checker prints.
const max_line_bytes = 1 << 20

// A wait of no time at all can't be relied on to serve the pipes.
const shortest_wait = 1ms

type Processes {
  running: Children<SlotId>,
  began: MonotonicTime,
  used_slots: Set<SlotId> = Set(),  // all that have had a checker, whether or not it's still there
  splitters: Map<SlotId, Splitter> = Map(),
}

// The time since the run began.
fn Processes.now(self) -> Duration { Clock.monotonic() - @began }

// Gives every goal an outcome, even if the task is canceled, and leaves no process behind. It calls
// `on_progress` whenever there may be new outcomes. That shouldn't wait, since nobody serves the
// checkers' pipes in the meantime.
pub fn run(edit state: Dispatcher, checker: Command, on_progress: fn(Dispatcher)) {
  claim state.ledger.states.all(goal => goal is :settled(_))

  var processes = Processes {
    running: Children<SlotId>.new(system.no_limit),
    began: Clock.monotonic(),
  }

  while not tasks.is_canceled() {
    orders = state.plan(processes.now())
    for order in orders { processes.carry_out(order, checker) }
    on_progress(state)
    if state.is_finished() { return processes.dismiss_all() }

    // This program can be held up anywhere, as by Ctrl-Z, and that's no fault of a checker's. So a
    // request's time starts once it's written, and its reply is looked for once its time is up.
    patience = state.patience(processes.now())
    processes.serve_pipes(if orders.is_empty() { patience } else { shortest_wait })
    woke_at = processes.now()
    for order in orders {
      if order is :send(slot, _) { state.note_sent(slot, woke_at) }
    }

    _ = processes.pass_on_events(edit state, woke_at)
    if state.patience(woke_at) == 0s { processes.handle_time_limits(edit state, woke_at) }
  }

  processes.running.stop_all()
  state.interrupt()
  on_progress(state)
}

fn Processes.carry_out(edit self, order: Order, checker: Command) {
  match order {
    :start(slot) => {
      // A checker is often a script around a solver. In a tree they die together, even if this
      // program is killed, and they don't get the terminal's Ctrl-C.
      options = exec.Start {
        input: :pipe,
        output: :pipe,
        error: :inherit,
        group: :tree(relay_grace),
      }

      if not @running.add(slot, exec.start(checker, options)) {
        panic("a slot isn't reused until its process is gone")
      }

      _ = @used_slots.add(slot)
      @splitters[slot] = Splitter.new(max_line_bytes)
    }
    // A checker that has closed its input never gets the line. It's dealt with when it exits, or
    // else by `handle_time_limits`, which may find that it has hung up.
    :send(slot, line) => _ = @running.send(slot, line)
    :kill(slot) => @running.stop(slot)
    :dismiss(slot) => @dismiss(slot)
  }
}

// Writes and reads what it can, and waits for up to `patience` if there's no event yet.
fn Processes.serve_pipes(edit self, patience: Duration) {
  tasks.limit_waits(patience, () => @running.wait())
}

// Returns whether there were any.
fn Processes.pass_on_events(edit self, edit state: Dispatcher, now: Duration) -> Bool {
  var has_events = false
  while @running.next() is some(event) {
    has_events = true
    match event {
      :output(slot, chunk) => for line in @splitters[slot].split(chunk) {
        state.hear(slot, line, now)
      }
      // A last line with no ending is left unread, since the crash may have cut it short.
      :exited(slot, ending) => state.note_end(slot, describe(ending), now)
      :error(_, _) | :writable(_) => {}
    }
  }

  has_events
}

// Decides what has become of each checker whose time limit had ended by `now`. The first of these
// that fits applies. It matters because a goal is retried after an exit, but not after a timeout.
//
// 1. Its reply is waiting. That counts, since it may be this program that's late.
// 2. It has exited, even if something that it started is still running. That's an exit.
// 3. It has given a verdict, and has hung up by closing both its pipes. That's an exit too.
// 4. It has timed out.
fn Processes.handle_time_limits(edit self, edit state: Dispatcher, now: Duration) {
  @catch_up(edit state)
  late = state.out_of_time(now)
  @collect_exits(late.filter(slot => @has_exited(slot)), edit state)

  // The dispatcher knows who has given a verdict, so it tells the last two cases apart.
  state.enforce_limits(now, hung_up: late.filter(slot => @has_hung_up(slot)))
}

// Passes on what every checker has said so far. A wait may read only some of the pipes that are
// ready, so it takes up to one for each.
fn Processes.catch_up(edit self, edit state: Dispatcher) {
  for _ in 0..@used_slots.size {
    @serve_pipes(shortest_wait)
    if not @pass_on_events(edit state, @now()) { return }
  }
}

// An exit isn't reported until all that the checker started is gone too. So this kills what's left,
// and waits to pass the exits on.
fn Processes.collect_exits(edit self, exited: [SlotId], edit state: Dispatcher) {
  for slot in exited { @running.stop(slot) }
  while exited.any(slot => @running.has(slot)) and not tasks.is_canceled() {
    @serve_pipes(forever)
    _ = @pass_on_events(edit state, @now())
  }
}

// Whether the checker's own process has ended, whatever it has left running.
fn Processes.has_exited(self, slot: SlotId) -> Bool {
  child = @running.child(slot) else return true

  // A child that's known to be gone has a pid of 0, which the system can't be asked about.
  pid = Exec.pid(child)
  pid == 0 or Machine.process(pid) is :failed(:missing)
}

// Whether the checker has closed both its input and its output.
fn Processes.has_hung_up(self, slot: SlotId) -> Bool {
  child = @running.child(slot) else return true
  [exec.Stream.input, :output].all(stream => {
    pipe = Exec.stream(child, stream) else return true
    tasks.limit_waits(shortest_wait, () => Net.wait_for_close(pipe)) is :closed
  })
}

fn Processes.dismiss(edit self, slot: SlotId) {
  @running.close(slot)
  @running.set_time_limit(slot, exit_grace)
}

fn Processes.dismiss_all(edit self) {
  for slot in @used_slots.keys() { @dismiss(slot) }
  while not @running.is_empty() and not tasks.is_canceled() {
    @running.wait()
    while @running.next() is not none {}
  }

  @running.stop_all()
}

fn describe(ending: exec.RunResult) -> Text {
  // A stop's status hides how the checker itself ended.
  status: exec.ExitStatus = match ending.stop_result {
    some(:exited(code)) if ending.status is :canceled => :exited(code)
    some(:killed(signal)) if ending.status is :canceled => :killed(signal)
    else => ending.status
  }

  match status {
    :exited(code) => "exited with code {code}"
    :killed(signal) => "was killed by signal {signal}"
    :not_runnable => "isn't a program"
    :failed(cause) => "couldn't be run: {cause}"
    :needs_terminal => "needed the terminal"
    :timed_out | :too_large | :canceled => "was stopped"
  }
}
