// The event loop. It carries out the dispatcher's orders on real processes, and tells it what they
// do.
import children { Children }
import exec
import system
import tasks
import ./dispatcher { Dispatcher, Order, SlotId }
import ./lines { Splitter }

// How long the checkers have to exit by themselves once every goal is settled.
const exit_grace = 1s

// How much is kept of each line that a checker prints.
const max_line_bytes = 1 << 20

type Processes { running: Children<SlotId>, splitters: Map<SlotId, Splitter> = Map() }

// Gives every goal an outcome, even if the task is canceled, and leaves no process behind. It calls
// `on_progress` whenever there may be new outcomes. That mustn't wait, since the checkers' time
// limits would run while nobody served their pipes.
pub fn run(edit state: Dispatcher, checker: Command, on_progress: fn(Dispatcher)) {
  claim state.ledger.states.all(goal => goal is :settled(_))

  var processes = Processes { running: Children<SlotId>.new(system.no_limit) }
  began = Clock.monotonic()
  while not tasks.is_canceled() {
    for order in state.plan(Clock.monotonic() - began) { processes.carry_out(order, checker) }
    on_progress(state)
    if state.is_finished() { return processes.dismiss() }

    tasks.limit_waits(state.patience(Clock.monotonic() - began), () => processes.running.wait())
    processes.pass_on_events(edit state, Clock.monotonic() - began)
  }

  processes.running.stop_all()
  state.interrupt()
  on_progress(state)
}

fn Processes.carry_out(edit self, order: Order, checker: Command) {
  match order {
    :start(slot) => {
      // A checker is often a script around a solver. In a tree they die together, even if this
      // program is killed, and they don't get the terminal's Ctrl-C.
      options = exec.Start { input: :pipe, output: :pipe, error: :inherit, group: :tree(0s) }
      if not @running.add(slot, exec.start(checker, options)) {
        panic("a slot isn't reused until its process is gone")
      }

      @splitters[slot] = Splitter.new(max_line_bytes)
    }
    // A checker that has closed its input will exit or time out, and is dealt with then.
    :send(slot, line) => _ = @running.send(slot, line)
    :kill(slot) => @running.stop(slot)
  }
}

fn Processes.pass_on_events(edit self, edit state: Dispatcher, now: Duration) {
  while @running.next() is some(event) {
    match event {
      :output(slot, chunk) => for line in @splitters[slot].split(chunk) {
        state.hear(slot, line, now)
      }
      // A last line with no ending is left unread, since the crash may have cut it short.
      :exited(slot, ending) => state.note_end(slot, describe(ending.status))
      :error(_, _) | :writable(_) => {}
    }
  }
}

fn Processes.dismiss(edit self) {
  for slot in @splitters.keys() {
    @running.close(slot)
    @running.set_time_limit(slot, exit_grace)
  }

  while not @running.is_empty() and not tasks.is_canceled() {
    @running.wait()
    while @running.next() is not none {}
  }

  @running.stop_all()
}

fn describe(status: exec.ExitStatus) -> Text {
  match status {
    :exited(code) => "exited with code {code}"
    :killed(signal) => "was killed by signal {signal}"
    :not_runnable => "isn't a program"
    :failed(cause) => "couldn't be run: {cause}"
    :needs_terminal => "needed the terminal"
    :timed_out | :too_large | :canceled => "was stopped"
  }
}
