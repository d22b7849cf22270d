// Scripts a fake checker's process, one request at a time. Requests and replies are written without
// their numbers, as in `greeting().answers("try x", "proved").stays()`.
import exec { Script, ScriptStep }

pub type Checker { steps: List<ScriptStep> = [], requests: Size = 0 }

pub fn Checker.new() -> Checker { Checker {} }

// A checker that has answered its hello.
pub fn greeting() -> Checker { Checker.new().answers("hello", "ok") }

pub fn Checker.answers(self, request: Str, reply: Str) -> Checker { @gets(request).replies(reply) }

pub fn Checker.gets(self, request: Str) -> Checker { @gets_start_of("{request}\n") }

pub fn Checker.gets_any_goal(self) -> Checker { @gets_start_of("try ") }

// Replies to the latest request.
pub fn Checker.replies(self, reply: Str) -> Checker { @prints("{@requests} {reply}\n") }

// Prints just this text, with no number or line ending added.
pub fn Checker.prints(self, text: Str) -> Checker { @then(:stdout(text)) }

pub fn Checker.sleeps(self, time: Duration) -> Checker { @then(:sleep(time)) }

// Ends the script. The checker says no more, and exits when its input ends.
pub fn Checker.stays(self) -> Script { @then(:read_to_end).exits(0) }

pub fn Checker.exits(self, code: Int) -> Script { Script { steps: @steps, code } }

fn Checker.gets_start_of(self, request: Str) -> Checker {
  number = @requests + 1
  Checker { ..@then(:read_until("{number} {request}")), requests: number }
}

fn Checker.then(self, step: ScriptStep) -> Checker { Checker { ..self, steps: @steps + [step] } }
