import system { FakeDisk }
import ./ledger { Outcome }
import ./outline
import ./questions { Identity }

with Fs, Disk, FileInfo, FileControl = FakeDisk.new()

const twins = outline.parse("goal g0: x\ngoal g1: x\ngoal g2: x\ngoal g3: x")

fn open_twins() -> Keeper {
  checker = Identity { program: "checker", arguments: [], version: "" }
  Keeper.open("kept", questions.of_goals(checker, twins))
}

fn arrive(edit outcomes: Ledger, number: Int, outcome: Outcome) {
  outcomes.begin(GoalId(number))
  outcomes.settle(GoalId(number), outcome)
}

type Answer = proved | refuted | unknown

test "of goals that share a question, the first refutation to arrive is kept, or else proof" (
  answers: [Answer; 4],
  ends_batch: [Bool; 4],
) {
  var kept = open_twins(), outcomes = Ledger.new(twins)
  for turn, number in [2, 0, 3, 1] {
    arrive(edit outcomes, number, match answers[turn] {
      :proved => :proved("{turn}")
      :refuted => :refuted("{turn}")
      :unknown => :gave_up("{turn}")
    })

    if ends_batch[turn] { kept.keep_arrivals(outcomes) }
  }

  kept.keep_arrivals(outcomes)
  _ = take kept

  refutation = answers.find(:refuted).map(turn => Finding.refuted("{turn}"))
  expected = refutation else answers.find(:proved).map(turn => Finding.proved("{turn}"))
  next = open_twins()
  for number in 0..4 { expect next.reused.get(GoalId(number)) == expected }
}

type Loss = cut_off | damaged | never_written

test "an overruled proof doesn't come back if its refutation is lost" {
  loss = each(Loss.all)
  var kept = open_twins(), outcomes = Ledger.new(twins)
  arrive(edit outcomes, 0, :proved(""))
  kept.keep_arrivals(outcomes)
  if loss is :never_written { Fs.max_file_size = Fs.files["kept"].size }
  arrive(edit outcomes, 1, :refuted(""))
  kept.keep_arrivals(outcomes)
  _ = take kept

  near_end = Fs.files["kept"].size - 5
  match loss {
    :cut_off => Fs.files["kept"].truncate(near_end)
    :damaged => Fs.files["kept"][near_end] ^= 1
    :never_written => {}
  }

  expect open_twins().reused.is_empty()
}
