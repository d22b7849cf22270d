// Decides which idle checker heads for which goal. A poor choice here only costs time, since it's
// the session that makes sure of a goal's assumptions.
//
// Each checker occupies the contexts on the way to its destination. Work opens up wherever a
// waiting goal, or a branch that nobody occupies, hangs from an occupied context. A checker that
// holds that context just takes the work. Any other has to repeat loads that someone else has done,
// so it goes only if that saves enough waiting.
import ./backlog { Backlog }
import ./protocol { Request }
import ./timings { Timings }
import ./tree { ContextId, GoalId, Tree, root }

// How many seconds of waiting a second of reloading has to save.
pub type ReloadWeight = Int where it >= 0

// One checker. It's idle if it has no request, and isn't running if it has no destination either.
pub data Position {
  held: [ContextId],
  destination: ContextId?,
  request: Request? = none,
  elapsed: Duration = 0s,
}

pub data Situation {
  goals: read Tree,
  backlog: read Backlog,
  timings: read Timings,
  positions: [Position],
  barred: [ContextId],       // contexts that keep failing to load, which are left to their holders
  reserved: [Request] = [],  // requests that are kept for other checkers than these
  reload_weight: ReloadWeight,
}

pub data Assignment { position: Size, goal: GoalId }

// The checkers that occupy one context.
type Crowd {
  parent: Size?,        // where the parent's crowd is in the map
  load_time: Duration,  // how long a new checker takes to get here
  size: Size = 0,
  residents: Size = 0,             // how many have this very context as their destination
  arriving: Size = 0,              // how many of those are still on their way
  open_children: Size = 0,         // how many children with waiting goals they occupy
  open_descendants: Size = 0,      // how many deeper contexts with waiting goals they occupy
  first_free: Duration = forever,  // how long until one of them can begin a goal
}

// Every occupied context, each after its parent. This is made for every decision, so a context is
// visited only a few times, however many checkers share it.
type Crowds = Map<ContextId, Crowd>

// Work that hangs from `context`, and how long it would wait without help. It's contested if
// there's already a checker on the way for each goal.
type Opening {
  context: ContextId,
  goal: GoalId,
  wait: Duration,
  is_contested: Bool = false,
  partnership: Partnership? = none,
}

// What a helper would share if it stayed with a crowd until all the goals beneath were done.
type Partnership {
  partners: Size,
  wait: Duration,   // until the last of those goals begins, leaving out their chain's steps
  steps: Duration,  // those steps, all of which the helper may have to repeat
}

// What it takes to reach an opening. Less is better, and reloading matters most.
type Price { reloading: Duration, reloads: Size, retracts: Size }

Price is Ordered

// Returns the cheapest move that's worth making, if there is one.
pub fn Situation.best_assignment(self) -> Assignment? {
  if @backlog.goal_count() == 0 { return none }
  first_idle = try @positions.find_where(position => position.request is none)
  if @positions.all(position => position.destination is none) {
    return Assignment { position: first_idle, goal: try @backlog.first_goal(root, @reserved) }
  }

  crowds = @crowds()
  openings = @openings(crowds)

  // Checkers that aren't running are all alike, so one stands for the rest.
  first_vacant = @positions.find_where(position => position.destination is none)
  var offers = List<(Price, Assignment)>()
  for index, position in @positions {
    if position.request is not none { continue }
    if position.destination is none and index != first_vacant { continue }
    for opening in openings {
      price = @price(position.held, opening.context, crowds)
      if @is_worthwhile(opening, price) {
        offers.push((price, Assignment { position: index, goal: opening.goal }))
      }
    }
  }

  (_, cheapest) = try offers.min_by(((price, _)) => price)
  cheapest
}

fn Situation.is_worthwhile(self, opening: Opening, price: Price) -> Bool {
  if price.reloads == 0 and not opening.is_contested { return true }
  reloaded = @goals.path(opening.context).last_items(price.reloads)
  if @barred.any(context => reloaded.has(context)) { return false }
  if @reserved.any(request => request is :load(context) and reloaded.has(context)) { return false }
  travel = @travel_time(price)
  if opening.wait - travel > travel * @reload_weight { return true }

  // On a chain of assumptions the next goal never waits for long, but the last one does. Replaying
  // a whole chain is too much to spend on a guess, unless reloading is free.
  partnership = opening.partnership else return false
  if @reload_weight > 0 and not @timings.has_timed_goal() { return false }
  saved = (partnership.wait - travel) / (partnership.partners + 1)
  saved > (travel + partnership.steps) * @reload_weight
}

// A request that's overdue is expected to take as long again as it has overrun. So the goals behind
// a stuck checker get help in the end, however slow their assumptions are.
fn Situation.time_left(self, position: Position) -> Duration {
  request = position.request else return 0s
  (@timings.predict(request, @goals) - position.elapsed).abs()
}

fn Situation.price(self, held: [ContextId], target: ContextId, crowds: Crowds) -> Price {
  path = @goals.path(target)
  kept = held.partition_point(context => path.get(@goals.path(context).size - 1) == context)
  saved = if kept > 0 { crowds[path[kept - 1]].load_time } else { 0s }
  Price {
    reloading: crowds[target].load_time - saved,
    reloads: path.size - kept,
    retracts: held.size - kept,
  }
}

fn Situation.travel_time(self, price: Price) -> Duration {
  price.reloading + @timings.predict(:retract, @goals) * price.retracts
}

fn Situation.crowds(self) -> Crowds {
  var crowds = @empty_crowds()
  for position in @positions {
    destination = position.destination else continue
    held_next = if position.request is some(:load(next)) {
      @goals.path(next)
    } else {
      position.held
    }

    free_in = @time_left(position) + @travel_time(@price(held_next, destination, crowds))
    edit crowd = crowds[destination]
    crowd.size += 1
    crowd.residents += 1
    crowd.first_free = min(crowd.first_free, free_in)
    if position.request is some(:load(_) | :retract) { crowd.arriving += 1 }
  }

  for at in reverse 0..crowds.size {
    child = crowds.value_at(at)
    is_open = @backlog.at(crowds.key_at(at)).goal_count > 0
    edit parent = crowds.value_at(child.parent else continue)
    parent.size += child.size
    parent.first_free = min(parent.first_free, child.first_free)
    if is_open {
      parent.open_children += 1
      parent.open_descendants += child.open_descendants + 1
    }
  }

  crowds
}

// The occupied contexts and their load times, with nobody counted yet.
fn Situation.empty_crowds(self) -> Crowds {
  var crowds = Map<ContextId, Crowd>()
  for position in @positions {
    path = @goals.path(position.destination else continue)
    known = path.partition_point(context => crowds.has(context))
    var parent: Size? = if known > 0 { crowds.position(path[known - 1]) } else { none }
    crowds.reserve(path.size - known)
    for context in path[known..] {
      crowds[context] = Crowd { parent, load_time: @timings.predict(:load(context), @goals) }
      parent = crowds.size - 1
    }

    // A load that's running late shows that it's slower than predicted, so nobody hopes to overtake
    // it by starting the same load.
    if position.request is some(:load(context)) {
      edit time = crowds[context].load_time
      time = max(time, position.elapsed + @time_left(position))
    }
  }

  // Each time so far is that of one load.
  for at in 0..crowds.size {
    above = crowds.value_at(crowds.value_at(at).parent else continue).load_time
    crowds.value_at(at).load_time += above
  }

  crowds
}

fn Situation.openings(self, crowds: Crowds) -> List<Opening> {
  busy_count = @positions.count(position => position.request is not none)
  var openings = List<Opening>()
  for context, crowd in crowds {
    branch = @backlog.at(context)
    if branch.first_own_goal(@reserved) is some(goal) {
      is_contested = branch.own_try_count() <= crowd.arriving
      openings.push(Opening { context, goal, wait: @goal_wait(context, crowd), is_contested })
    }

    if branch.open_children.size() == crowd.open_children { continue }
    (child, goal) = @first_untouched(context, crowds) else continue
    openings.push(Opening {
      context,
      goal,
      wait: @branch_wait(context, crowd, child),
      partnership: @partnership(context, crowd, busy_count),
    })
  }

  openings
}

// The first child that nobody occupies and that has a goal to head for, with that goal. It stands
// for all such children, since they have the same price and there may be thousands.
fn Situation.first_untouched(self, parent: ContextId, crowds: Crowds) -> (ContextId, GoalId)? {
  for child in @backlog.at(parent).open_children.iter() {
    if crowds.has(child) { continue }
    if @backlog.first_goal(child, @reserved) is some(goal) { return (child, goal) }
  }

  none
}

// How long the last of a context's own goals waits to begin, if its crowd gets no help. Residents
// try those goals before going deeper. With no resident, they wait for all the deeper work.
fn Situation.goal_wait(self, context: ContextId, crowd: Crowd) -> Duration {
  tries = @backlog.at(context).own_try_count()
  if tries == 0 { return crowd.first_free }  // Whoever passes through proves the repeats.
  if crowd.residents == 0 {
    return crowd.first_free + @work_left(context, crowd) / crowd.size
  }

  queued = max(tries - crowd.residents, 0)
  crowd.first_free + @timings.next_goals(context, queued) / crowd.residents
}

// How long an untouched child may wait to be entered, if its parent's crowd gets no help. The work
// inside it doesn't count, since sharing that takes further reloads, which a partnership weighs.
fn Situation.branch_wait(self, parent: ContextId, crowd: Crowd, child: ContextId) -> Duration {
  inside = @backlog.at(child)
  branch = @backlog.at(parent)
  loads_outside = branch.open_descendants - crowd.open_descendants - (inside.open_descendants + 1)
  work_outside = @work(parent, branch.try_count - inside.try_count, loads_outside)
  crowd.first_free + work_outside / crowd.size
}

// Checkers that take turns along a chain are strung out above its next context, and aren't in that
// context's crowd. So the goals beneath are expected to get their share of all the busy checkers.
fn Situation.partnership(self, context: ContextId, crowd: Crowd, busy_count: Size) -> Partnership {
  branch = @backlog.at(context)
  all_goals = @backlog.goal_count()
  partners = max(crowd.size, (busy_count * branch.goal_count + all_goals / 2) / all_goals)
  loads = @timings.loads_left(context, branch.open_descendants - crowd.open_descendants, @goals)
  shared = @timings.next_goals(context, max(branch.try_count - 1, 0)) + loads.sides
  Partnership { partners, wait: crowd.first_free + shared / partners, steps: loads.steps }
}

fn Situation.work_left(self, context: ContextId, crowd: Crowd) -> Duration {
  branch = @backlog.at(context)
  @work(context, branch.try_count, branch.open_descendants - crowd.open_descendants)
}

fn Situation.work(self, beneath: ContextId, goal_count: Int, load_count: Int) -> Duration {
  @timings.next_goals(beneath, goal_count) + @timings.typical_load(beneath) * load_count
}
