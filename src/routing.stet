// Decides which idle checker heads for which goal. A poor choice here only costs time, since it's
// the session that makes sure of a goal's assumptions.
//
// Each checker occupies the contexts on the way to its destination. Work opens up wherever a
// waiting goal, or a branch that nobody occupies, hangs from an occupied context. A checker that
// holds that context just takes the work. Any other has to repeat loads that someone else has done,
// so it goes only if that saves enough waiting.
import ./backlog { Backlog }
import ./protocol { Request }
import ./timings { Timings }
import ./tree { ContextId, GoalId, Tree, root }

// How many seconds of waiting a second of reloading has to save.
pub type ReloadWeight = Int where it >= 0

// One checker. It's idle if it has no request, and isn't running if it has no destination either.
pub data Position {
  held: [ContextId],
  destination: ContextId?,
  request: Request? = none,
  elapsed: Duration = 0s,
}

pub data Situation {
  goals: read Tree,
  backlog: read Backlog,
  timings: read Timings,
  positions: [Position],
  barred: [ContextId],  // contexts that keep failing to load, which are left to their holders
  reload_weight: ReloadWeight,
}

pub data Assignment { position: Size, goal: GoalId }

// The checkers that occupy one context.
type Crowd {
  size: Size = 0,
  residents: Size = 0,             // how many have this very context as their destination
  arriving: Size = 0,              // how many of those are still on their way
  open_descendants: Size = 0,      // how many deeper contexts with waiting goals they occupy
  first_free: Duration = forever,  // how long until one of them can begin a goal
}

// Work that hangs from `context`, and how long it would wait without help. It's contested if
// there's already a checker on the way for each goal.
type Opening { context: ContextId, goal: GoalId, wait: Duration, is_contested: Bool }

// What it takes to reach an opening. Less is better, and reloading matters most.
type Price { reloading: Duration, reloads: Size, retracts: Size }

Price is Ordered

// Returns the cheapest move that's worth making, if there is one.
pub fn Situation.best_assignment(self) -> Assignment? {
  if @backlog.at(root).goal_count == 0 { return none }
  first_idle = try @positions.find_where(position => position.request is none)
  if @positions.all(position => position.destination is none) {
    return Assignment { position: first_idle, goal: @backlog.first_goal(root) }
  }

  load_times = @load_times()
  openings = @openings(@crowds(load_times))

  // Checkers that aren't running are all alike, so one stands for the rest.
  first_vacant = @positions.find_where(position => position.destination is none)
  var offers = List<(Price, Assignment)>()
  for index, position in @positions {
    if position.request is not none { continue }
    if position.destination is none and index != first_vacant { continue }
    for opening in openings {
      price = @price(position.held, opening.context, load_times)
      if @is_worthwhile(opening, price) {
        offers.push((price, Assignment { position: index, goal: opening.goal }))
      }
    }
  }

  (_, cheapest) = try offers.min_by(((price, _)) => price)
  cheapest
}

fn Situation.is_worthwhile(self, opening: Opening, price: Price) -> Bool {
  if price.reloads == 0 and not opening.is_contested { return true }
  reloaded = @goals.path(opening.context).last_items(price.reloads)
  if reloaded.any(context => @barred.has(context)) { return false }
  travel = @travel_time(price)
  opening.wait - travel > travel * @reload_weight
}

// How long each occupied context takes to load. A load that's running late shows that it's slower
// than predicted, so nobody hopes to overtake it by starting the same load.
fn Situation.load_times(self) -> Map<ContextId, Duration> {
  var times = Map<ContextId, Duration>()
  for position in @positions {
    destination = position.destination else continue
    for context in @goals.path(destination) {
      edit time = times.get_or_insert(context, @timings.predict(:load(context), @goals))
      if position.request == :load(context) {
        time = max(time, position.elapsed + @time_left(position))
      }
    }
  }

  times
}

// A request that's overdue is expected to take as long again as it has overrun. So the goals behind
// a stuck checker get help in the end, however slow their assumptions are.
fn Situation.time_left(self, position: Position) -> Duration {
  request = position.request else return 0s
  (@timings.predict(request, @goals) - position.elapsed).abs()
}

fn Situation.price(
  self,
  held: [ContextId],
  target: ContextId,
  load_times: Map<ContextId, Duration>,
) -> Price {
  path = @goals.path(target)
  var kept = 0
  while kept < held.size and kept < path.size and held[kept] == path[kept] { kept += 1 }

  var reloading = 0s
  for context in path[kept..] { reloading += load_times[context] }
  Price { reloading, reloads: path.size - kept, retracts: held.size - kept }
}

fn Situation.travel_time(self, price: Price) -> Duration {
  price.reloading + @timings.predict(:retract, @goals) * price.retracts
}

fn Situation.crowds(self, load_times: Map<ContextId, Duration>) -> Map<ContextId, Crowd> {
  var crowds = Map<ContextId, Crowd>()
  for position in @positions {
    destination = position.destination else continue
    held_next = if position.request is some(:load(next)) {
      @goals.path(next)
    } else {
      position.held
    }

    free_in = @time_left(position) + @travel_time(@price(held_next, destination, load_times))
    var newly_occupied = 0
    for context in reverse @goals.path(destination) {
      edit crowd = crowds.get_or_insert(context, Crowd {})
      crowd.size += 1
      crowd.first_free = min(crowd.first_free, free_in)
      crowd.open_descendants += newly_occupied
      if crowd.size == 1 and @backlog.at(context).goal_count > 0 { newly_occupied += 1 }
    }

    crowds[destination].residents += 1
    if position.request is some(:load(_) | :retract) { crowds[destination].arriving += 1 }
  }

  crowds
}

fn Situation.openings(self, crowds: Map<ContextId, Crowd>) -> List<Opening> {
  var openings = List<Opening>()
  for context, crowd in crowds {
    branch = @backlog.at(context)
    if branch.own_goals.first() is some(goal) {
      is_contested = branch.own_goals.size() <= crowd.arriving
      openings.push(Opening { context, goal, wait: @goal_wait(context, crowd), is_contested })
    }

    if branch.open_children.iter().first_where(child => not crowds.has(child)) is some(untouched) {
      wait = @branch_wait(context, crowd, untouched)
      openings.push(Opening {
        context,
        goal: @backlog.first_goal(untouched),
        wait,
        is_contested: false,
      })
    }
  }

  openings
}

// How long the last of a context's own goals waits to begin, if its crowd gets no help. Residents
// try those goals before going deeper. With no resident, they wait for all the deeper work.
fn Situation.goal_wait(self, context: ContextId, crowd: Crowd) -> Duration {
  if crowd.residents == 0 {
    return crowd.first_free + @work_left(context, crowd) / crowd.size
  }

  queued = max(@backlog.at(context).own_goals.size() - crowd.residents, 0)
  crowd.first_free + @timings.typical_goal(context) * queued / crowd.residents
}

// How long an untouched child may wait to be entered, if its parent's crowd gets no help. The work
// inside it doesn't count, since a helper would be no quicker at that. Counting it would have every
// checker replay the whole of a long chain of assumptions.
fn Situation.branch_wait(self, parent: ContextId, crowd: Crowd, child: ContextId) -> Duration {
  inside = @backlog.at(child)
  work_inside = @work(parent, inside.goal_count, inside.open_descendants + 1)
  crowd.first_free + (@work_left(parent, crowd) - work_inside) / crowd.size
}

fn Situation.work_left(self, context: ContextId, crowd: Crowd) -> Duration {
  branch = @backlog.at(context)
  @work(context, branch.goal_count, branch.open_descendants - crowd.open_descendants)
}

fn Situation.work(self, beneath: ContextId, goal_count: Int, load_count: Int) -> Duration {
  @timings.typical_goal(beneath) * goal_count + @timings.typical_load(beneath) * load_count
}
