// What the dispatcher knows of each checker, and of the slot that it runs in.
part of dispatcher

type Checker {
  session: Session,
  destination: ContextId,
  asked_at: Duration,
  sent_at: Duration,  // when the request had been written, which starts its time limit
  just_loaded: ContextId? = none,  // from the reply until the next plan
  had_rival: Bool = false,  // whether another process had the context when its last load began
}

// A slot is dying from a kill or a dismissal until the process is gone. Whatever it prints then is
// ignored, but it still takes up whatever its last context needs, such as a license or memory.
type Slot = vacant | running(Checker) | dying(ContextId)

// The deepest context that the checker holds or is loading.
fn Checker.reach(self) -> ContextId {
  if @session.pending is some(:load(context)) { return context }
  @session.held.last() else panic("a checker holds the root unless it's loading it")
}

// Whether the slot's process holds `context` or has begun to load it.
fn Slot.takes_up(self, context: ContextId, goals: Tree) -> Bool {
  reach = match self {
    :vacant => return false
    :running(checker) => checker.reach()
    :dying(last) => last
  }

  goals.path(reach).get(goals.path(context).size - 1) == context
}

// Whether the slot can be given a request.
fn Slot.is_free(self) -> Bool {
  self is :vacant or (self is :running(checker) and checker.session.pending is none)
}
