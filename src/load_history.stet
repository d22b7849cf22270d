// How the tries to load each assumption have gone. A start counts as a load of the root.
import ./dispatcher { SlotId }
import ./tree { ContextId }

type Tries {
  faults: Size = 0,             // in a row, since the latest `ok`
  loaded_at: Duration? = none,  // when that `ok` came

  // The faults that each slot's latest `ok` cleared, if it cleared any, in case it's taken back.
  cleared: Map<SlotId, Size> = Map(),
}

// `failing` lets each routing decision skip the thousands of contexts that have loaded well.
pub type LoadHistory { tries: Map<ContextId, Tries> = Map(), failing: Set<ContextId> = Set() }
  claim every context: ContextId {
    @failing.has(context) == (@tries.get(context) is some(tries) and tries.faults > 0)
  }

pub fn LoadHistory.new() -> LoadHistory { LoadHistory {} }

pub fn LoadHistory.faults(self, context: ContextId) -> Size { @tries.get(context)?.faults else 0 }

// The contexts that have failed more than `limit` times in a row.
pub fn LoadHistory.failing_more_than(self, limit: Int) -> List<ContextId> {
  @failing.keys().filter(context => @faults(context) > limit)
}

pub fn LoadHistory.has_loaded_since(self, context: ContextId, time: Duration) -> Bool {
  @tries.get(context)?.loaded_at is some(latest) and latest >= time
}

pub fn LoadHistory.note_ok(edit self, context: ContextId, slot: SlotId, now: Duration) {
  edit tries = @tries.get_or_insert(context, Tries {})
  tries.loaded_at = now
  if tries.faults > 0 {
    tries.cleared[slot] = tries.faults
  } else {
    _ = tries.cleared.swap_remove(slot)
  }

  @clear_faults(context)
}

// Restores the faults that this slot's latest `ok` cleared, since that load failed after all.
pub fn LoadHistory.take_back_ok(edit self, context: ContextId, slot: SlotId) {
  cleared = @tries.get(context)?.cleared.get(slot) else return
  @add_faults(context, cleared)
}

pub fn LoadHistory.note_fault(edit self, context: ContextId) { @add_faults(context, 1) }

fn LoadHistory.add_faults(edit self, context: ContextId, count: Size) {
  require count > 0

  @tries.get_or_insert(context, Tries {}).faults += count
  _ = @failing.add(context)
}

pub fn LoadHistory.clear_faults(edit self, context: ContextId) {
  if @failing.swap_remove(context) { @tries[context].faults = 0 }
}
