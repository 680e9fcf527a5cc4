// Lets another job hear of the loads, stores and calls that are met in finding what's sure.

import ./analysis { Analysis, ContextId, Effect }
import ./machine { Site }
import ./places { Place }
import ./program { Program, Span }
import ./spans { ByteSet }
import ./word { SymbolId }

// Each call that's followed gets a new listener, whose notes are passed to its caller's.
pub trait Listener {
  type Notes: Copy + Owned
  new() -> Self
  on_load(edit self, scope: Scope, point: Point, sources: [Place])
  on_store(edit self, scope: Scope, point: Point, targets: [Place])
  on_call(edit self, point: Point, callee: Self.Notes, edit budget: Budget) fails OutOfSteps
  notes(self) -> Self.Notes

  // The notes for a call that isn't followed, given all of its effects, and those that are sure.
  rough_notes(scope: Scope, callee: ContextId, possible: [Effect], sure: [Effect]) -> Self.Notes
}

// What's being looked at. Only the tracked globals have spans.
pub data Scope { program: read Program, analysis: read Analysis, tracked: Set<SymbolId> }

pub fn Scope.sure_span(self, place: Place) -> Span? {
  if @tracked.has(place.global()) { spans.exactly(@program, place) } else { none }
}

pub fn Scope.possible_span(self, place: Place) -> Span? {
  if @tracked.has(place.global()) { spans.around(@program, place) } else { none }
}

// An instruction that has been reached. Its call is sure to have stored the bytes of both sets.
pub data Point { context: ContextId, site: Site, common: read ByteSet, stored: read ByteSet }

pub fn Point.unstored(self, bytes: [Span]) -> List<Span> {
  bytes.flat_map(span => @common.gaps(span)).flat_map(gap => @stored.gaps(gap))
}

// The steps that have been taken, and the count at which the current routine runs out.
pub data Budget { steps: Int = 0, last_step: Int = 0 }

pub data OutOfSteps {}

pub fn Budget.spend(edit self, steps: Int) {
  @steps += steps
  if @steps > @last_step { fail OutOfSteps {} }
}

// For a caller that only wants what's sure.
pub data Nobody {}

pub Nobody is Listener {
  fn new() -> Nobody { Nobody {} }
  fn on_load(edit self, _scope: Scope, _point: Point, _sources: [Place]) {}
  fn on_store(edit self, _scope: Scope, _point: Point, _targets: [Place]) {}
  fn on_call(edit self, _point: Point, _callee: Nobody, edit _budget: Budget) {}
  fn notes(self) -> Nobody { Nobody {} }
  fn rough_notes(
    _scope: Scope,
    _callee: ContextId,
    _possible: [Effect],
    _sure: [Effect],
  ) -> Nobody {
    Nobody {}
  }
}
