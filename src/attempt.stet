// Holds the outcome of a step that's taken early, so that its failure can be reported in its turn.

pub type Attempt<T, E> = done(T) | failed(E)

pub fn Attempt.of<T: Owned, E>(step: fn() -> T fails E) -> Attempt<T, E> {
  :done(step() catch e { return :failed(e) })
}

// Returns or fails as the step did.
pub fn Attempt.finish(take self) -> T fails E {
  match take self {
    :done(value) => value
    :failed(e) => fail e
  }
}
