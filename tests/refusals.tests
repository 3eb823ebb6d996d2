// A helper for the tests of what an error says.

// Returns the text of the error that a call fails with, or none if it succeeds.
pub fn refusal_of<T, E: Shown>(call: fn() -> T fails E) -> Text? {
  _ = call() catch e { return "{e}" }
  none
}
