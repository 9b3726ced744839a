import const_memory { Fault, Problem }

// What a call was refused for, or none if it wasn't.
pub fn problem_of<T: Owned>(call: fn() -> T fails Fault) -> Problem? {
  _ = call() catch fault { return fault.problem }
  none
}

pub fn message_of<T: Owned>(call: fn() -> T fails Fault) -> Text? {
  _ = call() catch fault { return "{fault}" }
  none
}
