// Returns an empty list, as it is once so many firings have been taken.
pub fn after_taking(count: u32) -> Firings { Firings { first_number: count } }
