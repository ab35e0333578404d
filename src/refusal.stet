// Why an order gets no picture, and the exit code that says so.

pub data Refusal { exit_code: u8, message: Text }

// The order can't be filled as it stands.
pub fn bad_order(take message: Text) -> Refusal { Refusal { exit_code: 2, message } }

// Nothing is wrong with the order, but the search didn't fill it.
pub fn no_cells(take message: Text) -> Refusal { Refusal { exit_code: 1, message } }
