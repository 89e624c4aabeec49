// The page says this of a correction that it has heard of, and the server of one that it hasn't.
pub const corrected_while_rating =
  "This job was corrected while you were rating it. Check it, and then save again."
