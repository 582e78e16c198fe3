// The page says this if it had heard of the change before the chef pressed, and the server if not.
pub const seats_changed = "Who is seated has just changed. Take a look, and try again."
