// The page says this if it had heard of the change before the cook pressed, and the server if not.
pub const terms_changed = "The chef has changed this meal. Look it over, and bid again."
