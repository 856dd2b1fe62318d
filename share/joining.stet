// Whether people can create their own accounts. Riders don't need one, and the team is invited.
pub const anyone_may_join = false
