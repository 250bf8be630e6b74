// Whether people can create their own accounts. Anyone with an account can see who is in the office
// on which day, so a manager has to invite each of them.
pub const anyone_may_join = false
