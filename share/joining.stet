// Whether people can create their own accounts. A critic list is a publicist's stock in trade, so
// a publicist has to invite each of them.
pub const anyone_may_join = false
