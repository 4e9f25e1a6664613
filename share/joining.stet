// Whether people can create their own accounts, or an admin has to invite each of them.
pub type Joining = open | by_invitation

pub const ask_for_invitation = "You need an invitation to join. Ask an admin for one."
