// Who may do what. Everyone who's signed in may read everything.

// The server library's role for an admin. Admins manage people, and have no part in releases.
pub const admin_role = 1
