// Who may do what. Everyone who is signed in may read the plan, and an export that takes `Staff` is
// only for planners and admins.
