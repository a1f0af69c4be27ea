// Each account has one role, which is saved as its rank (`user.role`). Each role includes the ones
// below it. An export that takes `Staff` in place of `User` is only for editors.

pub type Role = viewer | marketer | editor

// The gaps are for roles that are added later, since a saved rank can't change its meaning.
pub table Role.rank(self) -> Int {
  :viewer   => 0
  :marketer => 2
  :editor   => 5
}

// The claims about who may do what compare ranks, so they'd still be true if two roles shared one.
claim Role.viewer.rank() < Role.marketer.rank() < Role.editor.rank()

pub fn with_rank(rank: Int) -> Role {
  Role.all.filter(role => role.rank() <= rank).max_by(role => role.rank()) else :viewer
}
