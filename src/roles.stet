// Each account has one role, which is saved as its rank (`user.role`). An export that takes `Staff`
// in place of `User` refuses anyone who isn't a chef.

pub table Role | label: Str {
  newcomer     | "Newcomer"
  diner        | "Diner"
  cook         | "Cook"
  sous_chef    | "Sous chef"
  head_chef    | "Head chef"
}

// The gaps are for roles that are added later, since a saved rank can't change its meaning.
pub table Role.rank(self) -> Int {
  :newcomer  => 0
  :diner     => 10
  :cook      => 20
  :sous_chef => 30
  :head_chef => 40
}

pub fn with_rank(rank: Int) -> Role {
  Role.all.filter(role => role.rank() <= rank).max_by(role => role.rank()) else :newcomer
}

pub fn is_let_in(rank: Int) -> Bool { rank >= Role.diner.rank() }
pub fn is_cook(rank: Int) -> Bool { rank == Role.cook.rank() }
pub fn is_chef(rank: Int) -> Bool { rank >= Role.sous_chef.rank() }

// The rules and the mutations both use those three, so only this would notice a slip in one.
claim every role: Role {
  is_let_in(role.rank()) == (role is not :newcomer)
    and is_cook(role.rank()) == (role is :cook)
    and is_chef(role.rank()) == (role is :sous_chef | :head_chef)
}
