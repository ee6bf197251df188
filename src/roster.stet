// Divides a team's money among its players and coaches, by their contracts and games.
import ./money { Percent, Won, is_proportional, whole }
import ./names { Name }

// A role only appears on statements. It's the contract that decides the share.
pub type Role = player | substitute | coach

pub data Contract {
  // This part of the roster's money is the member's, whatever they played.
  fixed_percent: Percent = 0,
  // How much each of the member's games counts toward the games pot, such as 50 for a substitute.
  game_percent: Percent = 100,
}

pub data Member {
  name: Name,
  role: Role,
  residence: Text,
  games: u32,
  contract: Contract = Contract {},
}

// If a team's members were left out by mistake, the arena would keep their money.
pub type Roster = List<Member>
  where it.size > 0, "needs at least one member",
    fixed_units(it) <= whole, "the fixed percents add up to more than 100"

fn fixed_units(members: [Member]) -> i128 {
  members.sum(member => i128(member.contract.fixed_percent.units))
}

fn Member.game_weight(self) -> Int { Int(@games) * @contract.game_percent.units }

// What a member's contract gives them of the team's money.
pub data ContractShare { fixed: Won, for_games: Won }

pub data Division {
  shares: List<ContractShare>,  // One for each member, in the roster's order.
  games_pot: Won,               // What the fixed shares leave.
  unallocated: Won,             // The games pot if nobody's games count, and otherwise 0.
}

// Says that each member has their fixed percent of the amount, and their games' part of the rest.
pub spec fn follows_contracts(division: Division, amount: Int, members: [Member]) -> Bool {
  all_games = members.sum(member => member.games * member.contract.game_percent.units)
  division.shares.size == members.size
    and division.games_pot == amount - division.shares.sum(share => share.fixed)
    and division.unallocated == (if all_games == 0 { division.games_pot } else { 0 })
    and every i, member in members {
      share = division.shares[i]
      own_games = member.games * member.contract.game_percent.units
      is_proportional(share.fixed, amount, member.contract.fixed_percent.units, whole)
        and if all_games == 0 {
          share.for_games == 0
        } else {
          is_proportional(share.for_games, division.games_pot, own_games, all_games)
        }
    }
}

pub fn divide(amount: Won, members: Roster) -> Division {
  claim result.shares.sum(share => share.fixed + share.for_games) + result.unallocated == amount
  claim follows_contracts(result, amount, members)

  // The arena keeps the games pot only if nobody's games count.
  spec any_games_count = members.any(each => each.games > 0 and each.contract.game_percent > 0)
  claim result.unallocated == if any_games_count { 0 } else { result.games_pot }

  // The games pot is the last share of the first split, so it's empty if the fixed ones make 100%.
  fixed_weights = members.map(member => member.contract.fixed_percent.units)
  fixed = money.split(amount, fixed_weights + [Int(whole - fixed_units(members))])
  games_pot = fixed[members.size]

  game_weights = members.map(member => member.game_weight())
  has_games = game_weights.any(weight => weight > 0)
  for_games = if has_games {
    money.split(games_pot, game_weights)
  } else {
    List.filled(members.size, Won(0))
  }

  var shares = List<ContractShare>()
  for i in 0..members.size {
    invariant shares.size == i
    invariant every j, share in shares {
      share.fixed == fixed[j] and share.for_games == for_games[j]
    }

    invariant shares.sum(share => share.fixed) == fixed[..i].sum()
    invariant shares.sum(share => share.fixed + share.for_games)
      == fixed[..i].sum() + for_games[..i].sum()

    shares.push(ContractShare { fixed: fixed[i], for_games: for_games[i] })
  }

  Division { shares, games_pot, unallocated: if has_games { 0 } else { games_pot } }
}
