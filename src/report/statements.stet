// Writes each person's statement as a page of text, and finds one person's by name.
import ../money { Percent }
import ../names
import ../people { Person, is_same_person }
import ../placing { PlacingPayout }
import ../statement { Statement }
import ../team { TeamPayout }
import ../tournament { Settlement }
import ../winnings { Part, Winnings }
import ./layout { amounts, heading, places }

// Everyone's statements, with a blank line between them.
pub fn all_statements(settlement: Settlement) -> Text {
  winnings = Winnings(settlement.awards)
  var pages = List<Text>()
  for placing in settlement.placings {
    for team in placing.teams {
      for statement in team.statements {
        pages.push(statement_page(settlement.name, placing, team, statement, winnings))
      }
    }
  }

  pages.join("\n")
}

pub fn statement_for(settlement: Settlement, team_name: Str, member_name: Str) -> Text? {
  spec wanted = Person { team: team_name, name: member_name }

  // Everyone can be found, and nobody is given someone else's statement.
  claim (result is not none) == any placing in settlement.placings {
    any team in placing.teams {
      any statement in team.statements { is_same_person(team.person(statement), wanted) }
    }
  }

  claim if result is some(page) {
    any placing in settlement.placings {
      any team in placing.teams {
        any statement in team.statements {
          is_same_person(team.person(statement), wanted)
            and page == statement_page(
              settlement.name,
              placing,
              team,
              statement,
              Winnings(settlement.awards),
            )
        }
      }
    }
  }

  for placing in settlement.placings {
    for team in placing.teams {
      if not is_same_name(team.name, team_name) { continue }
      statement = team.statements.first_where(each => is_same_name(each.member.name, member_name))
        else continue
      return statement_page(settlement.name, placing, team, statement, Winnings(settlement.awards))
    }
  }

  none
}

fn is_same_name(a: Str, b: Str) -> Bool { names.key(a) == names.key(b) }

// A page is meant for one person, so it names no teammate and lists no teammate's payment.
fn statement_page(
  event: Str,
  placing: PlacingPayout,
  team: TeamPayout,
  statement: Statement,
  winnings: Winnings,
) -> Text {
  proved require winnings.parts(team.person(statement)).sum(part => part.amount)
    == statement.share.awards

  // The amounts on the page are this person's, and are the ones that were proved to add up.
  claim result.ends_with(
    amounts(statement_lines(team, statement, winnings.parts(team.person(statement))))
  )

  member = statement.member
  won = winnings.parts(Person { team: team.name, name: member.name })
  finish = (if placing.teams.size == 1 { "place " } else { "tied for places " }) + places(placing)
  heading("{event}: statement for {member.name}, in won")
    + heading("{team.name} ({finish}), {member.role.name}, tax residence {member.residence}")
    + retained_pot_line(team)
    + amounts(statement_lines(team, statement, won))
}

// Without this line, the pot would seem to have gone to the person's teammates.
fn retained_pot_line(team: TeamPayout) -> Text {
  if team.unallocated == 0 { return "" }
  pot = team.unallocated.with_commas()
  "No games count on this team, so the arena retains its games pot of {pot}.\n"
}

spec fn with_total(figures: [Int]) -> [Int] { figures + [figures.sum()] }

fn statement_lines(team: TeamPayout, statement: Statement, won: [Part]) -> List<(Text, Int)> {
  proved require won.sum(part => part.amount) == statement.share.awards

  spec to_roster = [team.prize, -team.fine_collected, -team.organization_cut]
  spec earnings = [statement.share.fixed, statement.share.for_games] + won.map(part => part.amount)
  spec taxes = [-statement.tax.income, -statement.tax.local]
  spec fee = if statement.transfer_fee > 0 { [-statement.transfer_fee] } else { [] }

  // Someone who checks their statement with a calculator finds no won missing.
  claim result.map(((_, amount)) => amount)
    == with_total(to_roster) + earnings + with_total([earnings.sum()] + taxes + fee)
  claim result.last() is some((_, paid)) and paid == statement.payment

  Statement { member, share, tax, transfer_fee, payment } = statement
  games = Int(member.games).with_noun("game", "games")
  from_team: List<(Text, Int)> = [
    ("Team prize", team.prize),
    ("Team fine", -team.fine_collected),
    ("Organization's cut", -team.organization_cut),
    ("For players and coaches", team.roster_total),
    ("Your fixed share, {percent_text(member.contract.fixed_percent)}", share.fixed),
    ("Your share for {games} at {percent_text(member.contract.game_percent)}", share.for_games),
  ]

  from_awards: List<(Text, Int)> = won.map(part => ("Your award, {part.award}", part.amount))
  var to_payment: List<(Text, Int)> = [
    ("Your share before tax", share.fixed + share.for_games + share.awards),
    ("Income tax withheld", -tax.income),
    ("Local tax withheld", -tax.local),
  ]

  if transfer_fee > 0 { to_payment.push(("Transfer fee", -transfer_fee)) }
  to_payment.push(("Your payment", payment))
  from_team + from_awards + to_payment
}

fn percent_text(percent: Percent) -> Text { "{percent.text().without_trailing_zeros()}%" }
