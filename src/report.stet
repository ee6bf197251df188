// Writes a settlement out, for people and for other programs.
import json { Json }
import printf
import ./awards { AwardPayout }
import ./columns
import ./money { Percent }
import ./names
import ./people { Person, is_same_person }
import ./placing { PlacingPayout }
import ./statement { Statement }
import ./team { TeamPayout }
import ./totals { Totals }
import ./tournament { Settlement }
import ./winnings { Part, Winnings }

data Export { settlement: Settlement, totals: Totals }

Export is Json

pub fn as_json(settlement: Settlement) -> Text {
  encoded = json.encode(Export { settlement, totals: Totals(settlement) })
  json.pretty(escape_unsafe_chars(encoded)) + "\n"
}

// JSON allows some characters in a string that would still break a line or control the terminal.
fn escape_unsafe_chars(compact_json: Str) -> Text {
  var escaped = ""
  for char in compact_json.chars {
    if char.is_unsafe_to_print() {
      for unit in "{char}".to_utf16() { escaped.add("\\u{unit.hex(4)}") }
    } else {
      escaped.push_char(char)
    }
  }

  escaped
}

// The arena's view: where the pool came from, each team's part, and where all of it goes.
pub fn summary(settlement: Settlement) -> Text {
  pool = settlement.pool
  totals = Totals(settlement)
  sources = amounts([
    ("Base prize", pool.base_prize),
    ("From merchandise", pool.from_merchandise),
    ("Pool", pool.total),
  ])

  var destinations: List<(Text, Int)> = [
    ("Paid to players and coaches", totals.to_members),
    ("Paid to organizations", totals.to_organizations),
    ("Withheld: income tax", totals.income_tax),
    ("Withheld: local tax", totals.local_tax),
    ("Retained: fines", totals.fines),
    ("Retained: unallocated games pots", totals.unallocated),
    ("Retained: unawarded prizes", totals.unawarded),
  ]

  if totals.transfer_fees > 0 {
    destinations.push(("Retained: transfer fees", totals.transfer_fees))
  }

  awards = if settlement.awards.is_empty() { "" } else { award_table(settlement.awards) + "\n" }
  heading("{settlement.name}: prize payouts, in won")
    + "{sources}\n{team_table(settlement.placings)}\n{awards}Where the pool goes\n"
    + amounts(destinations)
}

fn team_table(placings: [PlacingPayout]) -> Text {
  var rows: List<List<Text>> = [
    [
      "Place", "Team", "Prize", "Fine", "Organization", "Members", "Unallocated",
      "Uncollected fine",
    ],
  ]

  for placing in placings {
    for team in placing.teams {
      figures: List<Int> = [
        team.prize,
        team.fine_collected,
        team.organization_cut,
        team.roster_total - team.unallocated,
        team.unallocated,
        team.fine_uncollected,
      ]

      rows.push([places(placing), team.name] + figures.map(figure => figure.with_commas()))
    }
  }

  columns.lay_out(rows, [:left, :left, :right, :right, :right, :right, :right, :right])
}

fn award_table(awards: [AwardPayout]) -> Text {
  var rows: List<List<Text>> = [["Award", "Team", "Winner", "Amount"]]
  for award in awards {
    if award.winners.is_empty() {
      rows.push([award.name, "", "not awarded", award.amount.with_commas()])
    }

    for winner in award.winners {
      rows.push([award.name, winner.team, winner.name, winner.amount.with_commas()])
    }
  }

  columns.lay_out(rows, [:left, :left, :left, :right])
}

// Everyone's statements, with a blank line between them.
pub fn all_statements(settlement: Settlement) -> Text {
  winnings = Winnings(settlement.awards)
  var pages = List<Text>()
  for placing in settlement.placings {
    for team in placing.teams {
      for statement in team.statements {
        pages.push(statement_page(settlement.name, placing, team, statement, winnings))
      }
    }
  }

  pages.join("\n")
}

pub fn statement_for(settlement: Settlement, team_name: Str, member_name: Str) -> Text? {
  spec wanted = Person { team: team_name, name: member_name }

  // Everyone can be found, and nobody is given someone else's statement.
  claim (result is not none) == any placing in settlement.placings {
    any team in placing.teams {
      any statement in team.statements { is_same_person(team.person(statement), wanted) }
    }
  }

  claim if result is some(page) {
    any placing in settlement.placings {
      any team in placing.teams {
        any statement in team.statements {
          is_same_person(team.person(statement), wanted)
            and page == statement_page(
              settlement.name,
              placing,
              team,
              statement,
              Winnings(settlement.awards),
            )
        }
      }
    }
  }

  for placing in settlement.placings {
    for team in placing.teams {
      if not is_same_name(team.name, team_name) { continue }
      statement = team.statements.first_where(each => is_same_name(each.member.name, member_name))
        else continue
      return statement_page(settlement.name, placing, team, statement, Winnings(settlement.awards))
    }
  }

  none
}

fn is_same_name(a: Str, b: Str) -> Bool { names.key(a) == names.key(b) }

// A page is meant for one person, so it names no teammate and lists no teammate's payment.
fn statement_page(
  event: Str,
  placing: PlacingPayout,
  team: TeamPayout,
  statement: Statement,
  winnings: Winnings,
) -> Text {
  proved require winnings.parts(team.person(statement)).sum(part => part.amount)
    == statement.share.awards

  // The amounts on the page are this person's, and are the ones that were proved to add up.
  claim result.ends_with(
    amounts(statement_lines(team, statement, winnings.parts(team.person(statement))))
  )

  member = statement.member
  won = winnings.parts(Person { team: team.name, name: member.name })
  finish = (if placing.teams.size == 1 { "place " } else { "tied for places " }) + places(placing)
  heading("{event}: statement for {member.name}, in won")
    + heading("{team.name} ({finish}), {member.role.name}, tax residence {member.residence}")
    + retained_pot_line(team)
    + amounts(statement_lines(team, statement, won))
}

// Without this line, the pot would seem to have gone to the person's teammates.
fn retained_pot_line(team: TeamPayout) -> Text {
  if team.unallocated == 0 { return "" }
  pot = team.unallocated.with_commas()
  "No games count on this team, so the arena retains its games pot of {pot}.\n"
}

// Says that the last line is the total of those above it.
spec fn adds_up(lines: [(Text, Int)]) -> Bool {
  lines.last() is some((_, total)) and lines[..lines.size - 1].sum(((_, amount)) => amount) == total
}

fn statement_lines(team: TeamPayout, statement: Statement, won: [Part]) -> List<(Text, Int)> {
  proved require won.sum(part => part.amount) == statement.share.awards

  // Someone who checks their statement with a calculator finds no won missing.
  spec before_tax = 6 + won.size
  claim result.size == 10 + won.size + if statement.transfer_fee > 0 { 1 } else { 0 }
  claim adds_up(result[..4])
    and adds_up(result[4..before_tax + 1])
    and adds_up(result[before_tax..])
  claim result[0].1 == team.prize and result[result.size - 1].1 == statement.payment
  claim every i, part in won { result[6 + i].1 == part.amount }
  claim if statement.transfer_fee > 0 { result[result.size - 2].1 == -statement.transfer_fee }

  Statement { member, share, tax, transfer_fee, payment } = statement
  games = Int(member.games).with_noun("game", "games")
  from_team: List<(Text, Int)> = [
    ("Team prize", team.prize),
    ("Team fine", -team.fine_collected),
    ("Organization's cut", -team.organization_cut),
    ("For players and coaches", team.roster_total),
    ("Your fixed share, {percent_text(member.contract.fixed_percent)}", share.fixed),
    ("Your share for {games} at {percent_text(member.contract.game_percent)}", share.for_games),
  ]

  from_awards: List<(Text, Int)> = won.map(part => ("Your award, {part.award}", part.amount))
  var to_payment: List<(Text, Int)> = [
    ("Your share before tax", share.fixed + share.for_games + share.awards),
    ("Income tax withheld", -tax.income),
    ("Local tax withheld", -tax.local),
  ]

  if transfer_fee > 0 { to_payment.push(("Transfer fee", -transfer_fee)) }
  to_payment.push(("Your payment", payment))

  // This makes it quick to prove that the page adds up, with the fee's line or without it.
  prove adds_up(to_payment)
  from_team + from_awards + to_payment
}

// Names come from the input, and mustn't be able to forge a line or control the terminal.
fn heading(text: Str) -> Text { printf.replace_control_chars(text) + "\n" }

fn amounts(rows: [(Text, Int)]) -> Text {
  cells: List<List<Text>> = rows.map(((label, amount)) => ["  {label}", amount.with_commas()])
  columns.lay_out(cells, [:left, :right])
}

// The places that the teams occupy, such as 2 or 3-4.
fn places(placing: PlacingPayout) -> Text {
  last = i128(placing.place) + placing.teams.size - 1
  if last == placing.place { "{last}" } else { "{placing.place}-{last}" }
}

fn percent_text(percent: Percent) -> Text { "{percent.text().without_trailing_zeros()}%" }
