// Takes an esports prize pool through tied placings, fines, team contracts, withholding and
// transfer fees to each player's payment. Build a `Tournament`, or read one with `from_json`, and
// call its `settle`.

pub module

must only panic explicitly

import ./src/awards
import ./src/money
import ./src/names
import ./src/placing
import ./src/prizes
import ./src/repeated_names
import ./src/report/export
import ./src/report/statements
import ./src/report/summary
import ./src/roster
import ./src/statement
import ./src/team
import ./src/totals
import ./src/tournament
import ./src/withholding

pub type Won = money.Won
pub type Percent = money.Percent
pub type Name = names.Name

// What the arena supplies

pub type Tournament = tournament.Tournament
pub type Merchandise = prizes.Merchandise
pub type PlaceAmounts = prizes.PlaceAmounts
pub type PlacePercents = prizes.PlacePercents
pub type Award = awards.Award
pub type Winner = awards.Winner
pub type Placing = placing.Placing
pub type Teams = placing.Teams
pub type Team = team.Team
pub type Roster = roster.Roster
pub type Member = roster.Member
pub type Role = roster.Role
pub type Contract = roster.Contract
pub type Tables = withholding.Tables
pub type Table = withholding.Table
pub type Brackets = withholding.Brackets
pub type Bracket = withholding.Bracket
pub type RoundingUnit = withholding.RoundingUnit

// Where the money goes

pub type Settlement = tournament.Settlement
pub type Pool = prizes.Pool
pub type PlacingPayout = placing.PlacingPayout
pub type TeamPayout = team.TeamPayout
pub type AwardPayout = awards.AwardPayout
pub type WinnerPayout = awards.WinnerPayout
pub type Statement = statement.Statement
pub type Share = statement.Share
pub type Tax = withholding.Tax
pub type Totals = totals.Totals

// Why a tournament is refused

pub type ListedTwice = repeated_names.ListedTwice
pub type PoolTooLarge = prizes.PoolTooLarge
pub type PoolMismatch = prizes.PoolMismatch
pub type AwardMistake = awards.AwardMistake
pub type WrongPlace = tournament.WrongPlace
pub type UnknownResidence = team.UnknownResidence

// Reports

// The arena's view: where the pool came from, each team's part, and where all of it goes.
pub fn summary(settlement: Settlement) -> Text { summary.summary(settlement) }

// Everyone's statements, with a blank line between them.
pub fn all_statements(settlement: Settlement) -> Text { statements.all_statements(settlement) }

// One person's statement, or none if there's no such team or it has no such member.
pub fn statement_for(settlement: Settlement, team_name: Str, member_name: Str) -> Text? {
  statements.statement_for(settlement, team_name, member_name)
}

// The whole settlement and its totals, for other programs.
pub fn as_json(settlement: Settlement) -> Text { export.as_json(settlement) }
