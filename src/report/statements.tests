import ../samples { final_won_by, player, team_of }
import ../tournament { Tournament }

// The figure that ends the page's line with this beginning, if it has one.
fn figure(page: Str, beginning: Str) -> Int? {
  lines = page.lines()
  line = try lines.first_where(each => each.starts_with(beginning))
  (try line.cut_last(' ').1).trim_suffix(".").replace(",", "").to_int()
}

data Terms { has_played: Bool, has_rate: Bool, has_fixed_share: Bool }
type TeamTerms = List<Terms> where 1 <= it.size <= 4

test "a team's statements account for all that's for its players and coaches" (
  terms: TeamTerms,
  base_prize: u32,
  fine: u16,
) {
  members = List.filled_by(
    terms.size,
    i => player(
      "Member {i}",
      games: if terms[i].has_played { 3 } else { 0 },
      fixed_percent: if terms[i].has_fixed_share { 25 } else { 0 },
      game_percent: if terms[i].has_rate { 50 } else { 0 },
    ),
  )

  foxes = team_of("Foxes", members, fine, organization_percent: 10)
  settlement = Tournament { ..final_won_by(foxes), base_prize, place_percents: [100] }.settle()

  pages = members.filter_map(member => statement_for(settlement, "Foxes", member.name))
  shared = pages.sum(page => figure(page, "  Your share before tax") else panic("it has a share"))
  for page in pages {
    total = figure(page, "  For players and coaches") else panic("it has the team's total")
    expect figure(page, "No games count") == if total == shared { none } else { total - shared }
  }
}
