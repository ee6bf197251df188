import ./awards { Winner }
import ./money { Percent }
import ./samples { final_of, flat_table, player, team_of }

test "one team's terms change no other team's payout" (fine: Won, cut: Percent, member: Member) {
  var event = final_of([(1, 1), (2, 3), (5, 1)])
  event.withholding[member.residence] = flat_table(20)
  var expected = event.settle()

  event.standings[1].teams[1] = team_of("Tigers", [member], fine, cut)

  changed = event.settle()
  expected.placings[1].teams[1] = changed.placings[1].teams[1]
  expect changed == expected
}

test "a winner has all of an award, whatever their terms, and no namesake has any" (
  amount: u32,
  fine: Won,
  cut: Percent,
  member: Member,
) {
  var event = final_of([(1, 1), (2, 2)])
  event.base_prize += amount
  event.awards = [Award { name: "MVP", amount, winners: [] }]
  event.withholding[member.residence] = flat_table(20)
  members: List<Member> = [player("Frost"), Member { ..member, name: "Dawn" }]
  event.standings[1].teams[1] = team_of("Tigers", members, fine, cut)
  var expected = event.settle()

  event.awards[0].winners = [Winner { team: "Tigers", name: "Dawn" }]
  changed = event.settle()
  (before, after) = (expected.placings[1].teams[1], changed.placings[1].teams[1])
  dawn = after.statements[1]
  expect dawn.payment + dawn.tax.income
    == before.statements[1].payment + before.statements[1].tax.income + amount
  expect (after.organization_cut, after.statements[0])
    == (before.organization_cut, before.statements[0])

  expected.placings[1].teams[1] = after
  expect changed.placings == expected.placings
}
