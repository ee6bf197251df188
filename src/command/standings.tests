// The placings, their teams, and the members of those.
import json
import payouts { Share, Tournament }
import server/scenarios { CommandResult }
import ../main { with_tool }
import ./inputs { example }
import ./runs { printed_json, refusal, run_edited, run_json, run_statements, run_summary, words }

// The example, with an empty list for one team's members.
fn example_without_members(team: Str) -> Text {
  text = example()
  (_, some(from_team)) = text.cut_text(team) else panic("the team is in the example")
  (_, some(from_members)) = from_team.cut('[') else panic("the team has members")
  text.replace(from_members.cut(']').0, "")
}

test "a team whose members played no games is settled" with scenarios {
  with_tool(() => {
    var event = Tournament.from_json(example())
    for edit tiger in event.standings[0].teams[0].members { tiger.games = 0 }
    expect printed_json(json.encode(event)).totals.unallocated == 40_320_002
  })
}

test "a coach who has games shares in the games pot" with scenarios {
  with_tool(() => {
    input = example().replace(`"games": 0`, `"games": 10`)
    tigers = printed_json(input).settlement.placings[0].teams[0]
    expect tigers.statements[3].share == Share { fixed: 4_480_000, for_games: 14_400_001 }
    expect tigers.statements.map(each => each.payment)
      == [13_924_801, 6_739_200, 2_880_000, 18_256_961]
  })
}

test "with empty standings, the arena retains the pool and nobody has a statement" with scenarios {
  with_tool(() => {
    input = json.encode(Tournament { ..Tournament.from_json(example()), standings: [] })
    summary = words(run_summary(input))
    expect summary.contains(
      "Place Team Prize Fine Organization Members Unallocated Uncollected fine Where the pool goes"
    )
    expect summary.ends_with("Retained: unawarded prizes 112,000,003")
    expect run_statements(input) == CommandResult { exit_code: 0, stdout: "" }
  })
}

// Refusals

test "mistakes in the standings are refused" with scenarios {
  with_tool(() => {
    expect run_edited(`"place": 3`, `"place": 4`)
      == refusal("the standings have place 4 where place 3 comes next")
    expect run_edited(`"place": 3`, `"place": 3, "teams": [] }, { "place": 3`)
      == refusal(`"standings[2].teams": needs at least one team`)
    expect run_edited("Foxes", "Cranes") == refusal("Cranes is listed twice in the standings")
    expect run_edited("Frost", "Dawn") == refusal("Dawn is listed twice in Cranes")
  })
}

test "a team with no members is refused, even if nothing is left for them" with scenarios {
  with_tool(() => {
    no_tigers = example_without_members("Tigers")
    whole_cut = no_tigers.replace(`"organization_percent": 20`, `"organization_percent": 100`)
    for input in [no_tigers, whole_cut] {
      expect run_json(input)
        == refusal(`"standings[0].teams[0].members": needs at least one member`)
    }

    expect run_json(example_without_members("Magpies"))
      == refusal(`"standings[2].teams[1].members": needs at least one member`)
  })
}
