import ./samples { players, team_of }

const final_standings: List<Placing> = [
  Placing { place: 1, teams: [team_of("Tigers", players(["Echo", "Kim"]))] },
  Placing {
    place: 2,
    teams: [team_of("Cranes", players(["Dawn"])), team_of("Red Foxes", players(["Kim"]))],
  },
]

const echo = Winner { team: "Tigers", name: "Echo" }

fn mvp(amount: Won, winners: [Winner]) -> Award { Award { name: "MVP", amount, winners } }

test "winners keep their own order, and the odd won go to the first of them" {
  winners = [Winner { team: "Cranes", name: "Dawn" }, Winner { team: "Tigers", name: "Kim" }, echo]
  expect pay([mvp(101, winners)], final_standings)[0].winners == [
    WinnerPayout { team: "Cranes", name: "Dawn", amount: 34 },
    WinnerPayout { team: "Tigers", name: "Kim", amount: 34 },
    WinnerPayout { team: "Tigers", name: "Echo", amount: 33 },
  ]
}

test "a winner is found however the names are typed, and is spelled as in the standings" {
  typed = Winner { team: "red\u{3000} FOXES ", name: " k\u{200b}im" }
  expect pay([mvp(5, [typed])], final_standings)[0].winners
    == [WinnerPayout { team: "Red Foxes", name: "Kim", amount: 5 }]
}

test "one name in two teams is two winners" {
  kims = [Winner { team: "Tigers", name: "Kim" }, Winner { team: "Red Foxes", name: "Kim" }]
  expect pay([mvp(1, kims)], final_standings)[0].winners.map(winner => winner.amount) == [1, 0]
}

test "a winner who isn't on that team is refused, even for an award of nothing" {
  stranger = each(
    Winner { team: "Cranes", name: "Echo" },
    Winner { team: "Owls", name: "Echo" },
    Winner { team: "Tigers", name: "" },
    Winner { team: "Tiger", name: "sEcho" },
  )

  expect pay([mvp(0, [echo, stranger])], final_standings) fails AwardMistake.unknown_winner(
    "MVP",
    _,
  )
}

test "a person may win two awards, but not one of them twice" {
  rookie = Award { name: "Rookie", amount: 1, winners: [echo] }
  expect pay([mvp(1, [echo]), rookie], final_standings).size == 2
  expect pay(
    [mvp(1, [echo, Winner { team: "TIGERS", name: "echo " }])],
    final_standings,
  ) fails AwardMistake.repeated_winner("MVP", Winner { team: "TIGERS", name: "echo " })
}

test "two awards of one name are refused, however it's typed" {
  again = Award { name: " m\u{200b}vp", amount: 1, winners: [] }
  expect pay([mvp(1, [echo]), again], final_standings) fails AwardMistake.repeated_award(
    " m\u{200b}vp"
  )
}
