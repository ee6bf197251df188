{
  "name": "Seoul Winter Final",
  "base_prize": 100000000,
  "merchandise": { "sales": 48000012, "percent": 25 },
  "place_percents": [50, 25, 15, 10],
  "withholding": {
    "KR": { "brackets": [{ "income_percent": 3, "local_percent": 0.3 }], "round_down_to": 10 },
    "US": { "brackets": [{ "income_percent": 20, "local_percent": 2 }], "round_down_to": 10 },
    "VN": {
      "brackets": [
        { "income_percent": 0 },
        { "over": 3000000, "income_percent": 20, "local_percent": 2 }
      ]
    }
  },
  "standings": [
    { "place": 1, "teams": [
      { "name": "Tigers", "organization_percent": 20, "members": [
        { "name": "하늘", "role": "player", "residence": "KR", "games": 10 },
        { "name": "Echo", "role": "player", "residence": "US", "games": 6 },
        { "name": "Minh", "role": "substitute", "residence": "VN", "games": 4,
          "contract": { "game_percent": 50 } },
        { "name": "Park", "role": "coach", "residence": "KR", "games": 0,
          "contract": { "fixed_percent": 10 } }
      ] }
    ] },
    { "place": 2, "teams": [
      { "name": "Cranes", "fine": 3000000, "organization_percent": 30, "members": [
        { "name": "Dawn", "role": "player", "residence": "KR", "games": 10,
          "contract": { "fixed_percent": 12.5 } },
        { "name": "Frost", "role": "player", "residence": "KR", "games": 10 }
      ] }
    ] },
    { "place": 3, "teams": [
      { "name": "Foxes", "organization_percent": 0, "members": [
        { "name": "Bolt", "role": "player", "residence": "US", "games": 5 },
        { "name": "Linh", "role": "player", "residence": "VN", "games": 5 }
      ] },
      { "name": "Magpies", "fine": 15000000, "organization_percent": 25, "members": [
        { "name": "Nova", "role": "player", "residence": "KR", "games": 5 },
        { "name": "Sage", "role": "player", "residence": "KR", "games": 5 }
      ] }
    ] }
  ]
}
