// The example, and the edits of it that several files of tests need. They edit its text, since a
// `Tournament` can't hold most of the mistakes that the command has to refuse.
import json
import payouts { Member, Tournament }

const example_bytes: [u8] = embed "../../examples/final.json"

pub fn example() -> Text { example_bytes.utf8() else panic("the example is UTF-8") }

pub const example_percents = `"place_percents": [50, 25, 15, 10]`

// The example, with another base prize, and these fields in place of its percents.
pub fn example_with(base_prize: Int, fields: [Str]) -> Text {
  example().replace("100000000", "{base_prize}").replace(example_percents, fields.join(", "))
}

pub fn award(name: Str, amount: Int, winners: [(Str, Str)]) -> Text {
  listed =
    winners.map(((team, person)) => json.object().put("team", team).put("name", person).finish())
  "\{\"name\": {json.quote(name)}, \"amount\": {amount}, \"winners\": [{listed.join(", ")}]}"
}

pub fn awards_field(awards: [Text]) -> Text { "\"awards\": [{awards.join(", ")}]" }

pub fn example_with_awards(base_prize: Int, awards: [Text]) -> Text {
  example_with(base_prize, [example_percents, awards_field(awards)])
}

// The input, with a transfer fee in one residence's table.
pub fn with_fee(input: Str, residence: Str, fee: Str) -> Text {
  input.replace("\"{residence}\": \{", "\"{residence}\": \{ \"transfer_fee\": {fee},")
}

// Echo takes the first name, and a copy of Echo's row is added to the Tigers with the second.
pub fn example_with_pair(first: Str, second: Str) -> Text {
  var event = Tournament.from_json(example())
  members = event.standings[0].teams[0].members
  event.standings[0].teams[0].members = members + [Member { ..members[1], name: "Twin" }]
  json.encode(event).replace(`"Echo"`, json.quote(first)).replace(`"Twin"`, json.quote(second))
}
