# Tournament Prize Payouts

After an esports final, an arena has to pay teams whose players have different contracts and tax
residences. This Stet library works out those payments, in whole won. It builds the prize pool,
shares it among the places and individual awards, and takes out fines, each organization's cut, tax
and transfer fees. It then writes a summary for the arena, and a statement for each player and
coach. A small command drives it.

## Running it

Describe the tournament in a JSON file, as [examples/final.json](examples/final.json) does. From
this folder, build the command and ask for one person's statement:

    stet build
    tmp/main statement examples/final.json Tigers Minh

It prints this:

    Seoul Winter Final: statement for Minh, in won
    Tigers (place 1), substitute, tax residence VN
      Team prize                      56,000,002
      Team fine                                0
      Organization's cut             -11,200,000
      For players and coaches         44,800,002
      Your fixed share, 0%                     0
      Your share for 4 games at 50%    4,480,000
      Your share before tax            4,480,000
      Income tax withheld               -296,000
      Local tax withheld                 -29,600
      Your payment                     4,154,400

There are three other commands. `summary` prints the pool and where it goes, `statements` prints
everyone's statement, and `json` prints the whole settlement for other programs. A file named `-` is
standard input.

    tmp/main summary examples/final.json
    tmp/main statements examples/final.json
    tmp/main json - < examples/final.json

The command exits with 1 if it refuses the input or can't find the person, and says why. It exits
with 2 for a wrong command line or an unreadable file, and with 3 if any of its output was lost, as
to a full disk or a closed pipe.

## The input

Start from a copy of the example, whose tax rates are only illustrations. Amounts are whole won, from
0 to 2^63 - 1. Percents run from 0 to 100, with up to six decimal places. Every field is required
unless it's said to be optional, and an optional number is 0 unless another default is given.

### The tournament and its prizes

A tournament has a `name`, a `base_prize`, its `standings` and its `withholding` tables. The optional
`merchandise` gives the `sales`, and the `percent` of them that joins the pool.

Three fields say how the pool is shared:

- `place_percents` lists each place's percent, from first place down. They add up to 100. You can
  leave the field out if the next two use up the pool exactly.
- The optional `place_amounts` lists prizes that were announced in won, from first place down.
- The optional `awards` lists the individual awards. Each has a `name`, an `amount` and a list of
  `winners`, which may be empty. A winner is the `team` and `name` of a member in the standings.

Neither the percents nor the amounts may rise from one place to the next, and either list may be the
longer. This announces three prizes and an award in won, and gives the rest to the top two places:

    "place_amounts": [40000000, 25000000, 15000000],
    "place_percents": [70, 30],
    "awards": [
      { "name": "MVP", "amount": 5000000, "winners": [{ "team": "Tigers", "name": "Echo" }] }
    ],

### The standings

`standings` lists the placings from first to last. Each has a `place` and its `teams`, of which there
is one, or several in a tie. After two teams tie in place 3, the next place is 5.

A team has a `name`, the `organization_percent` that its organization keeps, an optional `fine`, and
a list of `members`, which can't be empty.

A member has a `name`, a tax `residence`, the number of `games` that they played, and a `role`, which
is `player`, `substitute` or `coach`. Their optional `contract` has two optional fields:

- `fixed_percent` is their part of the money for the team's members, whatever they played. A team's
  fixed percents add up to at most 100.
- `game_percent` says how much each of their games counts. It's 100 by default, even for a
  substitute.

### The withholding tables

`withholding` needs a table for each member's residence. A table lists its `brackets`, and each
bracket has an `income_percent`, an optional `local_percent`, and an optional `over`, which is the
amount where it starts. The first starts at 0, and the rest rise. Both rates apply to the person's
share, so Korea's 3.3% is 3 and 0.3.

A table also has three optional fields:

- `round_down_to` rounds each tax down to a multiple of that many won. It's 1 by default.
- `tax_free_up_to` is the threshold, which is the largest share that isn't taxed.
- `transfer_fee` is what the bank charges for a payment to that residence.

### Names

The name of a team, a member or an award can't be blank. No team or award can be listed twice, and
nor can a person in one team or one award. People are known only by name, which has three limits:

- One name in two teams is two people. A coach of both is taxed on each share by itself, with its own
  threshold and brackets, and pays two transfer fees. An award that lists them under both teams
  gives them two parts.
- Case makes no new name, and since the input doesn't give a name's language, `I`, `İ`, `ı` and `i`
  are one letter. Other accents count. So `Yılmaz` and `Yilmaz` are one name, while `Hòa` and `Hoà`
  are two, as are `Νίκος` and `ΝΙΚΟΣ`.
- Names that only look alike, as with full-width or Cyrillic letters, belong to different people or
  teams, and both are paid.

## How the money moves

1. The **pool** is the base prize and the share of merchandise sales, rounded down. All place amounts
   and awards come out of it first, won or not. A **place's prize** is its amount, plus its percent
   of the rest.
2. **Tied teams** share the prizes for the places that they occupy. Odd won go to those listed first.
3. A team's **fine** comes out of its prize, as far as the prize goes.
4. The **organization's cut** is its percent of what's left, rounded down. No tax or fee is taken
   from it.
5. Each member gets their **fixed percent** of the rest. What remains is the **games pot**, which is
   split in proportion to `games` times `game_percent`.
6. The winners of an **award** share it equally, and odd won go to those listed first in `winners`.
   Each part joins the winner's share from that team, and no fine, organization or teammate takes
   any.
7. **Tax** is withheld from each member's share by their residence's table. None is withheld from a
   share at or under the threshold. A larger one is taxed whole, so one won more of share can mean a
   smaller payment. A bracket taxes only the part of the share that lies in it.
8. The same table's **transfer fee** comes off what tax leaves. The rest is the payment that reaches
   the person's account.

The arena retains fines and transfer fees. It also retains the prizes for empty places and awards
with no winners, which the summary calls *unawarded*, and the games pot of a team in which nobody's
games count, which it calls *unallocated*.

## What the reports show

Each award has a line on its winners' statements, and the summary has a table of awards. A statement
has a line for the transfer fee only if one was charged, and the summary then ends with the fees'
total. The JSON has `transfer_fee` in every statement and `transfer_fees` in the totals, even at 0.

If the arena retains a games pot of more than 0 won, each of that team's statements says so in its
third line:

    No games count on this team, so the arena retains its games pot of 14,000,000.

In the tables of the summary and the statements, right-to-left text such as an Arabic or Hebrew name
has invisible marks around it, so that a mail program keeps the columns in order. The JSON has none.

## Using the library

[payouts.stet](payouts.stet) lists what the library offers. It does no input or output. In your own
project, run `stet add DIR arena/payouts`, where DIR is this folder, and then write:

```stet
import arena/payouts { Tournament }

fn print_payments(source: [u8]) {
  settlement = Tournament.from_json(source).settle()
  for placing in settlement.placings {
    for team in placing.teams {
      for each in team.statements { Console.print("{each.member.name}: {each.payment}") }
    }
  }
}
```

You can also build a `Tournament` as a record, as src/samples.tests does. A settlement's fields are
read-only. `Totals(settlement)` adds up where the money goes, and `summary`, `all_statements`,
`statement_for` and `as_json` write what the command prints.

`settle` fails with `ListedTwice`, `PoolTooLarge`, `PoolMismatch`, `AwardMistake`, `WrongPlace` or
`UnknownResidence`. These hold names as they were given, so escape their text before you print it, as
the command does.

## What's proved, and what's tested

The proofs start after the input is read, and stop before amounts become text. They assume that memory
doesn't run out. Whether two names count as the same is only tested, and every rule below about a
name, a winner or someone who's listed twice depends on it.

### The three promises

[SPEC.md](SPEC.md) makes three promises, which are proved for every tournament that's accepted:

1. Tied teams share exactly the prizes for the places that they occupy, equally to within one won.
2. Payments, withholding and retained amounts equal the pool exactly.
3. One team's fine, cut or contracts never change what another team or any of its members receives.

### What else is proved

These are proved of the prizes and shares:

- The pool, fines, cuts and games pots are exactly as under "How the money moves". Each place's
  prize, fixed share and part of a games pot is less than one won from its exact value.
- No place's prize is less than its announced amount, though a tie or a fine can leave a team less.
  Nor is it more than one won larger than that of the place above it.
- An award's winners get all of it before tax, equally to within one won, whatever the fines, cuts
  and contracts. The odd won of an award or a tie go to those listed first.
- Giving an award to other winners, or to nobody, changes no organization's cut, and nobody's amounts
  but the old and new winners'. Changing one team's members changes no other team's amounts.

These are proved of tax and fees:

- A person's awards and their share from that team are taxed as one sum, by the brackets and rounding
  of their own residence's table.
- No tax is withheld from a share at or under the threshold, and a larger share is taxed exactly as
  if there were no threshold.
- Each statement is charged one transfer fee, after tax. It's that of the person's own residence, or
  all that tax leaves if that's less.
- Changing a residence's fee changes nobody's share before tax, nobody's tax, no organization's cut,
  and no amount for anyone with another residence. No fee is refused for being more than a payment.
- A fine takes no more than the prize, and tax no more than the share. No payment is negative.

These are proved of the statements and totals:

- Every team has one payout, in its own name, and every member has one statement.
- The column of figures on a printed statement has exactly the amounts that were worked out for that
  person and their team, in order, with a fee only if one was charged. The team's figures add up, and
  so do the person's.
- A search by team and name finds everyone who has a statement, and never gives someone else's.
- The totals equal the pool, and each amount is counted in the right one.

These are proved of refusals and failures:

- `settle` refuses a tournament with any of these mistakes, and settles every other:
  - The pool is too large, is short of the place amounts and awards, or has money left over and no
    percents to split it.
  - A place has the wrong number, or a residence has no table.
  - A team or an award is listed twice, or a person is listed twice in one team or one award.
  - A winner isn't on the team that the award names.
- `settle` always ends, and neither it nor `Totals` can panic. No calculation or index in src/ can go
  out of range.
- The command exits with 0 only if its output was written, and with 3 whenever the writing failed,
  whether it's a report or the help.

### What's checked at run time

Each value is checked as it's made for the ranges, sums and blank names under "The input", for
percents or amounts that rise from one place to the next, and for a team with no members. JSON that
breaks one of these rules is refused with the field's path, and a caller's code that builds such a
value panics.

### What's only tested

- JSON is read and written correctly, and Stet's libraries for JSON, tables and the command line
  don't panic.
- The right names count as blank, and a table's brackets have to start from 0 won.
- In a split by percents or games, the right share gets an odd won, and that never puts a place's
  prize above a higher place's.
- Each command, and each function of payouts.stet, gives the report that was asked for. The summary
  is right, and `statements` prints everyone's.
- A statement has the right heading, labels and layout, and says when the arena retains a games pot
  and how much that is. It names no teammate, no other winner, and no award that the person didn't
  win.
- No name or residence can add a line to a report or to the command's refusal, or control the
  terminal.
- Names and figures stay in their columns beside right-to-left text, and no other line has marks.
- Refused input or a person who isn't found exits with 1, and an unreadable file or a wrong command
  line with 2, with nothing on standard output.
- A refusal names the right mistake, figure and residence, and the help lists the commands.

The tests also compare all four commands of the built program with test/model.py, a model in exact
fractions, on 600 random tournaments and two of 16,384 teams with the largest pool. test/direction.py
lays the reports out with FriBidi, and is skipped if that isn't installed.

## Changing it

[NOTES.md](NOTES.md) has the rules that must always hold, and the details that this page leaves out.
Start reading at `settle` in src/tournament.stet, and follow the money through prizes.stet,
placing.stet, team.stet, roster.stet and statement.stet. The reports are in src/report/.

A module's tests are beside it, and share the teams and tables in src/samples.tests. The command's
tests are in src/main.tests and src/command/, which has a file for each subject. A change has to pass
both of these:

    stet prove --thorough
    stet test --thorough --scripts
