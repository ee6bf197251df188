# Tournament Prize Payouts

A Stet library that takes an esports prize pool through tied placings, fines, team contracts,
individual awards, withholding and transfer fees to each player's payment, in whole won. A small
command drives it.

## Running it

    stet build
    tmp/main summary examples/final.json                # the pool, and where it goes
    tmp/main statements examples/final.json             # everyone's statement
    tmp/main statement examples/final.json Tigers Minh  # one person's statement
    tmp/main json - < examples/final.json               # all of it as JSON; - is standard input

One person's statement looks like this:

    Seoul Winter Final: statement for Minh, in won
    Tigers (place 1), substitute, tax residence VN
      Team prize                      56,000,002
      Team fine                                0
      Organization's cut             -11,200,000
      For players and coaches         44,800,002
      Your fixed share, 0%                     0
      Your share for 4 games at 50%    4,480,000
      Your share before tax            4,480,000
      Income tax withheld               -296,000
      Local tax withheld                 -29,600
      Your payment                     4,154,400

The command exits with 1 if it refuses the input or can't find the person, 2 for a wrong command
line or an unreadable file, and 3 if any of its output was lost, as to a full disk or a closed pipe.
A refusal for a mistake in a withholding table names its residence:

    payouts: "withholding.*.transfer_fee, line 8": can't be negative (in the table for US)

In the tables of the summary and the statements, right-to-left text such as an Arabic or Hebrew name
has invisible marks around it, so that a mail program keeps the columns in order. The JSON has none.

## The input

Start from [examples/final.json](examples/final.json), whose tax rates are only illustrations.
Amounts are whole won, up to 2^63 - 1. Percents run from 0 to 100, with up to six decimal places.
A field is required unless it has a default, in parentheses. The name of a team, a member or an
award can't be blank.

| Object | Fields |
|-|-|
| tournament | `name`, `base_prize`, `merchandise` (none), `place_amounts` (empty), in won from first place down, `place_percents`, which add up to 100, `awards` (empty), `withholding`, a table for each residence, and `standings`, a list of placings from first to last |
| merchandise | `sales`, and the `percent` of them that joins the pool |
| award | `name`, which no other award has, `amount`, and `winners`, which may be empty, and lists nobody twice |
| winner | `team` and `name`, of any member in the standings |
| placing | `place`, and its `teams`, of which there are several in a tie. After two teams tie in place 3, the next place is 5 |
| team | `name`, `fine` (0), `organization_percent`, `members`, of which there's at least one |
| member | `name`, `role`, which is `player`, `substitute` or `coach`, `residence`, `games`, `contract` (its defaults) |
| contract | `fixed_percent` (0), `game_percent` (100). A team's fixed percents add up to at most 100 |
| table | `brackets`, rising from 0 won, `round_down_to` (1), `tax_free_up_to` (0), its threshold, and `transfer_fee` (0) |
| bracket | `over` (0), `income_percent`, `local_percent` (0). Both rates apply to the share, so 3.3% is 3 and 0.3 |

Neither `place_amounts` nor `place_percents` may rise from one place to the next, and either may be
the longer. `place_percents` may be left out if the amounts and awards use up the pool exactly.
This announces three prizes and an award in won, and gives the rest of the pool to the top two:

    "place_amounts": [40000000, 25000000, 15000000],
    "place_percents": [70, 30],
    "awards": [
      { "name": "MVP", "amount": 5000000, "winners": [{ "team": "Tigers", "name": "Echo" }] }
    ],

## How the money moves

1. The **pool** is the base prize and the share of merchandise sales, rounded down. All place amounts
   and awards come out of it first, won or not. A **place's prize** is its amount, plus its percent
   of the rest.
2. **Tied teams** share the prizes for the places that they occupy. Odd won go to those listed first.
3. A team's **fine** comes out of its prize, as far as the prize goes.
4. The **organization's cut** is its percent of what's left, rounded down.
5. Each member gets their **fixed percent** of the rest. What remains is the **games pot**, which is
   split in proportion to `games` times `game_percent`.
6. The winners of an **award** share it equally, and odd won go to those listed first in `winners`.
   Each part joins the winner's share from that team, and no fine, organization or teammate takes
   any. It has its own line on their statement, and a row in the summary's table of awards.
7. **Tax** is withheld from each member's share by their residence's table. No tax is withheld from
   a share of at most `tax_free_up_to`. A larger one is taxed whole, so one won more of share can
   mean a smaller payment. A bracket taxes only the part of the share that lies in it, and each of
   the two taxes is rounded down to `round_down_to`.
8. The same table's **transfer fee** comes off what tax leaves, as far as that goes, and the rest is
   the payment that reaches the account. A statement shows a fee that was charged as "Transfer fee",
   and the summary ends with their total. The JSON has `transfer_fee` in every statement and
   `transfer_fees` in the totals, even at 0. Organizations pay no fee.

The arena retains fines, transfer fees, the prizes for empty places and awards with no winners
(*unawarded*), and the games pot of a team in which nobody's games count (*unallocated*). If it
retains a games pot of more than 0 won, each of that team's statements says so in its third line:

    No games count on this team, so the arena retains its games pot of 14,000,000.

[NOTES.md](NOTES.md) has the rules that the brief doesn't give.

People are known only by name, which has three limits:

- Each team's payment to a person is taxed by itself, with its own threshold and brackets. A coach
  of two teams is taxed on each share, and never on their sum, and pays two transfer fees. An award
  that lists them under both teams gives them two parts.
- Case makes no new name, and since the input doesn't give a name's language, `I`, `İ`, `ı` and `i`
  are one letter. Other accents count. So `Yılmaz` and `Yilmaz` are one name, while `Hòa` and `Hoà`
  are two, as are `Νίκος` and `ΝΙΚΟΣ`.
- Names that only look alike, as with full-width or Cyrillic letters, belong to different people or
  teams, and both are paid.

## Using the library

[payouts.stet](payouts.stet) lists what the library offers. It does no input or output. In your own
project, run `stet add DIR arena/payouts`, where DIR is this folder, and then:

```stet
import arena/payouts { Tournament }

fn print_payments(source: [u8]) {
  settlement = Tournament.from_json(source).settle()
  for placing in settlement.placings {
    for team in placing.teams {
      for each in team.statements { Console.print("{each.member.name}: {each.payment}") }
    }
  }
}
```

A `Tournament` can also be built as a record, as in src/totals.tests. `settle` fails with
`ListedTwice`, `PoolTooLarge`, `PoolMismatch`, `AwardMistake`, `WrongPlace` or `UnknownResidence`. A
settlement's fields are read-only. `Totals(settlement)` adds up where the money goes, and `summary`,
`all_statements`, `statement_for` and `as_json` write what the command prints. The failures of
`settle` hold names as they were given, so escape their text before you print it, as the command does.

## What's proved, and what's tested

The proofs start after the input is read, and stop before amounts become text. They assume that memory
doesn't run out. Whether two names count as the same is only tested, and every rule below about a
name, a winner or someone who's listed twice depends on it.

Proved, for every settlement that `settle` returns:

- Payments, withholding and retained amounts equal the pool exactly. So do their totals, and each
  amount is counted in the right one.
- Tied teams share exactly the prizes for the places that they occupy, equally to within one won,
  and the odd won go to those listed first.
- One team's fine, cut or roster never changes what another team or any of its members receives, as
  long as the input is still accepted.
- The pool, fines, cuts, games pots and taxes are exactly as under "How the money moves". Each
  place's prize, fixed share and part of a games pot is less than one won from its exact value.
- No place's prize is less than its announced amount, though a tie or a fine can leave a team less.
- No place's prize is more than one won larger than that of the place above it.
- An award's winners get all of it before tax, equally to within one won, whatever the fines, cuts
  and contracts. The odd won go to those listed first. A person's awards and their share from that
  team are taxed as one sum.
- Giving an award to other winners, or to nobody, changes no organization's cut, and nobody's amounts
  but the old and new winners'.
- No tax is withheld from a share at or under its table's threshold, and a larger share is taxed
  exactly as if there were no threshold.
- Each statement is charged one transfer fee, after tax: that of the person's own residence, or all
  that tax leaves if that's less.
- Changing a residence's fee changes nobody's share before tax, nobody's tax, no organization's cut,
  and no amount for anyone with another residence. No fee is refused for being more than a payment.
- A fine takes no more than the prize, tax no more than the share, and a fee no more than what tax
  leaves, so no payment is negative.
- Every team has one payout, in its own name, with at least one statement. Every member has one
  statement, taxed by their own residence's table.
- A printed statement has the right team prize, awards, fee and payment, with a line for the fee only
  if one was charged. Its team's lines add up, and so do the person's.
- A search by team and name finds everyone who has a statement, and never gives someone else's.

Also proved:

- `settle` refuses a tournament with any of these mistakes, and settles every other:
  - a pool that's too large, is short of the place amounts and awards, or has money left over and no
    percents to split it
  - a place with the wrong number, or a residence with no table
  - a team or an award that's listed twice, or a person who's listed twice in one team or one award
  - a winner who isn't on the team that the award names
- `settle` always ends, and neither it nor `Totals` can panic. No calculation or index in src/ can go
  out of range.
- The command exits with 0 only if its output was written, and with 3 whenever the writing failed,
  whether it's a report or the help.

Only tested:

- Reading and writing JSON, and that Stet's libraries for JSON, tables and the command line don't
  panic.
- Which names are blank, and that a table's brackets have to start from 0 won.
- That a printed statement's other amounts are the ones that were worked out: the fine, the cut, the
  members' part, the shares and the two taxes.
- The summary, a statement's heading, labels and layout, that `statements` prints everyone's, and
  that a statement names no teammate, no other winner, and no award that the person didn't win.
- That input with no fees has the summary and statements that it had before there were fees,
  apart from direction marks and the line for a retained games pot.
- That a team's statements say when the arena retains its games pot, and how much that is.
- That no name or residence can add a line to a report or to the command's refusal, or control the
  terminal.
- That names and figures stay in their columns beside right-to-left text, and that no other line has
  marks. test/direction.py lays the reports out with FriBidi, and is skipped if that isn't installed.
- That a command, or a function of payouts.stet, gives the report that was asked for.
- That refused input or a person who isn't found exits with 1, and an unreadable file or a wrong
  command line with 2, with nothing on standard output.
- Which mistake a refusal names, the figure and the residence that it prints, and what the help says.
- Who gets an odd won in a split by percents or games, and that it never puts a place's prize above
  a higher place's.

test/model.py compares all four commands of the built program with a model in exact fractions, on
600 random tournaments and two of 16,384 teams with the largest pool. About half of them have place
amounts or awards, and about a third charge transfer fees.

Checked at run time: the ranges, sums and blank names under "The input", that the places' percents and
amounts never rise, and that a team has members. JSON that breaks one of these is refused with the
field's path, and a caller's code that builds such a value panics.
