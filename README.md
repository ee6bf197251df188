# Tournament Prize Payouts

A Stet library that takes an esports prize pool through tied placings, fines, team contracts and
withholding to each player's payment, in whole won. A small command drives it.

## Running it

    stet build
    tmp/main summary examples/final.json                # the pool, and where it goes
    tmp/main statements examples/final.json             # everyone's statement
    tmp/main statement examples/final.json Tigers Minh  # one person's statement
    tmp/main json - < examples/final.json               # all of it as JSON; - is standard input

One person's statement looks like this:

    Seoul Winter Final: statement for Minh, in won
    Tigers (place 1), substitute, tax residence VN
      Team prize                      56,000,002
      Team fine                                0
      Organization's cut             -11,200,000
      For players and coaches         44,800,002
      Your fixed share, 0%                     0
      Your share for 4 games at 50%    4,480,000
      Your share before tax            4,480,000
      Income tax withheld               -296,000
      Local tax withheld                 -29,600
      Your payment                     4,154,400

The command exits with 1 if it refuses the input or can't find the person, 2 for a wrong command
line or an unreadable file, and 3 if any of its output was lost, as to a full disk or a closed pipe.

## The input

Start from [examples/final.json](examples/final.json), whose tax rates are only illustrations.
Amounts are whole won, up to 2^63 - 1. Percents run from 0 to 100, with up to six decimal places.
A field is required unless it has a default, in parentheses. A team's or a member's name can't be
blank.

| Object | Fields |
|-|-|
| tournament | `name`, `base_prize`, `merchandise` (none), `place_percents`, which add up to 100 and never rise from one place to the next, `withholding`, a table for each residence, and `standings`, a list of placings from first to last |
| merchandise | `sales`, and the `percent` of them that joins the pool |
| placing | `place`, and its `teams`, of which there are several in a tie. After two teams tie in place 3, the next place is 5 |
| team | `name`, `fine` (0), `organization_percent`, `members`, of which there's at least one |
| member | `name`, `role`, which is `player`, `substitute` or `coach`, `residence`, `games`, `contract` (its defaults) |
| contract | `fixed_percent` (0), `game_percent` (100). A team's fixed percents add up to at most 100 |
| table | `brackets`, rising from 0 won, `round_down_to` (1), and `tax_free_up_to` (0), its threshold |
| bracket | `over` (0), `income_percent`, `local_percent` (0). Both rates apply to the share, so 3.3% is 3 and 0.3 |

## How the money moves

1. The **pool** is the base prize and the share of merchandise sales, rounded down. It's split among
   the places by `place_percents`.
2. **Tied teams** share the prizes for the places that they occupy. Odd won go to those listed first.
3. A team's **fine** comes out of its prize, as far as the prize goes.
4. The **organization's cut** is its percent of what's left, rounded down.
5. Each member gets their **fixed percent** of the rest. What remains is the **games pot**, which is
   split in proportion to `games` times `game_percent`.
6. **Tax** is withheld from each member's share by their residence's table. Nothing is withheld from
   a share of at most `tax_free_up_to`. A larger one is taxed whole, so one won more of share can
   mean a smaller payment. A bracket taxes only the part of the share that lies in it, and each of
   the two taxes is rounded down to `round_down_to`.

The arena retains fines, the prizes for empty places (*unawarded*), and the games pot of a team in
which nobody's games count (*unallocated*). [NOTES.md](NOTES.md) has the rules that the brief
doesn't give.

People are known only by name, which has two limits:

- Each team's payment to a person is taxed by itself, with its own threshold and brackets. A coach
  of two teams is taxed on each share, and never on their sum.
- Names that only look alike, as with full-width or Cyrillic letters, belong to different people or
  teams, and both are paid.

## Using the library

[payouts.stet](payouts.stet) lists what the library offers. It does no input or output. In your own
project, run `stet add DIR arena/payouts`, where DIR is this folder, and then:

```stet
import arena/payouts { Tournament }

fn print_payments(source: [u8]) {
  settlement = Tournament.from_json(source).settle()
  for placing in settlement.placings {
    for team in placing.teams {
      for each in team.statements { Console.print("{each.member.name}: {each.payment}") }
    }
  }
}
```

A `Tournament` can also be built as a record, as in src/totals.tests. `settle` fails with
`ListedTwice`, `PoolTooLarge`, `WrongPlace` or `UnknownResidence`. A settlement's fields are
read-only. `Totals(settlement)` adds up where the money goes, and `summary`, `all_statements`,
`statement_for` and `as_json` write what the command prints.

## What's proved, and what's tested

Proved, for every settlement that `settle` returns:

- Payments, withholding and retained amounts equal the pool exactly. So do their totals, and each
  amount is counted in the right one.
- Tied teams share exactly the prizes for the places that they occupy, equally to within one won,
  and the odd won go to those listed first.
- One team's fine, cut or roster never changes another team's payout, down to each statement, as long
  as the input is still accepted.
- The pool, fines, cuts, games pots and taxes are exactly as described above. Each place's prize,
  fixed share and part of a games pot is less than one won from its exact proportion.
- Nothing is withheld from a share at or under its table's threshold, and a larger share is taxed
  exactly as if there were no threshold.
- No place's prize is more than one won larger than that of the place above it.
- A fine takes no more than the prize, and tax no more than the share, so no payment is negative.
- Every team has one payout, in its own name, with at least one statement. Every member has one
  statement, taxed by their own residence's table.
- The amounts on a statement add up, from the team's prize to the members' part, and from the
  person's shares to their payment.
- A search by team and name finds everyone who has a statement, and never gives someone else's.

Also proved:

- `settle` refuses a pool that's too large, a wrong place, a residence with no table, a team that's
  listed twice and a member who's listed twice in one team. It settles every other tournament.
- `settle` always ends, and neither it nor `Totals` can panic. No calculation or index in src/ can go
  out of range.
- The program exits with 0 exactly when its output was written, and with 3 exactly when that failed,
  whether it's a report or the help.
- Given one of its four commands, it exits with 2 exactly when it couldn't read the input, and with
  1 exactly when it refused the input or didn't find the person. Then it prints nothing to standard
  output.

The proofs start from a `Tournament`, and stop before amounts become text. They assume that memory
doesn't run out, and leave it to `names.key` to say which names are the same.

Only tested:

- Reading and writing JSON, and that Stet's libraries for JSON, tables and the command line don't
  panic.
- Which names are the same or blank, and that a table's brackets have to start from 0 won.
- The summary, a statement's heading and layout, which of its amounts has which label, that
  `statements` prints everyone's, and that a statement names no teammate.
- That a name can't add a line to a report, or control the terminal.
- That a command, or a function of payouts.stet, gives the report that was asked for.
- Which mistake a refusal names, what the help says, and the exit code for a wrong command line.
- Who gets an odd won in a split by percents or games, and that it never puts a place's prize above
  a higher place's.

test/model.py compares all four commands of the built program with a model in exact fractions, on
300 random tournaments and one of 16,384 teams with the largest pool.

Checked at run time: the ranges, sums and names under "The input", that the places' percents never
rise, and that a team has members. JSON that breaks one of these is refused with the field's path,
and a caller's code that builds such a value panics.
