# Notes

## Rules that must always hold
1. Payments, withholding and retained amounts equal the pool exactly.
2. Tied teams equally share the prizes for the places they occupy, to within one won.
3. One team's fine or contract never changes what another team receives.
4. Nobody's payment is negative: a fine takes no more than the prize, tax no more than the share, and
   a transfer fee no more than what tax leaves.
5. Every player and coach gets one statement, with the share that their contract, games and awards
   give them.
6. Tax is withheld by the table of the person's own residence, and a missing table is never taken
   to mean no tax.
7. Nobody is paid twice by one team, and no team is paid twice, even under names that differ only in
   case or invisible characters.
8. A statement adds up, so its fine and its transfer fee are only the parts that were collected.
9. The command exits with 3 if any of its output was lost, whether that was a report or the help.
10. No tax is withheld from a share at or under its table's threshold, and a larger share is taxed
    exactly as if there were no threshold.
11. No tournament is settled in which a place's percent or amount is larger than the one before it,
    or a team has no members.
12. Winners get all of an award before tax, equally to within one won, whatever the fines, cuts and
    contracts. Who wins it never changes what any other person or any organization receives.
13. No place's prize is less than its announced amount.
14. A transfer fee changes nobody's share before tax, nobody's tax, no organization's cut, and nothing
    on the statement of someone with another residence.
15. Input with no transfer fees has the amounts, summary and statements that it had before there were
    fees, apart from direction marks and the line for a retained games pot.
16. Laid out from left to right by Unicode's rules, every name and figure stays in its own column,
    whatever direction marks the input has. Marks are added only to lines with right-to-left text,
    and never to the JSON.
17. If the arena retains a games pot of more than 0 won, every statement of that team says so.
18. No name or residence can add a line to a report or a refusal, or control the terminal.

## Other rules
- The arena keeps a fine. The part that the prize can't cover is reported as uncollected, and is no
  part of the pool.
- A contract gives a fixed percent of what's left after the organization's cut, a share by games
  played, or both. A substitute's games count in full unless the contract gives a lower rate.
- The arena retains money that nobody earned: the prizes of places that no team occupies, an award
  with no winners, and the games pot of a team in which nobody's games count, as after a forfeit.
- Input with a mistake in it is refused whole, even if the mistake is one team's. A refusal pays
  nobody, so it changes nobody's amount.
- Nothing is withheld from an organization's cut, and it pays no transfer fee.
- A transfer fee comes off a person's payment after tax, by their own residence's table, even if no
  tax was withheld. It's charged once on each statement, so someone on two teams pays it twice.
- A fee that's more than tax leaves takes only what's left. The payment is then 0, and the statement
  shows the part that was taken.
- The arena retains the transfer fees. The part of a fee that a payment can't cover isn't reported,
  and isn't taken from that person's payment by another team.
- A statement or the summary has a line for transfer fees only if some were charged. The JSON has
  them even at 0.
- A name is enough, and there are no ids. Each team's payment to a person is taxed by itself, with
  its own threshold and brackets.
- Names have no limit on their length.
- In a split by percents or games, odd won go to the shares that lost most by rounding down, and
  then to those listed first. The games pot counts as listed after the fixed shares.
- Place amounts and awards come out of the pool first, won or not, and `place_percents` splits the
  rest. A pool that's too small for them is refused, and so is a rest with no percents to split it.
- `place_percents` is left out by omitting the field. An empty list or a null is refused, even when
  there's nothing to split.
- A place past the end of both `place_amounts` and `place_percents` has no prize, but a tie that
  spans the end shares equally. A tie or a fine can leave a team less than its place's amount.
- An award joins the winner's share from the team that it names, and the sum is taxed once.
- A winner is a team and a name, so one name under two teams is two winners, and gets two parts.
- A winner whose part of an award is 0 won still has its line on their statement and in the summary.
- A refusal spells an award and its winner as `awards` does, so that the mistake can be found.
- A refusal for a mistake inside a withholding table, even a syntax error, ends with the table's
  residence, as in `(in the table for US)`. Input that isn't UTF-8 is a mistake in the whole file.
- A role is only a label, so a coach whose `games` isn't 0 shares in the games pot.
- A team's name is unique in the standings, a member's within the team, and an award's among the
  awards. Names are compared, and looked up, without regard to case, invisible characters,
  surrounding spaces, or the kind or number of spaces between words. A residence must match its
  table exactly.
- In a name, tabs, line breaks and the blank Braille cell, U+2800, count as spaces, and other control
  characters are invisible. A name with only spaces and invisible characters is blank.
- A member who is paid nothing still needs a withholding table, and still gets a statement.
- A statement shows the team's figures, but names no teammate, no other winner, and no award that
  the person didn't win.
- A cell with right-to-left text has a left-to-right mark, U+200E, on each side. Arabic-Indic numbers
  count as such text if two cells of a row have them, since those could swap places.
- An unknown or repeated JSON field is refused.
- To look up a name that begins with a dash, put `--` before the names on the command line.
