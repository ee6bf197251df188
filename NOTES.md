# Notes

## Rules that must always hold
1. Payments, withholding and retained amounts equal the pool exactly.
2. Tied teams equally share the prizes for the places they occupy, to within one won.
3. One team's fine or contract never changes what another team receives.
4. No place's prize is less than its announced amount.
5. No tournament is settled in which a place's percent or amount is larger than the one before it,
   or a team has no members.
6. Nobody is paid twice by one team, and no team is paid twice, even under names that differ only in
   case or invisible characters.
7. Every player and coach gets one statement, with the share that their contract, games and awards
   give them, even if that's nothing.
8. Winners get all of an award before tax, equally to within one won, whatever the fines, cuts and
   contracts. Who wins it never changes what any other person or any organization receives.
9. Tax is withheld by the table of the person's own residence. A missing table is never taken to mean
   no tax, even for someone who is paid nothing.
10. No tax is withheld from a share at or under its table's threshold, and a larger share is taxed
    exactly as if there were no threshold.
11. A transfer fee changes nobody's share before tax, nobody's tax, no organization's cut, and nothing
    on the statement of someone with another residence.
12. Nobody's payment is negative: a fine takes no more than the prize, tax no more than the share, and
    a transfer fee no more than what tax leaves. A statement shows only what was taken, so it adds up.
13. If the arena retains a games pot of more than 0 won, every statement of that team says so.
14. No name or residence can add a line to a report or a refusal, or control the terminal.
15. Laid out from left to right by Unicode's rules, every name and figure stays in its own column,
    whatever direction marks the input has. Marks are added only to lines with right-to-left text,
    and never to the JSON.
16. The command exits with 3 if any of its output was lost, whether that was a report or the help.

## Other rules

### Money
- A place past the end of both `place_amounts` and `place_percents` has no prize, but a tie that
  spans the end shares equally.
- In a split by percents or games, odd won go to the shares that lost most by rounding down, and
  then to those listed first. The games pot counts as listed after the fixed shares.
- A role is only a label, so a coach whose `games` isn't 0 shares in the games pot.
- The part of a fine that the prize can't cover is reported as uncollected, and is no part of the pool.
- A transfer fee is charged even if no tax was withheld, and can leave a payment of 0. The part that
  goes uncollected isn't reported, or taken from that person's payment by another team.

### Names
- Names are compared, and looked up, without regard to invisible characters, surrounding spaces, or
  the kind or number of spaces between words. A residence must match its table exactly.
- In a name, tabs, line breaks and the blank Braille cell, U+2800, count as spaces, and other control
  characters are invisible. A name with only spaces and invisible characters is blank.
- Names have no limit on their length.
- To look up a name that begins with a dash, put `--` before the names on the command line.

### Refusals
- Input with a mistake in it is refused whole, even if the mistake is one team's. A refusal pays
  nobody, so it changes nobody's amount.
- An unknown or repeated JSON field is refused.
- `place_percents` is left out by omitting the field. An empty list or a null is refused, even when
  there's nothing to split.
- A refusal spells an award and its winner as `awards` does, so that the mistake can be found.
- A refusal for a mistake inside a withholding table, even a syntax error, ends with the table's
  residence, as in `(in the table for US)`. Input that isn't UTF-8 is a mistake in the whole file.

### Reports
- A winner whose part of an award is 0 won still has its line on their statement and in the summary.
- A cell with right-to-left text has a left-to-right mark, U+200E, on each side. Arabic-Indic numbers
  count as such text if two cells of a row have them, since those could swap places.
