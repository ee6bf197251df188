# Notes

## Rules that must always hold
1. Payments, withholding and retained amounts equal the pool exactly.
2. Tied teams equally share the prizes for the places they occupy, to within one won.
3. One team's fine or contract never changes what another team receives.
4. Nobody's payment is negative: a fine takes no more than the prize, and tax no more than the share.
5. Every player and coach gets one statement, with the share that their contract and games give them.
6. Tax is withheld by the table of the person's own residence, and a missing table is never taken
   to mean no tax.
7. Nobody is paid twice by one team, and no team is paid twice.
8. A statement adds up, so its fine is only the part that was collected.
9. The command exits with 3 if any of its output was lost, whether that was a report or the help.
10. Nothing is withheld from a share at or under its table's threshold, and a larger share is taxed
    exactly as if there were no threshold.
11. No tournament is settled in which a place's percent is larger than the one before it, or a team
    has no members.

## Other rules
- The arena keeps a fine. The part that the prize can't cover is reported as uncollected, and is no
  part of the pool.
- A contract gives a fixed percent of what's left after the organization's cut, a share by games
  played, or both. A substitute's games count in full unless the contract gives a lower rate.
- The arena retains money that nobody earned: the prizes of places that no team occupies, and the
  games pot of a team in which nobody's games count, as after a forfeit.
- Input with a mistake in it is refused whole, even if the mistake is one team's. A refusal pays
  nobody, so it changes nobody's amount.
- Nothing is withheld from an organization's cut.
- A name is enough, and there are no ids. Each team's payment to a person is taxed by itself, with
  its own threshold and brackets.
- Names have no limit on their length.
- In a split by percents or games, odd won go to the shares that lost most by rounding down, and
  then to those listed first. The games pot counts as listed after the fixed shares.
- A place past the end of `place_percents` has no prize, but a tie that spans the end shares equally.
- A role is only a label, so a coach whose `games` isn't 0 shares in the games pot.
- A team's name is unique in the standings, and a member's within the team. Names are compared, and
  looked up, without regard to case, invisible characters, surrounding spaces, or the kind or number
  of spaces between words. A residence must match its table exactly.
- A member who is paid nothing still needs a withholding table, and still gets a statement.
- A statement shows the team's figures, but names no teammate.
- An unknown or repeated JSON field is refused.
- To look up a name that begins with a dash, put `--` before the names on the command line.
