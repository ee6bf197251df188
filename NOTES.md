# Notes

## Open questions
SPEC.md is a brief, so these were decided here. Each changes who gets money.

- **Who keeps a fine, and what if it's larger than the prize?** The arena keeps it, since sharing it
  out would change what other teams receive. It takes at most the team's prize. The excess is
  reported as uncollected, and is no part of the pool.
- **What does a member's contract say?** It gives a fixed percent of what's left after the
  organization's cut, a share by games played, or both. A substitute's games count in full unless
  the contract gives a lower rate.
- **Who gets money that nobody earned?** The arena retains the prizes of places that no team
  occupies, and the games pot of a team in which nobody's games count, as after a forfeit.
- **Should one team's invalid contract hold up the others?** It does: input with a mistake in it is
  refused whole, so that nobody pays from half a settlement.
- **What does a withholding table look like?** It has marginal brackets of income tax and local tax.
  It can't express a threshold above which the whole amount is taxed. Nothing is withheld from an
  organization's cut.
- **Is a name enough to tell people apart?** It's all that the input has. So a coach of two teams is
  taxed as two people, and gets a tax-free bracket twice. Names that only look alike, as with
  full-width or Cyrillic letters, are two people too. An id for each person would settle both.
- **Should unlikely input be refused?** It's settled as given. A lower place may have a larger
  percent than a higher one, and a team may have no members, so that the arena keeps their part.

## Rules that must always hold
1. Payments, withholding and retained amounts equal the pool exactly.
2. Tied teams equally share the prizes for the places they occupy, to within one won.
3. One team's fine or contract never changes what another team receives.
4. Nobody's payment is negative: a fine takes no more than the prize, and tax no more than the share.
5. Every player and coach gets one statement, with the share that their contract and games give them.
6. Tax is withheld by the table of the person's own residence, and a missing table is never taken
   to mean no tax.
7. Nobody is paid twice by one team, and no team is paid twice.
8. A statement adds up, so its fine is only the part that was collected.
9. The command never exits with 0 if a report was lost.

## Other rules
- In a split by percents or games, odd won go to the shares that lost most by rounding down, and
  then to those listed first. The games pot counts as listed after the fixed shares.
- A place past the end of `place_percents` has no prize, but a tie that spans the end shares equally.
- A role is only a label, so a coach whose `games` isn't 0 shares in the games pot.
- A team's name is unique in the standings, and a member's within the team. Names are compared, and
  looked up, without regard to case, invisible characters, surrounding spaces, or the kind or number
  of spaces between words. A residence must match its table exactly.
- A member who is paid nothing still needs a withholding table, and still gets a statement.
- A statement shows the team's figures, but names no teammate.
- An unknown or repeated JSON field is refused.
- To look up a name that begins with a dash, put `--` before the names on the command line.
