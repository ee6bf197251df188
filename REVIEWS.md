# Reviews

## 2027-01-08, at 2eaa148

One small bug was found. Each case below starts from examples/final.json.

### Bug

**A Turkish name that's listed again in capitals is paid twice.**

- Input: rename the Tigers' Echo to `Yılmaz`, and add a last member to the Tigers,
  `{ "name": "YILMAZ", "role": "player", "residence": "US", "games": 6 }`.
- Right answer: a refusal with 1, for a member who's listed twice, as with `Straße` and `STRASSE`.
  `YILMAZ` is `Yılmaz` in capitals. NOTES.md says that names are compared and looked up without
  regard to case, and that nobody is paid twice by one team.
- What it did: exited with 0, and paid 7,862,401 to `Yılmaz` and 7,862,400 to `YILMAZ`, out of
  the teammates' money. 하늘 got 16,245,601 in place of 21,660,801.
- With only `Yılmaz` on the team, `statement FILE Tigers YILMAZ` finds nobody, and an award to
  `YILMAZ` has the tournament refused. `İpek` and `ipek` also count as two people.

### For the owner to decide

README.md or NOTES.md allows each of these, but they could hurt someone.

- **A fee can take a whole payment.** With a US fee of 25,000 and a Foxes fine of 13,950,000, Bolt is
  charged 19,500 and paid 0, so the arena keeps a fee for no transfer. This is NOTES.md's open
  question.
- **Names that look alike are both paid.** A copy of Echo's row named `Ｅcho`, with a full-width
  letter, takes 5,415,200 from 하늘. `김하늘` and `김 하늘` are two people too, and so are `O'Neil` and
  `O’Neil`, or `Echo` with and without U+2800, a blank Braille cell. That cell alone is accepted as
  a name.
- **A coach's games count like a player's.** With 10 games entered for Park, his payment goes from
  4,332,160 to 18,256,961, out of the players' money.
- **If nobody on a team has games, the arena keeps the pot, and the statements don't say so.** With
  0 games for both Foxes, Bolt's statement has 14,000,000 "For players and coaches" and a payment
  of 0. Only the summary and the JSON show where it went.
- **Standings that stop early are accepted.** Without the last placing, the arena retains
  28,000,000 as unawarded, and with empty standings, the whole pool.
- **Someone on two teams gets the tax threshold twice.** With a KR threshold of 5,000,000 and Park's
  row copied to the Foxes, nothing is withheld from his 4,480,000 and 1,400,000.
- **One more won of share can lower a payment.** With a KR threshold of 250,000, a share of 250,000
  is paid whole, and one of 250,001 pays 241,751.

### What else was tried, with no bug found

- 3,000 random tournaments through all four commands, against a model written for this review. They
  mixed ties, fines, awards, brackets, thresholds and fees, with pools from 3 won to over 2^62.
- JSON: odd spellings and limits of numbers, wrong types at every path, repeated fields and tables,
  other encodings, deep nesting, the example cut at every byte or given twice, and the program's own
  output. A mistake in a table is reported as `withholding.*` and a line, without the residence.
- Names: decomposed Hangul and Vietnamese, invisible and control characters, and names that look
  like options or like lines of a statement.
- Links, pipes, a folder, closed input and output, a full disk and a limit on the file's size.
- Size: 40,000 teams, tied or not, with an award to all 200,000 people, and 40,000 members of one
  team, awards, tables or brackets. No command took 4 seconds.
- The library, from another project: edits that break a rule, which all panic, and writing JSON and
  reading it back. Reading a settlement back is slow only at unlikely sizes: 17 seconds for 80,000
  winners.

### What README.md calls proved

In a scratch copy, `stet prove` passed with all four of these slips, so README.md now calls these
parts only tested. The committed program gets them right.

- A statement prints the fine as 0, and leaves it in the members' part.
- A statement prints both taxes as income tax, and 0 as local tax.
- A refusal exits with 2.
- A person who isn't found gets a message on standard output, and the exit code 0.
