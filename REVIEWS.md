# Reviews

## 2027-01-08, at 2eaa148

One small bug was found. Each case below starts from examples/final.json.

### Bug

**A Turkish name that's listed again in capitals is paid twice.**

- Input: rename the Tigers' Echo to `Yılmaz`, and add a last member to the Tigers,
  `{ "name": "YILMAZ", "role": "player", "residence": "US", "games": 6 }`.
- Right answer: a refusal with 1, for a member who's listed twice, as with `Straße` and `STRASSE`.
  `YILMAZ` is `Yılmaz` in capitals. NOTES.md says that names are compared and looked up without
  regard to case, and that nobody is paid twice by one team.
- What it did: exited with 0, and paid 7,862,401 to `Yılmaz` and 7,862,400 to `YILMAZ`, out of
  the teammates' money. 하늘 got 16,245,601 in place of 21,660,801.
- With only `Yılmaz` on the team, `statement FILE Tigers YILMAZ` finds nobody, and an award to
  `YILMAZ` has the tournament refused. `İpek` and `ipek` also count as two people.

### For the owner to decide

README.md or NOTES.md allows each of these, but they could hurt someone.

- **A fee can take a whole payment.** With a US fee of 25,000 and a Foxes fine of 13,950,000, Bolt is
  charged 19,500 and paid 0, so the arena keeps a fee for no transfer. This is NOTES.md's open
  question.
- **Names that look alike are both paid.** A copy of Echo's row named `Ｅcho`, with a full-width
  letter, takes 5,415,200 from 하늘. `김하늘` and `김 하늘` are two people too, and so are `O'Neil` and
  `O’Neil`, or `Echo` with and without U+2800, a blank Braille cell. That cell alone is accepted as
  a name.
- **A coach's games count like a player's.** With 10 games entered for Park, his payment goes from
  4,332,160 to 18,256,961, out of the players' money.
- **If nobody on a team has games, the arena keeps the pot, and the statements don't say so.** With
  0 games for both Foxes, Bolt's statement has 14,000,000 "For players and coaches" and a payment
  of 0. Only the summary and the JSON show where it went.
- **Standings that stop early are accepted.** Without the last placing, the arena retains
  28,000,000 as unawarded, and with empty standings, the whole pool.
- **Someone on two teams gets the tax threshold twice.** With a KR threshold of 5,000,000 and Park's
  row copied to the Foxes, nothing is withheld from his 4,480,000 and 1,400,000.
- **One more won of share can lower a payment.** With a KR threshold of 250,000, a share of 250,000
  is paid whole, and one of 250,001 pays 241,751.

### What else was tried, with no bug found

- 3,000 random tournaments through all four commands, against a model written for this review. They
  mixed ties, fines, awards, brackets, thresholds and fees, with pools from 3 won to over 2^62.
- JSON: odd spellings and limits of numbers, wrong types at every path, repeated fields and tables,
  other encodings, deep nesting, the example cut at every byte or given twice, and the program's own
  output. A mistake in a table is reported as `withholding.*` and a line, without the residence.
- Names: decomposed Hangul and Vietnamese, invisible and control characters, and names that look
  like options or like lines of a statement.
- Links, pipes, a folder, closed input and output, a full disk and a limit on the file's size.
- Size: 40,000 teams, tied or not, with an award to all 200,000 people, and 40,000 members of one
  team, awards, tables or brackets. No command took 4 seconds.
- The library, from another project: edits that break a rule, which all panic, and writing JSON and
  reading it back. Reading a settlement back is slow only at unlikely sizes: 17 seconds for 80,000
  winners.

### What README.md calls proved

In a scratch copy, `stet prove` passed with all four of these slips, so README.md now calls these
parts only tested. The committed program gets them right.

- A statement prints the fine as 0, and leaves it in the members' part.
- A statement prints both taxes as income tax, and 0 as local tax.
- A refusal exits with 2.
- A person who isn't found gets a message on standard output, and the exit code 0.

## 2027-01-08, at 8ce2a52

This review looked where the one above didn't. It found one small bug, in how the summary reads, and
no wrong amount. The bug with Turkish names is still there. Each case starts from
examples/final.json.

### Bug

**A team's name in Arabic or Hebrew puts its figures under the wrong headings in the summary.**

- Input: rename the Cranes to `النمور` or `נמרים`, run `summary`, and show it in something that
  follows Unicode's rules for right-to-left text, as browsers and mail programs do. I laid the lines
  out left to right with FriBidi, a library for those rules.
- Right answer: each figure under its own heading, so 28,000,001 under Prize and 3,000,000 under
  Fine. README.md allows any name that isn't blank.
- What it did: the row reads backwards, so the team seems to have no prize, no fine, and an
  uncollected fine of 28,000,001. Here `######` stands for the name:

      Place  Team          Prize        Fine  Organization     Members  Unallocated  Uncollected fine
      1      Tigers   56,000,002           0    11,200,000  44,800,002            0                 0
      2      0                 0            17,500,001  7,500,000     3,000,000   28,000,001   ######

- Ending the name with a left-to-right mark, U+200E, doesn't help: the summary is the same. The
  bytes are in the right order, so a terminal that ignores direction shows the figures correctly.

### For the owner to decide

- **A substitute's rate does nothing if nobody else is in the games pot.** Give 하늘 and Echo a
  `fixed_percent` of 30 and a `game_percent` of 0. Minh's share is then 13,440,000, as large as a
  starter's, whether for 4 games at 100%, 4 at 50% or 1 at 10%. His statement still says "at 50%".
- **Asking the library for each person's statement is slow in a very large tournament.** With five
  people to a team, calling `statement_for` for everyone took 1 second for 1,024 teams, 15 for 4,096
  (58 with Korean team names), and 4 minutes for 16,384. `all_statements` took 0.4 seconds for
  those, but gives one text for everyone. I don't count it as a bug, since a final is far smaller.
- **A control character makes a new name,** though NOTES.md says that invisible characters don't. A
  copy of Echo's row named `"Echo\b"` is paid 7,862,400, and 하늘 loses 5,415,200. Its statement does
  show the character, as `Echo�`. NUL and DEL are accepted too, even as a whole name.
- **More spellings of one name are both paid:** Vietnamese `Hòa` and `Hoà`, Romanian `Ștefan` and
  `Ştefan`, and Greek `Νίκος` and `ΝΙΚΟΣ`, whose capitals drop the accent.
- **A pasted direction mark spoils a statement's heading.** Echo's name between U+202A and U+202C is
  printed as `�Echo�`. Looking up `Echo` finds it, but the name as printed doesn't.
- **One name can have two tax residences.** With Echo's row copied to the Foxes as KR, Echo is taxed
  22% by one team and 3.3% by the other, with no warning. They may be two people.

### What else was tried, with no bug found

- The ticket's seven cases, through the built program.
- That old input keeps its results: 500 random tournaments each against builds from before
  thresholds, awards and fees. Summaries and statements were the same, the JSON kept its fields, and
  today's library read each old settlement back. On 500 more, a release agreed with `stet build`.
- Every Unicode 14 character in its other cases and normal forms, as an award's winner. Only the
  Turkish `ı` wasn't found. Also a name with 800,000 accents, and names such as `help`, `-` and `@x`.
- 737 saved settlements with one value or list altered, read back from another project and printed.
  None panicked, and every altered payment, share, tax, fee and cut was refused.
- A field or a table that's repeated by an escape, as `"f\u0069ne"`, and a file or a person named in
  a legacy Korean encoding.
- Input and output that stall for over a minute, non-blocking pipes, signals in the middle of
  reading or writing, and a full or closed standard error. Lost output never exited with 0.
