# Reviews

## 2027-01-09, at ad736f7: no bug found

### What I tried
- 20,000 drawn merges, each with 39 shuffled requests, against a model written for this review. They had many ties, holds of 0 days, and about 35,000 late extensions. Names, holds, answers and `--player` all agreed.
- About 50 pairs of names and tables: Latin, Greek, Cyrillic, Turkish, Hindi, Korean, Japanese, Thai and Arabic, rows that meet, and tables of 40,000 rows.
- Wrong, null and repeated fields, the edges of numbers and dates, control characters, names of 400,000 code points, files that are empty, cut short or doubled, the program's own output, and a full disk.
- The library from another project: a saved settlement, a replay after a restart, a `BadRequest` among good requests, and `stet prove`.
- test/large.sh with a million claimants, and long histories.

### For the owner to decide
None of these breaks SPEC.md, README.md or NOTES.md, but each could hurt a user. I saw each one. The worst come first.

1. **A refused late `return` ends the hold for good.** In examples/two-worlds.json, ben takes "Gale" on 2027-07-08, cho's return is refused the next day, and ben gives the name up. Once it's free, cho's `extend` gets `No name is held for you.` Had cho first sent `extend` and not `return`, that refusal would have cost nothing, and the later one is granted.
2. **A row can take names that don't look alike,** since rows are joined whatever their case. With the four true Greek rows `["H", "Η"], ["n", "η"], ["N", "Ν"], ["v", "ν"]`, "Van" loses its name to "Han". With `["B", "8"], ["b", "6"], ["G", "6"]`, "Gog" loses to "Bob". Nothing shows the studio which letters it has joined.
3. **Some look-alikes are both kept.**
   - The Arabic stretching stroke (U+0640) counts as a letter. So "محـمد" and "محمد" are both kept, and "مديـر" is kept though "مدير" is reserved. No table can mend that: `["ـ", ""]` and `["ح", "حـ"]` are refused.
   - Thai "น้ำ" and "นํ้า" are one word, typed in two ways. A row mends it for just one consonant and tone.
   - "Admi̇n", with a second dot on the i (U+0307), is kept though "Admin" is reserved.
   - As README.md warns, a run doesn't apply under an accent ("Laďa" and "Lacľa"), and "Kılıç" doesn't match "KILIÇ" without a row.
4. **The way that a name was typed can cost an uncontested owner that name.** The eight syllables of "대한민국최강전사" are allowed, but if they're stored decomposed (NFD), the name is over 16 code points and becomes "Player2". Persian "علی‌رضا" is lost for its non-joiner (U+200C) unless `punctuation` lists it, and the explanation blames a character that the player can't see.
5. **Long histories need far more memory than README.md's figure suggests.** Its million claimants have about 11 dates each. 200,000 with 1,000 dates each (a 2.6 GB file) took 28 s and 16 GB. 350,000 ran out of 24 GB, and the program was killed with no message.
6. **A rename to a name that's mine already spends my free rename.** cho's `rename` to the held "Gale" costs it, though a `return` is free. A `rename` to the temporary "STORM2" costs it and ends the hold too.
7. **`Registry.new` accepts a settlement that lacks an outcome.** With Willow's left out, another player's rename to "Willow" is granted, though the merge that was passed in still lists its owner.
8. **A suffix of letters can spell a rude word.** With `allows_digits` false and nine claimants called "Dic", the last is given "Dick", unless that's reserved.
9. **A little is given away.** The third loser of "Storm" is called "Storm4", which tells how many losers rank higher. With `--player`, standard error can name another player's character, so it mustn't be passed on.

The open question in NOTES.md behaves as it says: a late extension is refused while another has the name, and for the 30 days after they give it up.
