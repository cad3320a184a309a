# Reviews

## 2027-01-09, at a867451: three bugs

This review looked where the one below didn't.

### What I tried
- Formats that allow other spaces and joiners. Rows of vowel signs and accented letters, in Tamil, Malayalam, Kannada, Bengali, Hindi, Vietnamese and Arabic. Blank letters, and text that isn't valid Unicode.
- 48,000 drawn merges with odd tables in mixed scripts, and tight formats. None panicked or changed with its order, and every final or held name was kept when it was settled again. Rows were tried between two other letters, and only failed where an entry began with an accent or a vowel sign.
- 100,000 Latin, Greek and Cyrillic names with stacked accents, each against its upper case, lower case, NFC, NFD and NFKC. All matched.
- 300,000 claimants with short Chinese or Korean names, with one name and no room for a suffix, with their suffixes taken or reserved, and all of one player. The slowest took 12 s. Names of 400,000 accents, loose Korean letters or flag symbols took under a second.
- Odd options and actions, pipes in place of files, closed input and output, and a library caller's mistaken requests.

### Bugs, worst first

**1. A full-width space at the end gets past a taken or reserved name.** The format has to allow that space (U+3000), as a Japanese or Chinese game might.

```json
{"date": "2027-01-08", "reserved": ["Admin"],
 "policy": {"formats": {"guild": {"min_length": 2, "max_length": 24, "punctuation": " \u3000"}}},
 "claimants": [
  {"kind": "guild", "world": "n", "id": "1", "player": "ann", "name": "Red Fox", "created": "2020-01-01"},
  {"kind": "guild", "world": "s", "id": "1", "player": "ben", "name": "Red Fox\u3000", "created": "2021-01-01"},
  {"kind": "guild", "world": "s", "id": "2", "player": "cho", "name": "Admin\u3000", "created": "2021-01-01"}]}
```

- *The right answer:* ben and cho lose their names, as they would with an ordinary space. NOTES.md says that a valid name has "no space at an end or beside another", and that nobody ends up with a name that looks like mine (rule 1). The program itself takes U+3000 for a space when it matches "Red\u3000Fox" with "Red Fox".
- *What it did:* all three are `kept`, with no conflict. After the merge, a `create` of "Admin\u3000" is granted too, while "Admin " is refused for its space.
- It's the same at the start of a name, for two in a row, and for a no-break space (U+00A0) if that's allowed. So it is for "Admin \u200c", whose last space hides behind a non-joiner, if that's allowed for Persian. Neither the row `[" ", "\u3000"]` nor reserving "Admin\u3000" stops it.

**2. Some rows of vowel signs are accepted, and then ignored.** Each entry here is one character: Tamil's long and short o (U+0BCB and U+0BCA).

```json
{"date": "2027-01-08", "look_alikes": [["\u0bcb", "\u0bca"]],
 "claimants": [
  {"world": "n", "id": "1", "player": "ann", "name": "மோகன்", "created": "2020-01-01"},
  {"world": "s", "id": "1", "player": "ben", "name": "மொகன்", "created": "2021-01-01"}]}
```

- *The right answer:* ann keeps the name and ben loses it, since the two differ only by that row, and SPEC.md says that no two final names match after the look-alike rules. Failing that, the table should be refused. README.md's exception is for a run under an accent or a vowel sign, and this row has no run.
- *What it did:* both are `kept`, with no conflict and no warning. A reserved name is got past in the same way.
- Malayalam `["ോ", "ൊ"]`, Bengali `["ো", "ৌ"]` and Kannada `["ಿ", "ೀ"]` are ignored too. So is Hindi `["ो", "ाे"]`, for "मोहन" and "माेहन", though its second entry is two signs. Yet Tamil `["ெ", "ே"]` and Hindi `["ो", "ौ"]` work, so a studio can't tell which of its rows count.

**3. One badly encoded name refuses the run, without saying where it is.** In a merge of 1,000 claimants, I named one `"Hero\ud83d"`, which is what's left when a game cuts a name in the middle of an emoji.

- *The right answer:* a refusal that gives the place, as `"claimants[700].name": must be a string` does. README.md says of JSON that can't be read that "its first mistake is named by its place in the file".
- *What it did:* it exits with 1, and says only `bad input: "*": has half of a surrogate pair`. A `rename` to such a name gets the same words, after `bad requests`. With "Zoë" saved in Latin-1, it says only `bad input: must be JSON in UTF-8`. The studio has to find the name by other means, perhaps among a million.

### For the owner to decide
I saw each of these, and none clearly breaks a stated rule. The worst come first.

1. **One mistyped year stops a registry.** A library caller puts a `return` dated 2072 for 2027, for a claimant with no hold. It's refused, but every hold has now run out, and each correctly dated request fails with a `BadRequest`. The only way back is a new registry, replayed without that request.
2. **A row with an accented letter stops at a second accent or a vowel sign,** though README.md warns only of runs. `["ज़", "ज"]` matches "ज़मन" with "जमन", but not "ज़ोया" with "जोया". `["ơ", "o"]` matches "Sơn" with "Son", but not "Lợi" with "Lọi".
3. **More look-alikes are kept under the default formats.** With "Admin" reserved, a player keeps "Admin" followed by U+13441 (a blank hieroglyph) or U+16FE4 (a filler), and "ᴀᴅᴍɪɴ" in small capitals. "Νίκος" doesn't match "ΝΙΚΟΣ", which is how Greek writes it in capitals.
4. **A transfer can beat years of play.** Since a transfer resets `created`, and that day counts as activity, a "Bob" that was never played, but was moved 38 days before the merge, beats one with 252 days played, the last 102 days before. The loser is told that the other "had the more recent activity, or its player did".
5. **An empty id stops a library caller's program.** Building a `Request` with one is a panic (exit 101), and not a `BadRequest`. README.md doesn't tell callers to check it first.
6. **NOTES.md's second open question is settled already.** The ticket on requests says "Settled as built: malformed JSON is refused by its place in the file."

## 2027-01-09, at ad736f7: no bug found

### What I tried
- 20,000 drawn merges, each with 39 shuffled requests, against a model written for this review. They had many ties, holds of 0 days, and about 35,000 late extensions. Names, holds, answers and `--player` all agreed.
- About 50 pairs of names and tables: Latin, Greek, Cyrillic, Turkish, Hindi, Korean, Japanese, Thai and Arabic, rows that meet, and tables of 40,000 rows.
- Wrong, null and repeated fields, the edges of numbers and dates, control characters, names of 400,000 code points, files that are empty, cut short or doubled, the program's own output, and a full disk.
- The library from another project: a saved settlement, a replay after a restart, a `BadRequest` among good requests, and `stet prove`.
- test/large.sh with a million claimants, and long histories.

### For the owner to decide
None of these breaks SPEC.md, README.md or NOTES.md, but each could hurt a user. I saw each one. The worst come first.

1. **A refused late `return` ends the hold for good.** In examples/two-worlds.json, ben takes "Gale" on 2027-07-08, cho's return is refused the next day, and ben gives the name up. Once it's free, cho's `extend` gets `No name is held for you.` Had cho first sent `extend` and not `return`, that refusal would have cost nothing, and the later one is granted.
2. **A row can take names that don't look alike,** since rows are joined whatever their case. With the four true Greek rows `["H", "Η"], ["n", "η"], ["N", "Ν"], ["v", "ν"]`, "Van" loses its name to "Han". With `["B", "8"], ["b", "6"], ["G", "6"]`, "Gog" loses to "Bob". Nothing shows the studio which letters it has joined.
3. **Some look-alikes are both kept.**
   - The Arabic stretching stroke (U+0640) counts as a letter. So "محـمد" and "محمد" are both kept, and "مديـر" is kept though "مدير" is reserved. No table can mend that: `["ـ", ""]` and `["ح", "حـ"]` are refused.
   - Thai "น้ำ" and "นํ้า" are one word, typed in two ways. A row mends it for just one consonant and tone.
   - "Admi̇n", with a second dot on the i (U+0307), is kept though "Admin" is reserved.
   - As README.md warns, a run doesn't apply under an accent ("Laďa" and "Lacľa"), and "Kılıç" doesn't match "KILIÇ" without a row.
4. **The way that a name was typed can cost an uncontested owner that name.** The eight syllables of "대한민국최강전사" are allowed, but if they're stored decomposed (NFD), the name is over 16 code points and becomes "Player2". Persian "علی‌رضا" is lost for its non-joiner (U+200C) unless `punctuation` lists it, and the explanation blames a character that the player can't see.
5. **Long histories need far more memory than README.md's figure suggests.** Its million claimants have about 11 dates each. 200,000 with 1,000 dates each (a 2.6 GB file) took 28 s and 16 GB. 350,000 ran out of 24 GB, and the program was killed with no message.
6. **A rename to a name that's mine already spends my free rename.** cho's `rename` to the held "Gale" costs it, though a `return` is free. A `rename` to the temporary "STORM2" costs it and ends the hold too.
7. **`Registry.new` accepts a settlement that lacks an outcome.** With Willow's left out, another player's rename to "Willow" is granted, though the merge that was passed in still lists its owner.
8. **A suffix of letters can spell a rude word.** With `allows_digits` false and nine claimants called "Dic", the last is given "Dick", unless that's reserved.
9. **A little is given away.** The third loser of "Storm" is called "Storm4", which tells how many losers rank higher. With `--player`, standard error can name another player's character, so it mustn't be passed on.

The open question in NOTES.md behaves as it says: a late extension is refused while another has the name, and for the 30 days after they give it up.
