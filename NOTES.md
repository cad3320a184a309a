# Notes

## Open questions about the spec
- **May a stretching stroke stand beyond a space at the end of a name, as in "Admin ـ"?** The ticket says that a stroke stays valid, but also that neither a stroke nor a space at an end gets past a name. So such a name is valid, and that space doesn't count in matching: it matches "Admin". A table's entry is read in the same way. Between words, as in "Red ـ Fox", the spaces still count, as they do in "Red - Fox".

## Rules that must always hold
1. Nobody ends up with a name that matches mine, or looks like it.
2. If my name is allowed and nobody else has one like it, I keep it, whoever asks for it and however long I've been away.
3. Every character and guild ends with exactly one name, which is valid and isn't reserved.
4. The order of the input never changes the outcome, or the refusal of a merge that could be read. Only the order of my own alternatives counts.
5. At the merge, I never lose a name, or an alternative, to a weaker claim, unless it was theirs already.
6. If I lose my name, I'm compensated and told why, and nobody is told who I am or when I played.
7. Every sentence of my explanation is true of the studio's records.
8. My explanation names the rule that decided, and tells me nothing else about the keeper.
9. No sentence tells me whether an alternative that I missed, or a name that I asked for later, is in use, held, given up, or was someone's invalid name.
10. If I return by my hold's last day, extended or not, and not having renamed, I get my held name, whatever others have asked for.
11. After every request, all names are allowed and no two match.
12. An answer never changes when higher-numbered requests are added.
13. An extension never shortens a hold, and never changes anyone's current name or free renames.
14. Adding invisible characters or stretching strokes never gets past a taken or reserved name. Nor does a space at an end.
15. An accepted row of accents or vowel signs is never ignored.

## Other rules
- Characters and guilds share one pool of names, so a guild can lose its name to a character. A game with two pools can settle each in a run of its own.
- A returning player is protected in three ways: time away never lowers a claim once the player is back, an absent player keeps any uncontested name, and an absent player who loses has an alternative held for their return.
- A reserved or invalid name is lost even if it's uncontested, and its owner is compensated. Nobody else gets it, or a look-alike of it.
- Claims are ranked, and losses are compensated, by the order and the amounts in README.md.
- Rows of the look-alike table that share a letter or a run are joined, whatever its case. So a row that pairs `I` with `l` also makes "Mail" match "Mall". An entry also stands for its plain spelling. That needn't be listed if it isn't ASCII, so `["u", "µ"]`, with the micro sign, also makes u match the Greek μ and its capital.
- A row that pairs two plain letters also pairs their accented forms. Otherwise accents count, as do spaces and punctuation.
- A modern Korean syllable is one letter, and so is each loose consonant or vowel, as in "ㅋㅋ". But loose ones that spell a syllable, as "ㄱㅏ" does, count as that syllable, and so do their look-alikes. A row of loose ones also reaches inside syllables, so with `["ㅇ", "o"]`, 애 and 에 become runs, and can't be paired.
- The invisible characters are those that Unicode calls default ignorable, and U+13441, U+13442 and U+16FE4. One is only valid in a name if the format's `punctuation` lists it.
- A table is refused if it has an entry that's empty, or has only invisible characters and stretching strokes, or if it needs two different runs of letters to match, as `m` with both `rn` and `nn` does, or a letter to match a run that has that letter. The refusal names two entries of one row, as the studio typed them. The command escapes any control character or direction mark in them.
- A row of signs (accents or vowel signs) applies whatever other signs the letter has, and so do the signs of a row that also lists letters. Thai's and Lao's AM count as signs. Greek's iota subscript counts as the letter iota, so a row can't pair it with a sign, and a sign that's typed after it may belong to either letter.
- A row of signs is refused only for that, or if an entry has several parts and other rows don't already make it match. Then it's refused if Unicode would sort its signs differently among a letter's others, if it overlaps itself or another row so that a name could be read in two ways, or if one swap could set off a chain of others that shorten nothing, as with two signs in either order.
- The limit of 64 letters also holds for a single row. It counts the letters of plain spellings, each with its accents, and its refusal names no entry. Letters that cling together, such as bare accents, also reach it once they're longer than 64 of the table's longest entry.
- A valid name has letters of any script, with their accents, and the digits and punctuation that its format allows. It has at least one letter or digit, and no space at an end or beside another. A stretching stroke is valid wherever a letter is, but doesn't count as that one letter, even with a vowel sign on it. A name's length counts code points.
- Every Unicode space that the format allows counts as a space, and an allowed invisible character neither hides an end nor separates two spaces. A name with one that isn't allowed, other than the ordinary space, "has a character that names can't have".
- A reserved name only blocks whole names that match it, and not longer ones that contain it.
- Matching names contest each other even if they're from one world, or belong to one player. An invalid name contests nothing.
- If a name is invalid, only its owner may take a valid spelling of it as an alternative. For anyone else it's set aside, even if nobody ends up with it. They're told that it "isn't available, because it or a name like it is in use or set aside", as they are of a name that's in use or held.
- The day that a claimant was created counts as activity when deciding who's absent, but not as a day played. A guild's activity doesn't make its leader present.
- Worlds and ids are compared as text in a tie, so "10" comes before "9". If both are equal, a character comes before a guild.
- A temporary name never matches a name that anyone had or asked for. It's the lost name with a suffix, which is letters if digits aren't allowed, and it starts with "Player" or "Guild" if the lost name wasn't allowed. Suffixes count up by rank.
- The whole merge is refused if a claimant is listed twice (the same kind, world and id), if a date is after the merge, if a hold would end after the year 9999, if either kind's `min_length` is above 255 (even with no claimant of that kind), or if names are so short that no temporary one is left.
- If the loser ranks as absent and the keeper doesn't, the reason is that the keeper "had the more recent activity, or its player did", whether or not the keeper itself was played lately. A loser whose player is playing another character, and who loses to one that was played lately, is told only that it "had the more recent activity".
- `--player` prints nothing for a player who lost nothing, and refuses one who isn't in the merge.
- Requests are decided by number alone, and ranking plays no part. Their order in the file changes neither an answer nor the refusal of a list that could be read.
- My own current, held or given-up name never stands in my way, but that of my player's other character or guild does. A rename to the name that I already have is granted, and spends the rename like any other.
- A name that was invalid at the merge stays set aside for good, even after its owner has taken another. So does a valid name like it: if "W0lf" was invalid, nobody new can have "Wolf" once its keeper gives it up.
- A hold that ends without a return leaves its name free at once, though a late extension may hold it again. Only a name that was in use, even a temporary one, is set aside when it's given up.
- A late `return` that's refused gets the words for a name that isn't available. It ends the hold too, so there's none left to extend.
- A late `extend` is refused while the name is another's, or is set aside for another who gave it up. The player may ask again once it's free.
- An `extend` whose date wouldn't extend the hold is told that, whether or not the name is still free.
- If a repeated number also has another mistake, the refusal says that it's repeated. A `create` of a claimant that exists refuses the run even if its name would have been refused.
- With an empty list of requests, `names` is as of the merge's date.
- With `--requests`, `--player` prints nothing for a known player who made no request. The answer to a `create` goes to the player that it names.
