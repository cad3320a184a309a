# Notes

## Rules that must always hold
- After the merge, and after every request, each character and guild has exactly one name. It's valid, it isn't reserved, and it neither matches nor looks like anyone else's.
- Adding invisible characters, stretching strokes or a space at an end never gets past a taken or reserved name.
- An accepted row of accents or vowel signs is never ignored.
- If my name is allowed and nobody else has one like it, I keep it, whoever asks for it and however long I've been away.
- At the merge, I never lose a name, or an alternative, to a weaker claim, unless it was theirs already.
- If I lose my name, I'm compensated and told why. My explanation names the rule that decided, and every sentence of it is true of the studio's records.
- Nobody is told who I am or when I played. A loser learns nothing about the keeper but the rule that decided. No sentence tells me whether a name that I asked for, at the merge or later, is in use, held, given up, or was someone's invalid name.
- The order of a merge or a list of requests that could be read never changes an outcome, an answer or a refusal. Only the order of my own alternatives counts.
- An answer never changes when higher-numbered requests are added.
- If I return by my hold's last day, extended or not, and not having renamed, I get my held name, whatever others have asked for.
- An extension never shortens a hold, and never changes anyone's current name or free renames.

## Other rules

### Valid names
- A valid name has letters of any script, with their accents, and the digits and punctuation that its format allows. It has at least one letter or digit, and no space at an end or beside another.
- The invisible characters are those that Unicode calls default ignorable, and U+13441, U+13442 and U+16FE4. One is only valid in a name if the format's `punctuation` lists it.
- Every Unicode space that the format allows counts as a space, and an allowed invisible character neither hides an end nor separates two spaces. A name with one that isn't allowed, other than the ordinary space, "has a character that names can't have".
- A stretching stroke is valid wherever a letter is, but doesn't count as the one letter that a name needs, even with a vowel sign on it.
- A reserved name only blocks whole names that match it, and not longer ones that contain it.

### Matching
- Accents, spaces and punctuation count, but a space that only strokes keep from an end doesn't, in a name or in a table's entry. So "Admin ـ" is valid and matches "Admin", while "Red ـ Fox" stays apart from "Red Fox".
- An entry stands for its plain spelling even if that isn't ASCII, and then it needn't be listed. So `["u", "µ"]`, with the micro sign, also makes u match the Greek μ and its capital.
- A row of the look-alike table that pairs two plain letters also pairs their accented forms.
- A modern Korean syllable is one letter, and so is each loose consonant or vowel, as in "ㅋㅋ". But loose ones that spell a syllable, as "ㄱㅏ" does, count as that syllable, and so do their look-alikes. A row of loose ones also reaches inside syllables, so with `["ㅇ", "o"]`, 애 and 에 become runs, and can't be paired.
- A row of signs (accents or vowel signs) applies whatever other signs the letter has, and so do the signs of a row that also lists letters. Thai's and Lao's AM count as signs.

### Tables that are refused
- A table is refused if it has an entry that's empty, or has only invisible characters and stretching strokes.
- It's refused if it needs two different runs of letters to match, as `m` with both `rn` and `nn` does, or a letter to match a run that has that letter. That refusal names two entries of one row, as the studio typed them. The command escapes any control character or direction mark in them.
- A row of signs is refused if it pairs a sign with the iota subscript. Otherwise it's only refused if an entry has several parts and other rows don't already make it match. Then it's refused if Unicode would sort its signs differently among a letter's others, if it overlaps itself or another row so that a name could be read in two ways, or if one swap could set off a chain of others that shorten nothing, as with two signs in either order.
- The limit of 64 letters also holds for a single row. It counts the letters of plain spellings, each with its accents, and its refusal names no entry. Letters that cling together, such as bare accents, also reach it once they're longer than 64 of the table's longest entry.

### The merge
- A claimant is listed twice if two have the same kind, world and id. A `min_length` above 255 is refused even if no claimant is of that kind.
- Matching names contest each other even if they're from one world, or belong to one player.
- The day that a claimant was created isn't a day played. A guild's activity doesn't make its leader present.
- Worlds and ids are compared as text in a tie, so "10" comes before "9". If both are equal, a character comes before a guild.
- A temporary name is the lost name with a suffix, but starts with "Player" or "Guild" if the lost name wasn't allowed. Suffixes count up by rank.
- If the loser ranks as absent and the keeper doesn't, the reason is that the keeper "had the more recent activity, or its player did", whether or not the keeper itself was played lately. A loser whose player is playing another character, and who loses to one that was played lately, is told only that it "had the more recent activity".

### Requests
- My own current, held or given-up name never stands in my way, but that of my player's other character or guild does. A rename to the name that I already have is granted, and spends the rename like any other.
- A name that was invalid at the merge stays set aside for good, even after its owner has taken another. So does a valid name like it: if "W0lf" was invalid, nobody new can have "Wolf" once its keeper gives it up.
- A hold that ends without a return leaves its name free at once. Only a name that was in use, even a temporary one, is set aside when it's given up.
- A late `return` that's refused gets the words for a name that isn't available.
- If a repeated number also has another mistake, the refusal says that it's repeated. A `create` of a claimant that exists refuses the run even if its name would have been refused.
- With an empty list of requests, `names` is as of the merge's date.

### `--player`
- It prints nothing for a player who lost nothing, or with `--requests` for one who made no request. It refuses a player who is in neither the merge nor its requests.
- The answer to a `create` goes to the player that it names.
