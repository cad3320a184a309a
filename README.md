# Names after a server merge

When an online game merges its worlds, several players may own the same name, or names that look alike. This program decides who keeps each character or guild name. Everyone else gets one of the alternatives that they listed or a temporary name, along with compensation and a private explanation. After the merge, it also answers players who return, rename, create a character or need more time.

It's a library for a game's studio, with a small command that drives it. Its main promises are proved: no two final names match, a name that's valid, unreserved and uncontested is kept, everyone ends with a valid name, and the order of the input never changes the outcome. Which names match, and which characters are valid, is only tested. [What's proved, and what's tested](#whats-proved-and-whats-tested) has the details.

## Settling a merge
Run `stet build` in this folder, which writes the command to tmp/main. The command reads a merge as JSON, from a file or else from standard input.

In [examples/two-worlds.json](examples/two-worlds.json), three players have a name that looks like Storm. One of them is cho, who hasn't played since 2024. This prints what cho is told:

```console
$ tmp/main examples/two-worlds.json --player cho
Your character "STORM" from south couldn't keep its name, because another with the same name, or one like it, had the more recent activity, or its player did.
Your alternative "Tempest" isn't available, because it or a name like it is in use or set aside.
It has the temporary name "STORM2" until you choose another.
Since you were away, "Gale" is held for you through 2027-07-07.
You receive 101 credits and 1 free rename.
```

Without `--player`, the command prints the whole settlement as JSON, for the studio to apply. It starts with the strongest claimant, who is ann:

```console
$ tmp/main examples/two-worlds.json | head -n 13
{
  "outcomes": [
    {
      "claimant": {
        "kind": "character",
        "world": "north",
        "id": "1"
      },
      "player": "ann",
      "old_name": "Storm",
      "name": "Storm",
      "status": "kept"
    },
```

The command exits with 1 if it refuses the input, 2 for a wrong option or a file that can't be read, and 3 if output was lost. Standard error is for the studio, and may name any claimant.

## How names are settled
Each character or guild is a *claimant* of the name that it had.

1. **Matching.** Names match if they differ only in case, in the studio's look-alikes, or in [how they were typed](#plain-spellings), such as with wide letters or invisible characters. Characters and guilds share one pool, so a game with two pools should settle each in a run of its own.
2. **Ranking.** A claimant that was played lately comes first, then one whose player is playing another character, and then one whose player is absent. Among equals, more days played wins, then the older claimant, and then the first by world and id. Days count however long ago they were, so a player who comes back has their full claim. A day before `created` counts too, since a transfer resets that date.
3. **Keeping.** Each name goes to its strongest claimant, even an absent one. Nobody keeps a name that's invalid or matches a reserved one.
4. **Alternatives.** Those who lost take turns, the strongest first, and each gets their first alternative that's allowed and free. It's never free if it matches a name that only someone else had.
5. **Temporary names.** A loser with no free alternative gets a name such as Storm2. So does an absent player, whose first free alternative is held for their return.
6. **Compensation.** Every loser gets credits, a free rename and an explanation.

## Input
[examples/two-worlds.json](examples/two-worlds.json) is a whole merge. An unknown field is refused, and the command names it. Text that isn't UTF-8, or has half of a surrogate pair, is refused too, and the command gives the first such place, as in `line 3, column 14`. The same goes for requests.

| Field | What it holds |
|-|-|
| `date` | The day of the merge |
| `claimants` | Each has `world`, `id`, `player`, `name` and `created`, and may have `kind` (`character` or `guild`), `played` (dates) and `alternatives` (the favorite first). A guild's `player` is its leader, and its `played` has the days on which any member played |
| `reserved` | Names that nobody may have |
| `look_alikes` | Rows of spellings that look alike, such as `["o", "0"]` or `["m", "rn"]` |
| `policy` | Any of the settings below, which are shown with their defaults |

```json
{
  "absent_after_days": 90,
  "hold_days": 180,
  "set_aside_days": 30,
  "credits_per_loss": 100,
  "credits_per_day_played": 1,
  "formats": {
    "character": {"min_length": 2, "max_length": 16, "allows_digits": true, "punctuation": ""},
    "guild": {"min_length": 2, "max_length": 24, "allows_digits": true, "punctuation": " '-"}
  }
}
```

A claimant was played lately if it was played, or created, within `absent_after_days` of the merge. An absent player's alternative is held for `hold_days` after it. A loser gets `credits_per_loss`, and `credits_per_day_played` for each day that it was played on.

Set `formats` to the game's own rules, because a name that breaks them is replaced. A format that you give needs both lengths, and allows no punctuation unless it lists some. `min_length` can't be above 255, and `max_length` has no such limit. Lengths count code points.

### The look-alike table
Each row lists spellings that look alike, and names that differ only in those match. With `["o", "0"]`, "B0b" matches "Bob". Case never counts, so it needs no row.

A letter may look like one run of other letters, as m does "rn", and those may look like runs in turn. A table is refused if its rows, applied to one another, spell one letter out as more than 64 letters.

Rows that share a letter or a run are joined, whatever its case, so they can make names match that don't look alike. `["I", "l"]` makes "Mail" match "Mall". The four true rows `["H", "Η"]`, `["n", "η"]`, `["N", "Ν"]` and `["v", "ν"]`, which each pair a Latin letter with a Greek one, make "Van" lose to "Han".

If your table or your players' names go beyond ASCII, also read [Fine points of Unicode](#fine-points-of-unicode).

## Output
`outcomes` has an entry for each claimant, with its `name` and a `status` of `kept`, `alternative` or `temporary`. A loser's also has `compensation`, `explanation` and perhaps `held`. `conflicts` lists each contested name's keeper and losers. A player may see their own outcomes, but the whole settlement is for the studio alone.

## After the merge
`--requests FILE` reads a JSON list such as [examples/requests.json](examples/requests.json). Each request has a `number` (whole, from 1), a `date`, an `action`, and a claimant's `world`, `id` and perhaps `kind`. They're decided by number. Here cho comes back on the hold's last day:

```console
$ tmp/main examples/two-worlds.json --requests examples/requests.json --player cho
Request 3: "Gale" is now yours.
```

| `action` | Its fields | What it does |
|-|-|-|
| `return` | | Takes the held name, and spends no rename. After the hold's last day, the name has to be free. Granted or not, the hold is then gone |
| `rename` | `name`, and perhaps `paid` | Spends the free rename, unless `paid` is true. A granted one ends the hold, and a refused one changes nothing |
| `create` | `name`, `player` | Adds a character or guild with no free rename, if the name is granted |
| `extend` | `until` | Makes that date the hold's last day. It has to be later than the last day so far, and not before the request's date. After the hold's last day, the name has to be free. A refused one changes nothing |

A name is granted if it's allowed for that kind, and matches none of these:
- another claimant's current name, even a temporary one;
- a name that's held for another, through the hold's last day;
- a name that another gave up by a rename or return, through `set_aside_days` after that day;
- a name that was invalid at the merge, unless the asker's name going into the merge matches it too.

A hold may be extended any number of times, until a return or a granted rename ends it. The merge's own settlement and explanations keep the first date.

| An `extend` is told | If |
|-|-|
| `No name is held for you.` | There never was a hold, or it has been ended |
| `That date wouldn't extend your hold.` | Otherwise, `until` is too early |
| `"Gale" isn't available, because it or a name like it is in use or set aside.` | Otherwise, the last day has passed, and the name is no longer free |
| `"Gale" is held for you through 2027-12-31.` | It's granted |

The output has `answers`, each with `number`, `granted` and `message`, and `names`, in the order of the outcomes and then of creation. Each of those has `claimant`, `player`, `name`, `temporary`, `free_renames`, and `held` if a hold lasts on the last request's date. With `--player`, it's only that player's answers, as above.

The whole run is refused for a field that's unknown, missing or another action's. The message names the field, and gives the request's position in the list, from 0. It's also refused, naming the lowest such number, for a repeated number, a date before the merge or before a lower number's date, an unknown claimant, or a `create` of one that exists.

## Using the library in another project
The library isn't a package, so `stet add` can't add it. Copy every .stet file in src/ except main.stet, and the one in src/proofs/. Run this at the top of your project, with `NAMES` set to this project's folder:

```sh
mkdir -p src/names/proofs
cp "$NAMES"/src/*.stet src/names/
cp "$NAMES"/src/proofs/allocation.stet src/names/proofs/
rm src/names/main.stet
```

Then import `./names/merge`, build a `Merge` or read one from JSON, and call `settle`. It has the same limits as the command, and fails with the same messages. With this as your src/main.stet, `stet run < "$NAMES"/examples/two-worlds.json` prints "St0rrn is now Tempest", and four more lines:

```stet
import io
import json
import ./names/merge

fn main() {
  request = json.decode_strict<merge.Merge>(io.read_stdin())
  for outcome in merge.settle(request).outcomes {
    Console.print("{outcome.old_name} is now {outcome.name}")
  }
}
```

To put requests one at a time, make a `Registry` once from the merge and its settlement, and keep it. `answer` looks at just the asker and the name, and so does `find`, while `names()` lists everyone. With the same input, this prints `"Gale" is now yours.` and `cho is Gale`:

```stet
import format { Flat }
import io
import json
import time { Date }
import ./names/merge
import ./names/registry { Registry }
import ./names/requests { Request }

fn main() {
  merged = json.decode_strict<merge.Merge>(io.read_stdin())
  settlement = merge.settle(merged)
  var registry = Registry.new(merged, settlement)

  // The other actions are :rename(requests.Rename { … }), :create(requests.Create { … }) and
  // :extend(requests.Extend { until }).
  date = Date.of(2027, 3, 1) else panic("that's a date")
  request = Request { number: 1, date, world: "south", id: "2", action: Flat(:take_held) }
  Console.print(registry.answer(request).message)
  if registry.find(request.claimant()) is some(entry) {
    Console.print("{entry.player} is {entry.name}")
  }
}
```

Numbers have to rise. Where the command would refuse the whole run, `answer` fails with a `BadRequest` and changes nothing, so you can carry on. A registry lives in memory: to get it back after a restart, make a new one from the saved settlement, and give `answer_all` the requests that were answered. `Registry.new` refuses a settlement whose names break today's rules, even if an earlier version of the library made it.

The claims come with the files, so your first `stet prove` takes a minute or so longer.

## Limits
- **Long histories need a lot of memory.** A million claimants from test/large.sh took about 10 seconds and 2.8 GB, or 12 seconds and 3 GB with a million requests. But those have only about 11 dates each, and 200,000 claimants with 1,000 dates each took 16 GB.
- **A transfer can beat years of play.** A transfer resets `created`, and that day counts as activity. So a character that was moved last month and never played ranks above a veteran whose player is absent.
- **A suffix of letters can spell a word.** If digits aren't allowed, temporary names end in letters, and the eighth loser of "Par" is called "Park". Reserve any word that mustn't come up.
- **One request with a mistyped year ends every hold in a `Registry`.** A request that's dated 2072 for 2027 moves the registry to that date, even if it's refused, and every correctly dated one then fails with a `BadRequest`. To recover, make a new registry, and give it the requests without that one.
- **An empty id in a `Request` is a panic,** and not a `BadRequest`, so check an id before you build one. The command refuses it as it reads the JSON.

## What's proved, and what's tested
A name is *allowed* if it's valid and matches no reserved name. The proofs take the code's word for which names match, which characters and spacing are valid, and which tables can be used: those are only tested. They also cover only calls that finish, so they don't rule out a panic, or running out of time or memory.

These are proved of what `settle` returns, for a merge of any size. [src/promises.stet](src/promises.stet) has the claims.
- **Outcomes.** Every claimant has exactly one. They're in the order of the ranking above, worked out from the studio's dates, down to the tie-break.
- **Allowed names.** Every final or held name is allowed, and has a length within the policy's limits. No two claimants have final or held names that match. A name is only called too short, too long or reserved if it is.
- **Keeping.** An allowed name is kept, unless a stronger claimant had an allowed one that matches it. Every other name is lost, so an invalid or reserved one is lost even if it's uncontested. Nobody gets a name that matches one which only someone else had.
- **Alternatives.** A loser only misses an allowed alternative if someone else had a name like it, or a stronger claimant got one. It never goes to a weaker claimant, unless it was theirs already. Nobody is given an alternative that they didn't list. An absent player's is held for the policy's days, and anyone else gets theirs at once.
- **Compensation.** Every loser gets exactly the policy's credits and one free rename, and a keeper gets nothing.
- **Explanations.** Every loser gets one, with exactly the words in [src/wording.stet](src/wording.stet). It gives their own names, hold and credits, the alternatives that they missed, and one reason for the loss. The reason is what was wrong with the name, or else the first rule of the ranking that put its keeper ahead, in words that are true of the records.
- **Missed alternatives.** An allowed one always gets the same sentence, whatever the cause. That sentence is true: it matches another claimant's final or held name, or the invalid name that one had.
- **Order.** Reordering the claimants, their dates, the reserved names, the table's rows or a row's entries gives the same settlement. If a merge is settled in one order, it's settled in all.

These are proved of a `Registry`, after any requests. [src/registry_promises.stet](src/registry_promises.stet) and `Registry.answer` have the claims.
- **Names.** Every name is allowed, no two match, and none matches a name whose hold still lasts. `Registry.new` checks on every call that the settlement starts out that way, but not that it has every claimant.
- **Holds.** A return that's dated by the hold's last day gets the held name, whatever others have asked for, unless that claimant has already returned or been granted a rename. That includes a last day that came from an extension, even a late one.
- **Extensions.** One that's dated by the hold's last day, and asks for a later day, is granted. Any that's granted makes `until` the hold's last day, and that's never before the request's date. None shortens a hold or changes anyone's name or free renames, and a refused one changes nobody's hold.
- **Others.** A request never changes another claimant's name or free renames, or ends their hold early.
- **Mistakes.** If `answer` fails with a `BadRequest`, nothing changes. That isn't so of `answer_all`, which leaves the lower numbers decided and returns no answers.

Those rules are about what the registry records when `answer` accepts a request. It's only tested that a sound request is accepted, that `answer_all` and the command put every request in turn, and that `names` and `find` show holds and free renames as they're recorded.

Two more are proved in src/merge.stet and src/main.stet:
- A merge is refused if a claimant is listed twice, a date is after the merge, a hold would end after 9999, a `min_length` is above 255, or the table can't be used. Any other refusal says that no temporary name is left. That none is left is only tested.
- With `--player`, standard output has just that player's explanations, or with `--requests` just the answers that are marked as theirs. It has nothing if the input is refused. That each answer is marked with the right player, and that `main` adds nothing to what `run` prints, is only tested.

These are only tested:
- **What matches.** A model on drawn tables checks that neither too little nor too much matches, and so does a trial of every character up to U+1FFFF. Rows are tried beside each of those letters and digits, and drawn tables are compared with the same ones cut into pairs. Drawn rows of accents and vowel signs are tried between other signs, and compared with a model of their own.
- **What's valid.** Characters and spacing are compared with a model on short names, with every Unicode space. The words for those faults are checked on examples.
- **Temporary names.** Tests check that one is found, how it's spelled, and that it's like no name that anyone asked for.
- **Refusals.** Tests check which tables are refused, including for a plain spelling, a row of signs or the limit of 64 letters. They also check that entries are named as they were typed, and that a refusal has the same words in any order of input. JSON that can't be read is the exception: its first mistake is named by its place in the file.
- **Answers to requests.** Drawn requests are compared with a model, for whether a rename, a create, a late return or a late extension is granted, the name that it gives, the free renames that each claimant starts with and spends, and every answer's words. Those also check that an answer is the same in any order of the list, and with or without higher numbers, and that `Registry.new` accepts what `settle` returned. Which requests refuse the whole run is checked on examples.
- **Conflicts.** Their list is compared with a model.
- **Privacy beyond the words.** `--player` prints the same when the others' worlds, ids, players, spellings and dates are changed without changing the ranking. An explanation is the same whether a missed alternative is in use, held or was invalid, apart from a temporary name's suffix. A loser can still tell that an alternative isn't available, and a suffix such as Storm4 hints at how many others lost that name.
- **The command.** Apart from the claim above, tests check its JSON, its exit codes and a large merge with its requests.
- **This page.** Scripts run its commands, and follow its steps for another project, as they're shown.

Whole merges are also compared with a separate model, and every sentence of their explanations is looked up in the records.

The input's fields, such as an id that can't be empty, are checked at run time as the JSON is read.

## Fine points of Unicode
### Plain spellings
The *plain spelling* of a name or a table's entry is what's left once some differences are removed: case, width, style (as in `ﬁ` and `𝐁`), invisible characters, Arabic's stretching stroke (U+0640), and how an accent was typed. It's ss for `ß`, s for `ſ` and a for `Ａ`. Names are compared by their plain spellings, so "Straße" matches "STRASSE" without any row.

For the same reason, **a row can't tell `ß` from ss.** `["B", "ß"]` would stop "ßob" from posing as Bob, but would also make Bob match Boss. So a table is refused if an entry isn't all ASCII but its plain spelling is, unless you list that spelling too, in ASCII of any case. It has to be in the same row, or in one that's linked to it, directly or through others, by entries typed exactly alike.

| Rows | Result |
|-|-|
| `["a", "Ａ", "@"]` | Accepted |
| `["B", "ß"]` | Refused |
| `["B", "ß"], ["ß", "ss"]` | Accepted, and Bob matches Boss |
| `["f", "ſ"], ["s", "5"]` | Refused, since nothing links the rows |

### Accents and vowel signs
**A row with a run doesn't apply under an accent or a vowel sign.** `["d", "cl"]` doesn't match "Laďa" with "Lacľa", and `["ख", "रव"]` doesn't match "खान" with "रवान". So for Hindi, add a row for each form that the letter takes in your players' names: with each vowel sign, with a nasal dot, and joined to another consonant. These rows cover खत, खान, खुशी, खांडे and मुख्य, and खेल would need one more:

```json
[["ख", "रव"], ["खा", "रवा"], ["खु", "रवु"], ["खां", "रवां"], ["ख्य", "रव्य"]]
```

**A row with an accented letter needn't apply under a second accent or a vowel sign.** `["ơ", "o"]` matches "Sơn" with "Son", but not "Lợi" with "Lọi". That takes `["ợ", "ọ"]`.

**A row of accents or vowel signs alone applies after any letter,** and joins no other signs. Tamil's `["ோ", "ொ"]` matches "மோகன்" with "மொகன்", and leaves "மேகன்" and "மெகன்" apart. If such a row can't be applied everywhere, the table is refused, and its entries are named. Telugu's `["ై", "ె"]` is one, since Unicode could sort another sign between the two parts of the first. List each letter with those signs instead, as in `["కై", "కె"]`.

**A row of signs may not apply after an iota subscript,** as in "ᾳ", since the subscript counts as a letter of its own.

### Particular scripts
**For Turkish,** add the row `["i", "ı", "İ"]`. Without it, "Kılıç" doesn't match "KILIÇ", nor "İpek" "ipek". With it they do, and so do "sık" and "sik".

**These still need rows:** small capitals ("ᴀᴅᴍɪɴ"), as in `["a", "ᴀ"]`, an extra dot on an i, as in `["i", "i\u0307"]`, and Greek capitals without their accent ("ΝΙΚΟΣ" for "Νίκος"), as in `["ι", "ί"]`.

**For Persian,** list the non-joiner (U+200C) in the format's `punctuation`. Otherwise a name that has one is lost, for a character that its player can't see.

**A decomposed name counts as longer,** since lengths count code points. The eight syllables of "대한민국최강전사" are allowed, but if they're stored decomposed (NFD) the name is over 16 and is lost. So give the program composed names (NFC).

**Two kinds of look-alike get past the matching.** N'Ko's stretching stroke (U+07FA) counts as a letter, unlike Arabic's. Thai "น้ำ" doesn't match "นํ้า", which is the same word typed another way.
