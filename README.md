# Names after a server merge

A library, with a small command, that decides who keeps each character or guild name when game worlds merge. It returns final names, temporary names, compensation, and a private explanation for everyone who lost.

    stet build
    tmp/main examples/two-worlds.json                # the whole settlement, as JSON
    tmp/main examples/two-worlds.json --player cho   # what one player is told

```text
Your character "STORM" from south couldn't keep its name, because another with the same name, or one like it, had the more recent activity, or its player did.
Your alternative "Tempest" is taken, or looks like a name that is.
It has the temporary name "STORM2" until you choose another.
Since you were away, "Gale" is held for you through 2027-07-07.
You receive 101 credits and 1 free rename.
```

With no file, the command reads standard input. It exits with 1 if it refuses the input, 2 for a wrong option or a file that can't be read, and 3 if output was lost. A million claimants took 14 seconds and 2 GB.

To use the library from a module in src/, build a `Merge` or read one from JSON, and call `settle`:

```stet
import json
import ./merge

pub fn final_names(input: Str) -> List<Text> {
  settlement = merge.settle(json.decode_strict<merge.Merge>(input))
  settlement.outcomes.map(outcome => outcome.name)
}
```

## How names are settled
1. **Matching.** Names match if they differ only in case, width, invisible characters, how an accent was typed, or the studio's look-alikes. Characters and guilds share one pool.
2. **Ranking.** A claimant that was played lately comes first, then one whose player is playing another character, and then one whose player is absent. Among equals, more days played wins, then the older claimant, and then the first by world and id. Days count however long ago they were, so a player who comes back has their full claim.
3. **Keeping.** Each name goes to its strongest claimant, even an absent one. Nobody keeps a name that's invalid or matches a reserved one.
4. **Alternatives.** Those who lost take turns, the strongest first, and each gets their first alternative that's allowed and free. It's never free if it matches a name that only someone else had.
5. **Temporary names.** A loser with no free alternative gets a name such as Storm2. So does an absent player, whose first free alternative is held for their return.
6. **Compensation.** Every loser gets credits, a free rename and an explanation.

## Input
[examples/two-worlds.json](examples/two-worlds.json) is a whole merge. Unknown fields are refused.

| Field | What it holds |
|-|-|
| `date` | The day of the merge |
| `claimants` | Each has `world`, `id`, `player`, `name` and `created`, and may have `kind` (`character` or `guild`), `played` (dates) and `alternatives` (the favorite first). A guild's `player` is its leader, and its `played` has the days on which any member played |
| `reserved` | Names that nobody may have |
| `look_alikes` | Rows of spellings that look alike, such as `["o", "0"]` or `["m", "rn"]` |
| `policy` | Any of the settings below, which are shown with their defaults |

```json
{
  "absent_after_days": 90,
  "hold_days": 180,
  "credits_per_loss": 100,
  "credits_per_day_played": 1,
  "formats": {
    "character": {"min_length": 2, "max_length": 16, "allows_digits": true, "punctuation": ""},
    "guild": {"min_length": 2, "max_length": 24, "allows_digits": true, "punctuation": " '-"}
  }
}
```

Set `formats` to the game's own rules, because a name that breaks them is replaced. A format that you give needs both lengths, and allows no punctuation unless it lists some.

## Output
`outcomes` has an entry for each claimant, with its `name` and a `status` of `kept`, `alternative` or `temporary`. A loser's also has `compensation`, `explanation` and perhaps `held`. `conflicts` lists each contested name's keeper and losers. A player may see their own outcomes, but the whole settlement is for the studio alone. After the merge, it's the game that has to keep held names free.

## What's proved, and what's tested
These are proved for every merge that the library settles:
- Every claimant has exactly one outcome, and its final name is valid and isn't reserved.
- No two claimants have final or held names that match.
- An allowed name that matches nobody else's is kept, and nobody gets a name that matches one which only someone else had.
- A contested name stays with the allowed claimant that's ranked first. The ranking is in order of standing, days played and age.
- Whoever doesn't keep their name gets at least the base credits, a free rename and an explanation.
- The rule that's picked as the reason for a loss is true of the records. The name does have that fault, or its keeper was active later, was played on more days, is older, or ties on days and age. If the rule is that the loser is absent, it may be another character of the keeper's player that was active later.
- Two settlements of the same claimants, listed in different orders, are the same.

The proofs use the code's own meaning of "match", "valid" and "reserved", and those are only tested. So are:
- working out each claimant's standing, latest activity and days played, and breaking a full tie
- who gets which alternative, whether it's held, and which rule is picked if several are true, all of which are compared with a separate model
- that the order of the look-alike table, the reserved names and the dates changes nothing
- that a sound merge is settled and not refused, which includes finding temporary names
- the words of an explanation: that they're true of the records, name the rule that decided, and say nothing else about the keeper
- the exact credits, and the list of conflicts
- the command and its JSON
