# Notes

## Open questions about the spec
- **Do characters and guilds share one pool of names?** The spec says that no two final names match, so they do, and a guild can lose its name to a character. A game with two pools can settle each in a run of its own.
- **What protects a returning player?** The spec doesn't say. Here, time away never lowers a claim once the player is back, an absent player keeps any uncontested name, and an absent player who loses has an alternative held for their return.
- **Does a reserved or invalid name count as uncontested?** Here it doesn't: its owner loses it and is compensated. Nobody else gets it, or a look-alike of it.
- **How are claims ranked, and what is the compensation?** The spec gives no rule and no amounts. README.md has the ones that were chosen.

## Rules that must always hold
1. Nobody ends up with a name that matches mine, or looks like it.
2. If my name is allowed and nobody else has one like it, I keep it, whoever asks for it and however long I've been away.
3. Every character and guild ends with exactly one name, which is valid and isn't reserved.
4. The order of the input never changes the outcome. Only the order of my own alternatives counts.
5. I never lose a name, or an alternative, to a weaker claim, unless it was theirs already.
6. If I lose my name, I'm compensated and told why, and nobody is told who I am or when I played.
