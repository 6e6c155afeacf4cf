# Notes

## Open questions about the spec
- **Are left and right "equally good matches"?** Parents alone can't tell them apart, so I say yes. Every mirrored pair is uncertain until the user pairs one of its sides, and so are fingers of one length. Ties go by the order of the lines.
- **Does a pairing join two joints or two chains?** The spec pairs chains, so a pairing names one joint on each side and joins their chains. The program doesn't say which joint in a chain follows which.
- **The spec gives no file format.** README.md has the one that I chose.

## Rules that must always hold
1. Every joint appears once, and stays attached to the parent that I gave it.
2. Two branches are drawn as mirror images only when their structures match.
3. My pairings always win over the program's guesses.
4. When another match is just as good, I'm told that the match is uncertain.
5. Names and the order of the lines never decide a match that's shown as certain.
6. Every part that nothing drives is called out.
7. A list that isn't one tree is refused, with the line that's wrong, and my input files are never overwritten.
