# Notes

## Open questions about the spec
- **What happens to the words of an unknown name?** The spec says only that the name is flagged. Adding them to the turn above would misquote that speaker, so they get a turn of their own, whose speaker is `:unknown(name)`.
- **What if no layout recurs?** Parsing doesn't fail. The layout is none, the whole text is one preamble, and its first line of text is flagged.
- **What if a file mixes layouts,** as when only some headers have a time? One layout is chosen, as the spec says. The other headers start no turn, and are flagged.

## Rules that must always hold
1. No line is lost, repeated or moved: the entries, put end to end, are my file.
2. A turn's text is what was written after its header, word for word.
3. A line that doesn't fit the chosen layout never starts a turn.
4. If I give a participant list, nobody else becomes a speaker, and every other name in a header is flagged.
5. A line that fits the layout is never passed over silently: it starts a turn, or it's flagged.
6. No text, however odd, crashes or hangs my program.
