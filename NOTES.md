# Notes

## Open questions about the spec
None.

## Rules that must always hold
1. Nothing is lost, repeated or moved: the entries, put end to end, are my file. In subtitles, every word of every cue is in just one turn or the preamble, in order.
2. A turn's text is what was written after its header, word for word. In subtitles, it's its cues' words, joined, and no label or timing line gets into it.
3. A line that doesn't fit the chosen layout never starts a turn. In subtitles, a turn's entry takes in the label and timing line above its header.
4. A turn is given to whoever its own header names, in full or by their initials, and a participant is never marked unknown, unless the name could mean several. In subtitles, words whose header names one speaker never land in another's turn without a doubt.
5. If I give a participant list, nobody else becomes a speaker, and every other name in a header is flagged.
6. A line that fits the layout is never passed over silently: it starts a turn, or it's flagged. So is a line that would be a participant's header but for a slip in its time, as README.md describes. In subtitles, this is about lines of words, and a header may also continue its own speaker's turn.
7. A header's time, in any form that README.md gives, is given whole, and is nothing more. None of it ends up in the speaker's name or the turn's words, none of the words end up in it, and someone whose whole name is spelled like a zone, such as JST, keeps their turns. All of that is within the limits that README.md gives.
8. Taking the times out of the words never costs anyone a turn.
9. Outside IRC's layouts, a line of words with no time never starts a notice without a doubt.
10. A line that starts with a day, or a date with no year, never starts a notice, unless most headers have one too.
11. No text, however odd, crashes or hangs my program.

## Other rules

### Choosing the layout
- A layout needs two headers to be chosen. One is enough if it names a participant, or if the layout is distinctive, meaning that prose hardly ever fits it, as with `[TIME] NAME: TEXT`. If none has enough, the whole text is one preamble.
- A dialogue that's pasted into a chat doesn't take it over, however long it is, unless only the dialogue has participants. It isn't pasted if it shares a speaker with the chat, by name or by initials. Timed lines that mostly have no words before the dialogue carries on, such as `Childhood (05:00)`, are headings and no chat. They stay in the entry above.
- In judging whether timed lines name anybody, a notice, an aside or a name with an empty message counts for neither side.
- If lines such as `9:41 EST - Ann: hi` read both ways, notices count for neither side, and a header of anyone else in the zone's place counts three times against the zone's being the time's. After `JST:`, a name that only a period, a dash or the end of the line closes isn't enough, unless such names come back as often as the zone does. If EST is a participant's initials, EST can speak if the other reading has no participant, or if a participant's header has someone else in the zone's place.
- If a file mixes layouts, as when only some headers have a time, or most have a date before it, one is chosen, and the headers that don't fit it are flagged. A line counts as one if it names a speaker or a participant, or a stranger twice in the same way. Once is enough for a proper name in a distinctive layout, and, except in a dated chat export, for one before a colon. In a Zoom chat in which only some headers have a recipient, those of the rarer kind are flagged notices.
- A guess at one of README.md's limits isn't flagged for that, so `Bob 01:04 am I late?` loses its `am` with no doubt.

### Names
- An unknown name's words get a turn of their own, since adding them to the turn above would misquote that speaker. But an unlisted name that doesn't look like a speaker stays in the entry above, or becomes a notice if its line starts with the layout's time, and is flagged as `:rejected_name`.
- In a layout that isn't distinctive, a name that's used once starts a flagged turn if it's written like the other names. Labels such as "Note", and pieces of sentences that aren't in capitals, start none unless they're in the participant list. So someone called Page or Link needs a list.
- The pattern alone parts a name from its time and its words, whatever the list says. So `Lee Sun 1/5/21 9:41` is a turn of Lee, `0:08 PM Smith: hi` one of Smith, and `Mum: Home: hi` one of Mum, who are flagged as unknown even if the whole name is listed.
- `0:04 PM: hi` and `* Mum *: hi` start no turn. The first is flagged as `:other_layout`, with or without a list. So is the second, if it names a participant, or has a proper name in a distinctive layout.
- In `NAME:TEXT`, a colon before `//` or `\`, or between two digits, is no sign of a name. Such a line starts a turn only for a participant, or for someone who has another header.
- Without a list, a speaker is spelled as in each header, so ANN and Ann aren't merged. Only an IRC rank is dropped, which is an `@` or a `+` before a letter, or before a mark that a nickname may start with, such as `_`.
- A name with a rank is looked up in the list with it, and then without it. An exact match of either comes first. An empty list makes everyone unknown.
- An initial's accents count however they're encoded. A hyphen between a name's words is `-`, U+2010 or U+2011, and no dash.

### Times and dates
- A line of just a date and a time is no evidence for a layout. `March 3, 2024, 2:00PM EST` is one, except in a layout where EST would be its name. So is `Sun 1/5/21 9:41`, though it starts a turn if Sun is in the participant list.
- In `Speaker 1 May 15 9:41`, the date is the one that reaches the time, so the 1 is part of the name.
- Where two digits may be a year, the month may come first, as in `May 5, 21, 9:41`, and the end of a span may have such a year too.
- Three numbers are a date only if two neighbors among them can be a month and a day, so `555-12-3456` is none.
- The rule of four turns that all start with a time applies to any inferred layout that has no time. A time that punctuation touches, as in `Bob: 10:30, I think`, doesn't count. If every time has its line to itself, the layout ends with `TIME`, and if the same dash or bar follows every time, that's part of the header too.
- Where a time with no brackets follows the name's colon or tab, a name that would be rejected, or a label that's used once or twice, is judged as if the layout had no time. After any other separator, if taking out the times would cost a turn, they stay in the words.
- An `Am`, a `3/4` or a zone stays in the time if no blank parts them, as in `9:41Am` or `21:41, 3/4`, or if a pattern that I pass needs it there, as `NAME DATETIME TEXT` and one with a tab after `TIME` may.

### Lines between turns
- Blank lines belong to the entry above, or to a preamble. Lines that follow a timed notice are more of that notice, and aren't flagged.
- A line with no time is set apart as a notice, a divider or an aside only if no more of the turn's text follows it. If the headers have dates, a line with none is never a notice or an aside of its own, and a divider is always flagged.
- A notice that has a time but no date is flagged, unless it has an ornament such as `***`, or is a plain arrival or departure such as `Cy left the room`.
- Where most headers have no year, a notice whose only time is a word, as `Today is fine` is in `DATE NAME: TEXT`, is flagged, except in IRC's layouts.
- A line that starts with a day, or a date with no year, and would have been a notice, is flagged as `:kept_as_text` even if it looks like a header in another layout.
- Text that WhatsApp on an iPhone marks as its own, such as "This message was deleted", is a flagged notice, even under a participant's name. An attachment is its sender's turn.
- Square brackets are an aside, except in `grid[i][j]`, a Markdown link such as `[text](url)`, or a list of numbers. A cue is one even where it touches a word. Parentheses and angle brackets are one only around a cue, which is up to four words that start with one such as "laughs", or end with one and aren't a sentence. A time in parentheses is one if it starts a line. A span such as `[9:00-17:00]` among a speaker's words is theirs.

### In subtitles
- `WEBVTT` and `NOTE` count only as whole words, and `STYLE` and `REGION` only with a line to themselves. The `WEBVTT` line is never a label, and a timing line ends any block.
- A time is minutes and seconds, or hours, minutes and seconds, which may be unpadded, as in `0:0:3.12`. A setting is a name in lower case, or SRT's `X1`, `X2`, `Y1` or `Y2`, with a colon and a value. So `Ann:hi` and a link aren't settings.
- Any tag may have classes, as in `<c.yellow>`, but only `v` and `font` may have more, so `a <b and c> d` keeps its words. A number may be in hex, as in `&#xE9;`, and stays as it's written if it's zero or no character's.
- A line is matched with the layout, and with `- ` and `>>`, after it's trimmed, its tags are dropped and its characters are decoded. So `<i>Ann: hi</i>` is a header. A voice tag starts its line if only blanks and other tags come before it.
- A voice tag's name is a speaker whatever it looks like. One with no name names nobody, and a `<v ` that isn't closed stays in the words, and is flagged as `:doubtful_speaker`.
- If another layout is passed, a line that starts with a voice tag and doesn't fit is flagged as `:other_layout`. So are lines like `Bob: hi` among voice tags, as in any mix of layouts.
- A stray line that's more of a cue may have a header like any other. A doubt about its name comes before `:kept_as_text`. With no layout, `:no_layout` is the only doubt.
- A cue with a header and no words is listed, with an empty text, and adds no space to its turn's. A line of nothing but tags isn't a cue's first, and a cue that's left out doesn't part two cues running.
