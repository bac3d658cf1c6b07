# transcripts
This package splits a chat export, an interview transcript or a subtitle file into its speakers' turns, so that your program can search or quote what each person said. You don't have to say which app wrote the file. The package works out from the text how a turn starts, and lists the lines that it wasn't sure of. It does no input or output.

## Getting started
Add it to your project with `stet add DIR local/transcripts`, where DIR is this folder. Then put this program in src/main.stet, and run it with `stet run src/main.stet`. It prints what's shown below it.

```stet
import local/transcripts

fn main() {
  text = """
    [9:41] Ann: Two things:
    Note: bring a coat [laughs]
    [9:42] *** Cy has joined
    [9:43] Cy: On my way
    """

  transcript = transcripts.parse(text, participants: ["Ann", "Bob"])
  Console.print("layout: {transcript.layout?.pattern else "none"}")
  for turn in transcript.turns() { Console.print("{turn.speaker} said: {turn.spoken()}") }

  // Parsing is guesswork, so show your user the doubts.
  for doubt in transcript.doubts { Console.print("line {doubt.line_number}: {doubt.reason}") }
}
```
```text
layout: [TIME] NAME: TEXT
Ann said: Two things:
Note: bring a coat
Cy (unknown) said: On my way
line 4: "Cy" isn't a participant
```

For now, a program that calls `parse` can be run, tested and built, but its own `stet prove` and `stet release` [stop at one of this package's claims](#whats-proved).

To try a file of your own, build the demo. Its arguments are the participants, and are optional.

    stet build demo/main.stet -o tmp/demo
    tmp/demo Interviewer Mara < demo/interview.txt

## The result
`parse(text, participants: …, layout: …)` never fails, and needs only the text. A *header* is what starts a turn, such as `[9:41] Ann:`, and a *layout* is the arrangement that a file's headers share. The result is a `Transcript`, which has these parts:

| Part | What it holds |
|-|-|
| `layout` | The layout that was given or chosen, or none if none was found. |
| `entries` | The whole text, in order. Each has a `line_number`, its exact `source`, and a `kind`: `:turn`, `:notice`, `:day_divider`, `:aside` or `:preamble`. |
| `turns()` | Just the turns. Each has a `line_number`, a `speaker` and its `text`, and may have a `time`, a `day` and a `recipient`. In subtitles it also has `cues`. |
| `doubts` | The lines that could have been read another way, in order, each with one `reason`. |
| `is_subtitles` | Whether the text was read as [subtitles](#subtitles). |

A speaker is `:named(name)`, or `:unknown(name)` if you gave a list that doesn't have the name. Times and days are given as they're written, since a file doesn't say whether 03/04 is in March or April. A turn's `text` includes asides such as `[laughs]`: `parts()` splits them from the words, and `spoken()` leaves them out.

Parsing is guesswork, so show your user the doubts. Each reason prints as a sentence.

| Reason | The line |
|-|-|
| `:unknown_name(name)` | starts a turn of someone who isn't in your list |
| `:doubtful_name(name)` | starts a turn, but the name is used once, or is written unlike the others |
| `:rejected_name(name)` | fits the layout, but starts no turn, as with `Note: …` |
| `:other_layout(name)` | looks like a header, but doesn't fit the layout, so starts no turn |
| `:doubtful_notice`, `:doubtful_divider` | was set apart, but may be someone's words |
| `:kept_as_text` | was left in the entry above, but may be a notice or a divider, or in subtitles is outside any cue |
| `:doubtful_speaker` | is in subtitles, and some of its words may be another speaker's |
| `:no_layout` | is the first of a text in which no layout was found |

If the guess is wrong, pass the participants, which help to choose the layout, or pass the layout itself, as in `layout: transcripts.Layout("NAME says: TEXT")`. [Patterns](#patterns) says how to write one. Some wrong guesses come with no doubt, and the rules below list those as their limits.

## What's proved, and what's only tested
These things are proved for every text:
- No call panics, unless memory runs out, and every loop ends.
- No line is lost, repeated or moved.
- A turn starts only with a header that fits the layout, and has all of the words after it. If there's a layout, a line that fits it is taken as a header or is flagged. In subtitles, that's about the lines of a cue's words.
- If you give a list, only its participants are named as speakers, and each turn of anyone else is flagged.

All of the guessing is only tested: which layout is chosen, which lines fit it, where a name or a time ends, and what's a notice, a divider, an aside or a cue. The samples were written by hand, and not exported from the apps. [The last section](#the-proofs-and-tests-in-detail) says exactly what each covers.

## The rules, by subject
You only need the rest of this page if a file isn't read as you expect.

- [Lines and languages](#lines-and-languages)
- [Layouts](#layouts) and [patterns](#patterns)
- [Names](#names) and [initials](#initials)
- [Times and dates](#times-and-dates), [time zones](#time-zones) and [times before the words](#times-before-the-words)
- [Notices](#notices), [plans](#plans), [day dividers](#day-dividers) and [asides](#asides)
- [Headers that don't fit](#headers-that-dont-fit)
- [Subtitles](#subtitles)

### Lines and languages
Lines end with LF or CR LF, or with CR in a text that has no LF. The limit is that a CR alone ends no line in a text that also has an LF. So a file of CRs with one LF at its end is a single line, and with a list it's all the first speaker's turn, with no doubt.

Numeric dates work in any language, and the halves of the day in some, but the names of months and days, and the words that give away a label, a notice or an aside, are English.

### Layouts
Layouts are put together from what the text shows, so these are only examples.

| Header | Pattern |
|-|-|
| `12/31/20, 9:41 PM - Ann: hi` | `DATETIME - NAME: TEXT` |
| `[00:00.000 --> 00:04.000] Ann: hi` | `[TIME] NAME: TEXT` |
| `21:41 <ann> hi` | `TIME <NAME> TEXT` |
| `21:41:05 From Ann to Everyone: hi` | `TIME From NAME to RECIPIENT: TEXT` |
| `Ann (00:01:02): hi` | `NAME (TIME): TEXT` |
| `Ann: 00:04 hi` | `NAME: TIME TEXT` |
| `Ann  0:03`, with the words below | `NAME TIME` |
| `**Ann:** hi` | `**NAME:** TEXT` |
| `Q. Where were you?` | `NAME. TEXT` |

Each line votes for the layouts that it could be a header in, and counts for more if its name comes back or is a participant's. The limits are:
- Words in capitals pass for names, so the answer `OK.` is a speaker with no doubt once it has a line to itself twice. Such lines can outvote the real headers, which are then flagged.
- A list can make the choice worse. With Ann Lee listed, a few lines like `AL: Yankees` in one message can take over a short chat. The real headers are flagged.
- With no list, lines of contents above an interview, such as `[05:00] Work: the mill`, can make all of it one turn of Work. The real headers are flagged.

Many tools write a time and then just the words, as in `[00:00:04] In Leeds.` Such a file has no layout. A name that follows a time has to have words, on its line or below, or else a colon. If only a period, a dash or the end of the line closes the name, those headers must also outnumber the other timed sentences, unless one names a participant. The text can't always settle this, so the rule has limits:
- A file with no speakers still gets some if most of its lines are like `[0:07] Yeah. We moved.`, or if even one is like `[0:07] Leeds: that's where.`
- A file of headers like `[0:07] Ann - Hello` or `0:07 Ann` gets no layout if half of the lines that start with such a time name nobody. Pass the layout or the participants then.

### Patterns
`Layout(pattern)` fails with a `PatternError` if the pattern is malformed.
- A pattern has one `NAME`. It may have a `RECIPIENT` after that, and one of `TIME` (in any form above, with or without a date), `DATE` and `DATETIME`.
- It ends with `TEXT` if words may follow on the header's line.
- A space matches any blanks, or the end of the line. A tab needs a tab. A space at the start lets headers be indented. Anything else matches itself.
- A name or a recipient is the shortest that the rest of its punctuation follows, without the blanks around it. A time is the longest that's there.
- Invisible marks, such as those for the direction of text, count as blanks, and may also come before a time or a run of punctuation.
- A name's first word isn't made of just `-`, `*`, `=`, `!`, `<` and `>`, as in `- Eggs: two` or `*** Joins: Cy`. The limit is that any other bullet, or one that touches the name, is part of it. So `• Eggs` and `-Ann` are speakers, with no doubt once they come twice.
- If nothing but a period, a space or the end of the line marks a name, the name has to be in capitals, and not end with a title such as `MR`.

`layout.fits(line)` says whether a line starts with such a header, and `layout.header_size(line)` how many bytes that takes, with the blanks after it.

### Names
A name matches the list whatever its case and spacing, and so do a participant's [initials](#initials). A label such as `Note:` starts no turn unless it's listed. The limits are:
- `Sam O’Neil` with a curly apostrophe isn't the listed `Sam O'Neil`, and the Turkish `IŞIK` isn't the listed `Işık`. Both are flagged as unknown.
- With no list, a label that the package doesn't know, as in `Ingredients: eggs`, is a speaker with no doubt once it comes twice.
- Whatever stands with a name is part of it. So `Ann (laughing)` isn't Ann, and in a deposition with numbered lines, `1  Q` and `3  Q` are two speakers. With no list, neither is flagged once it comes twice.

A name could end at a period or a dash, or run on to the rest of its header, as in `Dr. Lee: hi`, `J. Porter  0:01` or `Acme - Ann: hi`. The longer names speak if most of the headers that could end there have one that comes more than once. The limits are:
- If half of those headers or more are of people who speak once, `Dr` may still be the speaker, with no doubt. Pass the layout or the participants then.
- Words that open most of the headers, and come back, pass for the end of a name, as `Q. Exhibit 1: seen it?` would.
- That doesn't go for a sentence, or for a label in lower case, as in `Ann - note: no`. Nor does it for a phrase, as in `Ann - the answer: no`, unless prose hardly ever fits the layout, as with `[TIME] NAME: TEXT`.
- Nor does it if two people open with the same label, or the same word before a period, as in `[0:04] Ann - Yeah. We moved.` So Mr. Page and Mrs. Page may need a list.
- With a list, the shorter names stay if only they include a participant.

### Initials
If Mara Quinn is in your list, `MQ: We moved.` is her turn, with no doubt, and its speaker is spelled as in the list. Her full name needn't be in the file, and one use is enough, also for choosing the layout. That goes for every layout, inferred or passed, and for subtitles, where cues under her name and her initials run together. A recipient, a turn's words and an entry's `source` stay as they're written. Without a list, `MQ` is a name like any other.

- **A listed name's initials** are the first letter of each of its words, in capitals, with any accents. Blanks and hyphens part the words, so Anne-Marie Cole is AMC, Maria de Souza is MDS, and Sam O'Neil is SO. A name of one word has none. Nor has one with a word that starts with anything but a capital or small letter, such as Speaker 2 or 张 三.
- **In a header,** they're the whole name, apart from an IRC rank, in capitals and with no blanks. They're bare, as in `MQ`, or have a period after every letter, as in `M.Q.` So `Mq`, `M.Q`, `M Q` and `MQ (host)` aren't initials.

The limits are:
- Initials that two participants share are unknown, and flagged, even if only one of the two is in the file.
- A listed name comes first. If Al and Ann Lee are listed, `AL` is Al, with no doubt, and `A.L.` is Ann Lee.
- Every word counts, so Dr. Ann Lee is DAL and not AL.
- Whatever is spelled like a participant's initials is taken for them, with no doubt. That may be a stranger's initials, or `PS: bring a coat` if Paul Smith is listed. With Olga Kim listed, a line of just `OK` is enough for the layout `NAME`.
- In `NAME. TEXT`, the last period of `M.Q. We moved.` is the layout's, so the speaker is the unknown `M.Q`. If all of the headers are like that, pass `NAME TEXT`, though any line that starts with a word in capitals fits it.
- A time keeps its `AM`, `PM`, `UTC` or `GMT`, so `0:04 PM: hi` is flagged, and is no turn of Paul Miller's. `[0:04] PM: hi` is one. `0:04 P.M.: hi` starts no turn either, and unless those are a participant's initials, it may join the turn above with no doubt.
- Initials that are spelled like another zone speak in `0:04 JST: Where?`. But if most of a file's headers are like `9:41 EST - Ann: hi`, hardly anyone else's name stands where the zone does, and Ann is listed too, she speaks. Pass the layout if it's EST who does.

### Times and dates
A time may have a fraction, as in `00:04.500`, or a frame number, as in `00:00:04:12`. Within a header's square or round brackets it may be a span: two times joined by `-->`, `-` or `–`, with or without spaces. A turn's `time` is all of that, without the brackets. Outside brackets there are no spans, so in `Ann 9:41 - 10:30 suits me` her words start with 10:30. The limits are:
- A frame number needs a colon, so `[00:00:04;12] Ann: hi` isn't read as a time and a name. In a file of such headers, the speaker is `;12] Ann`.
- A year after the time goes to the name, so the speaker of `[Tue Jan 05 09:41:00 2021] Ann: hi` is `2021] Ann`.
- A short weekday isn't a date by itself. So with no list, headers like `Sat 10:30 - Ann: hi` make a speaker of Sat, with no doubt. With a list, Sat is flagged as unknown, and Ann still has no turns.

A time may end with a half of the day, such as `PM`, `p.m.` or the Spanish `p. m.`, whose space may be U+00A0 or U+202F. After a date and a time, these end the time too, if ` - ` or `]` follows: `π.μ.`, `μ.μ.`, `da manhã`, `da tarde`, `da noite`, `da madrugada`, `morgens`, `mittags`, `abends`, `nachts`, `in the morning`, `in the afternoon`, `in the evening` and `at night`. The limits are:
- Any other may be taken for a name, or part of one, with no doubt. So may one of these with no date before it, or something else after it, as in `9:41 μ.μ. - Ann: hi`.
- Words that look the same go to the time, so `Bob 5/1/21 9:41 in the evening - after tea` loses `in the evening` from its words. With no date, it keeps them.

Where a date starts its line, or directly follows a header's opening bracket, two digits after a day and a month's name are its year if a time follows them, as in `[5 May 21, 9:41] Ann: hi`. The limit is a date after a bare name: the text can't tell `Ann 5 May 21 9:41` from `Speaker 1 May 15 9:41`, so that's a turn of `Ann 5` at `May 21 9:41`.

A line that holds nothing but a date with a day number, and a time, such as `March 3, 2024, 2:00PM`, starts no turn. If it fits the layout, it's flagged as `:rejected_name`. `April  0:03` has no day number, so April speaks.

### Time zones
A time may end with one zone, which is given as part of it:
- `UTC` or `GMT`, touching the time or after one space, or `Z` or an offset like `+01:00`, touching it.
- After one space, as a whole word in capitals: `EST`, `EDT`, `CST`, `CDT`, `MST`, `MDT`, `PST`, `PDT`, `BST`, `CET`, `CEST`, `IST`, `JST`, `AEST` or `AEDT`. `EST2` and `EST-support` are other words.
- If the time has seconds and a date before it, an offset such as `+0100` or `-05:00`, touching the time or after one space. That's `+` or `-`, an hour from 00 to 14, an optional colon, and 00, 30 or 45, with no digit after that.

A zone of the last two kinds is the name if its header would otherwise have none, as in `0:04 JST: Where?`. After a space, it's a word wherever `Am` is (see below), as in `Bob 01:04 EST is five hours behind.` The limits are:
- Any other zone isn't recognized, so the speaker of `9:41 HKT Ann: hi` is `HKT Ann`.
- A name that starts with a zone loses it, so `0:04 JST Smith: hi` is a turn of Smith.
- `UTC` and `GMT` always belong to the time.
- Where only blanks close a name, as in `TIME NAME TEXT`, a zone is the time's whenever something after it could be the name. If nothing could, the zone speaks, so in a chat of tabs the notice `9:41 EST<tab>Cy joined` is a turn of EST.
- A line like `9:41 EST - Ann: hi` reads both ways. If most of a file's headers are like that, and hardly anyone else's name stands where the zone does, Ann speaks. Pass the layout or the participants if it's EST who does.

### Times before the words
A time with no brackets after a name's colon or tab belongs to the header if the file has four or more turns, and every one of them starts with a time on its header's line. Otherwise it's among the words. The text can't always tell an interview from a chat about when to meet, so the rule has limits:
- A chat of four or more turns that are all like `Bob: 10:30 suits me` loses those times from its words. Pass `NAME: TEXT` then.
- An interview keeps its times in the words if it has fewer than four turns, or if even one has no time. Pass `NAME: TIME TEXT` then, though a line with no time starts no turn in that.

Where only blanks part a time from the words, as in `NAME TIME TEXT`, an `Am` (spelled so) or two numbers joined by a slash after the time are words: `Bob 01:04 Am I late?`, `Bob 01:12 3/4 of them did.` The limit is that `AM`, `am`, `PM`, `pm` and a date with a year always belong to the time, so in `Bob 01:04 am I late?` he says `I late?` A time in brackets, before the name, or closed by punctuation or the end of its line, as in `NAME TIME`, keeps its `Am` or `3/4`. So a file in which half of the lines are like `Bob 01:12 3/4`, with nothing more, may be taken for `NAME TIME`. Pass the layout then.

### Notices
A notice is a line that an app wrote, such as `[9:42] *** Cy has joined`.

A line with no time that ends a message and starts with an ornament, such as `!!! wow` or `--> go left`, is a notice, unless the headers have dates. A notice with no time is flagged as `:doubtful_notice` if it has a letter or a digit, and its line has no other doubt. In a layout with `<NAME>`, as in IRC, one with an ornament isn't flagged.

The limit is that the message of a contact whose name starts with an ornament may be a notice with no doubt, as `1/5/21, 9:43 - * mum *: call me` is.

### Plans
A line that starts with a day, or a date with no year, such as `Saturday 10:30 - football` or `[May 5, 9:41] tea`, starts no notice, unless more than half of the headers have such a date too. If it would have been one, it stays in the entry above, and is flagged as `:kept_as_text`. If it fits the layout, as `Sunday 14:00 - Lunch: at Mum's` may, it starts a turn only for a participant, or for someone who has another header without such a date. Otherwise it stays, and is flagged as `:rejected_name`. None of this changes what's a divider. The limits are:
- A line like that `Lunch` one counts among the headers. So if they outnumber a short chat's real ones, they're turns, and the rest may be notices.
- A date with a year still makes a notice, as in `Saturday, 2 January 2021 10:30 - football`. So does one that follows the time, as in `10:30 1/2 of us can't come`.
- A name that starts with a day is taken for one, so `Wednesday Addams has left` stays in the entry above, and is flagged. But where the name comes first in the layout, as in `NAME TIME` or `NAME: TEXT`, Wednesday may speak like anyone else.

### Day dividers
A line of just a day, such as `--- Monday ---` or `DAY 2`, may be a divider, which gives its `day` to the turns below it. The limits are:
- Unless the headers have dates, a message's last line that looks like a decorated day, such as `*Friday*`, `#friday` or `**9/10**`, is a divider with no doubt. That goes even if it's the whole message.
- Among headers with only a time, so is a full date such as `5 June 2027` that ends a message after a blank line.
- If a line that isn't set apart, such as `Bob joined #general`, comes between a plain date and the next header, the date stays in the turn above with no doubt. The turns below keep the earlier day.

### Asides
An aside is what a transcriber or an app put in brackets, such as `[laughs]` or `(long pause)`. One that has a line to itself between turns is an entry of its own, unless the headers have dates. A turn's `text` is always whole, but `spoken()` has limits:
- It drops a short remark in parentheses that starts or ends with a word like "music" or "attached", as in `Bring your violin (music lessons start Monday)`.
- It drops words between any two square brackets, so `I did [not] say that` gives `I did say that`, and `:[ but then :]` loses its words too.
- It adds no space, so `we went[inaudible]there` gives `we wentthere`.

### Headers that don't fit
A line that only its time keeps from being a header, such as `[00:7] Mara Quinn: In Leeds.`, starts no turn. It's flagged as `:other_layout` if it names a participant or someone who has a turn, unless it already has a doubt. Where the layout's time is in square or round brackets, anything within them may stand for it. Elsewhere, anything with no letters may. The limits are:
- Outside brackets, a time with a letter in it may pass with no doubt, as in `OO:07 Ann: hi` or `1/5/21, 9:4 PM - Ann: hi`. So may the header of a stranger who has no turn, or one whose name has more than 15 words.
- Words that are shaped like such a header are flagged too, as `[laughs] Ann` is in `[TIME] NAME`.

Where headers have a line to themselves, a line of just a participant's name that starts no turn is flagged as `:other_layout`, unless it already has a doubt. That's in a layout with no `TEXT`, such as `NAME` or `NAME TIME`, or if more than half of the turns have no words on their header's line. In `NAME. TEXT`, so is a line like `Mara Quinn. In Leeds.` The same goes for subtitles. The limits are:
- It needs a list, and the name as it's listed, apart from case and spacing. So `Mara` alone isn't flagged if Mara Quinn is listed.
- The words still stay in the entry above. An answer that's just a participant's name is flagged too.

### Subtitles
A WebVTT or SRT file, such as Zoom or Teams writes, is read as whole turns. Each lists its `cues`, with the `start` and `end` as they're written, and this turn's words as their `text`. A turn's `text` is those words joined by spaces, so you can find when a quote was said, even if it runs over several cues:

```stet
import local/transcripts { Turn }

fn time_of(quote: Str, turn: Turn) -> Text? {
  (before, after) = turn.text.cut_text(quote)
  if after is none { return none }

  var offset = 0, start: Text? = none
  for cue in turn.cues.filter(cue => not cue.text.is_empty()) {
    offset += cue.text.size + 1
    if start is none and offset > before.size { start = cue.start }
    if offset > before.size + quote.size { return "{try start} --> {cue.end}" }
  }

  none
}

fn main() {
  text = """
    WEBVTT

    00:01.000 --> 00:04.000
    <v Ann>Thanks for coming.</v>

    00:04.000 --> 00:06.000
    <v Ann>When did you</v>

    00:06.000 --> 00:07.500
    <v Ann>move to Leeds?</v>
    """

  for turn in transcripts.parse(text).turns() {
    if time_of("did you move", turn) is some(time) { Console.print("{turn.speaker} at {time}") }
  }
}
```
```text
Ann at 00:04.000 --> 00:07.500
```

- **Files.** A text is subtitles if, after any byte order mark and blank lines, it opens with `WEBVTT`, a timing line, or a number and then a timing line. Pass a layout with a time or a date to have it read like any other text.
- **Cues.** A timing line is two times joined by `-->`, with a period or a comma before any fraction, and then only settings such as `align:start`. The line just above is its label, if that follows a blank line or opens the text and, outside WebVTT, is a number. The lines below, up to a blank or timing line, are the cue's words. WebVTT's opening block and its `NOTE`, `STYLE` and `REGION` blocks are nobody's words. Any other line is more of the cue above, or of the preamble, and is flagged as `:kept_as_text`.
- **Words.** The tags `v`, `i`, `b`, `u`, `c` and `font`, and times in angle brackets, are dropped. `&amp;`, `&lt;`, `&gt;` and numbers such as `&#233;` are decoded once, in names too. There are no notices, dividers or separate asides.
- **Speakers.** Any line of words may start with a name. If one starts with a voice tag, such as `<v Ann Lee>` or `<v.loud Ann Lee>`, the layout is `<v NAME>TEXT`, and one use of a name is enough. Otherwise it's inferred from the lines of words, among layouts with no time or date. A layout that you pass comes first. A doubt about a name is on the line that has it.
- **Turns.** A turn runs until a header gives another speaker or recipient. It starts at its first cue's label, or else timing line, or at the name's line if that cue has earlier words. Its `time` is the first start, ` --> ` and the last end. Cues with no header or words are left out.

Words with no name continue the turn above, or the preamble. Unless it has another doubt, a line is flagged as `:doubtful_speaker` if:
- it's a cue's first and names nobody, and either it's in the preamble, or the file anywhere names one speaker in two cues running, as Zoom does;
- it names nobody, and starts with `- ` or `>>`; or
- it has an opening voice tag after its start.

The limits are:
- A quote's time is only as exact as its cues. Speakers who share a cue each get all of its time, and cues stay in the file's order, whatever their times.
- A line has one speaker. The words after a second voice tag stay with the first, and are flagged. A second name, as in `Ann: Ready? Bob: Yes.`, is just words, with no doubt.
- `- Bob: hi` and `>> Bob: hi` name nobody. If all of the headers are like that, pass `- NAME: TEXT` or `>> NAME: TEXT`.
- In a file that names a speaker only at a change, a change that it doesn't mark has no doubt. Nor has one that's marked by an en dash, or by a hyphen with no space, as in `-Yes.`
- If no layout is found, the file is one preamble, so it has no cues to search. But a file that names nobody may still get speakers, such as an `OK.` or a `[Phone Rings]` that comes twice, and then there's no doubt.
- In captions that are all in capitals, short lines of words can outvote headers like `ANN:`, and become speakers who say nothing. Those lines are flagged unless they come twice.
- Where no blank line parts two cues, the second one's number is among the first one's words. In WebVTT, any line between a blank line and a timing line is a label, even if it was meant as words, and `NOTE that we moved.` after a blank line is a note. Two WebVTT files that are joined with no blank line put `WEBVTT` in a turn's words.
- Other markup stays in the words, such as `<ruby>`, `<I>` in capitals, `&nbsp;` and `{\an8}`, or in the name, so `{\an8}Ann` isn't Ann. Words that rolling captions repeat are repeated.
- Except for `<v NAME>TEXT`, a pattern is matched after the tags are dropped, so it can't ask for one. `layout.fits(line)` knows nothing of that, or of classes such as `.loud`.
- A time with a frame number, or of more than 64 bytes, makes no timing line.

## The proofs and tests in detail

### What's proved
No call of the package panics, and every loop ends, whatever the text, the list or the pattern. That doesn't cover running out of memory, or say how long a call takes. It's proved in this folder, but the prover of a program that calls `parse` doesn't get all of this proof, and stops at one of the package's claims, whatever `must` lines the program has.

The rules below take the matcher's word. That's the code that says which lines fit a layout, and which parts of a header are its name, recipient and time. It's only tested, and so is the choice of layout.

**The lines**
- The entries' sources, put end to end, are exactly the text. Each is the whole lines from its own `line_number` up to the next entry's.
- A layout that you pass is the one that's used. The doubts are in order, and no line has two.
- Outside subtitles, a turn starts only at a line that fits the layout, and every line that fits starts a turn or is flagged. Apart from the next rule, flagging a header that doesn't fit is only tested, and some are missed, as the limits above say.
- Outside subtitles, a line starts a turn or is flagged if it would be a participant's header but for its time, or if it's just a participant's name and the layout has no `TEXT`. Finding the names that such a header could have is the matcher's job, and so is only tested. So is the reason that's given.
- A line that starts with a day, or a date with no year, starts a notice only if more than half of the turns have such a date. Recognizing those dates is only tested, and so is which of these lines start turns or are flagged as `:kept_as_text`.
- Unless the layout has `<NAME>`, a notice with no `time` is flagged if its first line has a letter or a digit. Which reason it's given is only tested.
- `turns()` is all of the entries' turns, in order.

**A turn, outside subtitles**
- Its text is all of its source after the header, apart from whitespace at the ends, and it has no cues. Its `parts()`, put end to end, are that text, as they are in subtitles.
- Its `time` and `recipient` are those that the matcher found in its own header. Its `day` is that of the last day divider above it, or none if there's none.
- With no participant list, its speaker is the name in its own header, from which at most a leading `@` or `+` is dropped.
- With a list, its speaker is the participant that this name means, and so is in the list. It's `:unknown` only if the name matches nobody, or matches several and none exactly, and then the turn is flagged.
- If a header's name matches no listed name, and is just one participant's initials, it means that participant. It's never read as initials if it matches a listed name, or if two participants share them. This holds in subtitles too. Working out a name's initials, and recognizing them in a header, is only tested.
- A line that fits the layout and names a participant always starts a turn, unless its header ends with the invisible mark that WhatsApp puts before a text of its own.

**Subtitles**

These take as given which lines are a cue's words, and what's left of each without its markup.
- The entries are turns, after at most one preamble. A turn's text is the words of all of its own lines, without their headers, joined in order. It's also its cues' words, joined. So no word is lost from a turn, or is in two.
- No line that's recognized as a label or a timing line is among those words.
- A turn has at least one accepted header, and each of those gives the turn's speaker and recipient. The preamble has none. Two turns running never have the same speaker and recipient.
- If there's a layout, a line of words that fits it, or starts with a named voice tag, is accepted as a header or is flagged. That a participant's header is always accepted is only tested.
- If there's a layout, a line with a voice tag after its start is flagged, and so is a line of text that's outside any cue, label or block. With no layout, the file is all preamble, and these aren't flagged.
- With a list, only participants are named as speakers, and each header of an unknown speaker is flagged.
- A turn's `time` runs from the start of the first cue that it lists to the end of the last.

**Layouts**
- `Layout(pattern)` fails in just these cases:
  - The pattern has no `NAME`, or repeats a placeholder.
  - It has more than one of `TIME`, `DATE` and `DATETIME`, as `[DATE TIME] NAME: TEXT` does.
  - `RECIPIENT` comes before `NAME`, or anything comes after `TEXT`, even a space.
  - Nothing parts `NAME` or `RECIPIENT` from a `RECIPIENT` or `TEXT` after it.
- When times are taken out of the words, every turn that the inferred layout gave is in the result, with its line and its speaker. This is checked on every call, and the times stay in the words if it wouldn't hold.

### What's only tested
- All of the guessing: which layout is chosen, whether timed lines name anybody, whether times are taken out of the words, which lines are just a date and a time, which unlisted names are speakers, and what's a notice, a divider or an aside. So is the text of a notice, and the day that's read from a divider.
- The matcher: which lines fit a pattern, where the header ends, and which parts of it are the name, the recipient and the time. So it isn't proved that a time is given whole. The matcher is compared with a plain model of the pattern rules above, on generated patterns and damaged headers with 12 spellings of a date or a time, and one zone. Generated conversations in 16 layouts are read back, and so are generated times with fractions, frames, spans, zones and short years, first words that resemble a time, parts of the day, and names that are spelled like a zone. The samples were written by hand, and not exported from the apps.
- In subtitles: recognizing the file, its timing lines, labels and blocks, dropping tags and decoding, which line a turn starts at, how its words are shared among its cues and what their times are, and which unnamed lines are flagged. Drawn files are read back and compared with the cues that they were written from. These samples were written by hand too.
- That a header in another layout is flagged, on every mix of two out of 10 layouts. A stranger's single line can pass unflagged, as `Cy - yes` is no different from `Paris - France`.
- That names with a title, an initial or a firm are whole, on drawn conversations in 16 layouts. That a slip in a time is flagged, on drawn slips in 18 layouts, also for someone who isn't listed. That a participant's name is flagged before a period, in subtitles, and among headers like `Ann:` that have their words below.
- Which spellings differ only in case or spacing, and so count as one name, and when an `@` or a `+` is a rank.
- What a name's initials are, which spellings in a header are initials, and that they count in choosing the layout. Generated conversations in 16 layouts read the same with initials as with full names.
- That `spoken()` leaves out only what it should.
- That odd text doesn't make it slow. A 12 MB chat of 200,000 messages takes about a second, and 18 MB of subtitles with 200,000 cues about two.
