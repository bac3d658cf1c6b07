# Reviews
Each review describes the code at its own commit. The first one's bug 2 and the second one's bugs 1, 2, 3 and 5 have been fixed since, within the limits that README.md gives.

## 2027-01-09, at 5a39f85
I ran about 130 handwritten texts through the demo, and through a caller that passes a layout. They covered chats in the style of WhatsApp, Slack, Discord, Telegram, LINE, IRC and Zoom, depositions, initials in most layouts and several scripts, initials that are also a word or part of a time, and pasted dialogues. The subtitles included files that were cut short or joined end to end. 3,000 jumbled texts caused no panic, and 16 kinds of large or hostile text, of up to 8 MB, each took under a second and grew about linearly. No line was ever lost from the entries.

Below, a `/` between quoted lines stands for a line break.

### Bugs, worst first

**1. Turns headed `P.M.` or `A.M.` after a time go to the speaker above, with no doubt.** The list is Jane Porter and Paul Miller.

    0:04 J.P.: Where did you grow up?
    0:08 P.M.: In Leeds, by the canal.
    0:14 J.P.: And then?
    0:18 P.M.: We moved.

- Right: lines 2 and 4 are at least flagged. README.md says that `0:04 PM: hi` is flagged, and that `P.M.` is the same initials. NOTES.md says that a header that doesn't fit is flagged if it names a participant. With bare `PM`, both lines are.
- Seen: two turns, both Jane Porter's, which hold all of Paul's words, and no doubts at all. It's the same with no list, or with `TIME NAME: TEXT` passed. Ann Miller's `00:00:18 A.M.: We moved.` goes the same way.

**2. A participant's full name on its own line is passed over, with no doubt, and their words go to the speaker above.** The list is Jane Porter and Mara Quinn. This is the kind of oral history that the initials ticket describes, with the full name once and then initials.

    Jane Porter
    Where did you grow up?
    JP
    Take your time.
    Mara Quinn
    In Leeds.
    JP
    And then?
    MQ
    We moved.

- Right: lines 1 and 5 start turns, or are flagged. The layout `NAME` asks for capitals, but NOTES.md says that a header that doesn't fit is flagged if it names a participant.
- Seen: lines 1 and 2 are a preamble, Jane Porter says `Take your time.` / `Mara Quinn` / `In Leeds.`, and there are no doubts.
- The same happens to `Mara Quinn. In Leeds.` among headers like `JP. And then?`, and to a listed `Bob Ray` with no time among headers like `Ann Lee  0:03`. NOTES.md gives "only some headers have a time" as a mix that's flagged.

**3. The answer `OK.` becomes a speaker, and takes other people's words.** There's no list.

    ANN
    Shall we start?
    BOB
    OK.
    ANN
    Where did you grow up?
    BOB
    OK.
    In Leeds, mostly.

- Right: BOB says `OK.`, and then `OK.` / `In Leeds, mostly.` NOTES.md says that labels and pieces of sentences start no turn, and `OK` with no period starts none.
- Seen: both of BOB's turns are empty, a speaker called `OK.` says `In Leeds, mostly.`, and there are no doubts. With Ann and Bob listed, `OK.` is flagged as unknown, but still takes Bob's words.
- It also decides the layout. Take an SRT file whose five cues are `OK.`, `Where did you grow up?`, `In Leeds.`, `OK.` and `Then we moved.` It names nobody, so README.md says that it's one preamble. It comes back as one turn of `OK.`, in the layout `NAME`, with no doubts, and neither `OK.` is among the words. In another SRT file, five cues of `OK.` outvoted four headers like `Ann: Tell me.`, so Ann and Bob got no turns, though their lines were flagged.

**4. A bullet or a dash becomes part of a speaker's name, with no doubt.** There's no list.

    Ann: We need
    • Eggs: two
    Bob: And later?
    Ann: More
    • Eggs: six
    Bob: Fine.

- Right: lines 2 and 5 are Ann's words, as they are with `- Eggs`. README.md says that a name doesn't start with a bullet.
- Seen: they're turns of a speaker called `• Eggs`, and there are no doubts.
- In subtitles, cues like `-Ann: Ready?` / `-Bob: Yes.` among plain `Ann:` and `Bob:` give four speakers, `-Ann`, `-Bob`, `Ann` and `Bob`. There are no doubts once each comes twice.

### Gaps for the owner to decide
README.md or NOTES.md allows each of these. I tried them all, and each gives a wrong answer that isn't flagged, unless I say that it is.

Words go to the wrong person:
- With Paul Smith listed, Ann's `PS: bring a coat` is his turn. With Al and Ann Lee listed, `AL: yo` is Al's.
- `Ann: hi`, `Bob: yo` and `Ann: bye`, parted by CRs and ending with one LF, are all one turn of Ann's.
- In subtitles, `Ann: Ready? Bob: Yes.` is all Ann's, even if Bob is listed.
- In subtitles, a cue of `-Ready?` / `-Yes.` is all the speaker's above. Only a dash with a space after it is flagged, and many subtitles have no space there.
- A label like `Ingredients: eggs` that comes twice is a speaker, and `[Phone Rings]` twice in subtitles is too.

Words drop out of a turn, or into one:
- In WebVTT, `<v Bob>Not me.` between a blank line and a timing line is a label, so it's in no turn's text. Nor is `NOTE that we moved.` after a blank line in a cue.
- In SRT with no blank line between cues, `Ann: I was` and `years late.` become `I was 2 years late.` Two WebVTT files that are joined with no blank line put `WEBVTT` in a turn's words.
- Four turns like `Bob: 10:30 suits me` lose their times from the words, and `Bob 01:04 am I late?` loses its `am`.
- `1/5/21, 9:43 - * mum *: call me` is a notice.

The speakers or the layout are wrong:
- `9:41 HKT Ann: hi` is a turn of `HKT Ann`.
- A list can make the layout worse. With Ann Lee listed, a dated chat of three messages, one of which has six lines like `AL: Yankees` and `NL: Mets`, is read as `NAME: TEXT`. With Olga Kim listed, four lines of `OK` take over a chat of three messages. Both flag the real headers.
- `J.P. Where?` / `M.Q. We moved.` are turns of the unknown `J.P` and `M.Q`, and are flagged. That's the open question in NOTES.md.

## 2027-01-09, a second review, at 352eb32
I looked where the review above didn't: at names with a title or a shared first word, at ordinary words that resemble a notice, a divider or an aside, at mistyped headers, at times in other languages, and at captions in capitals. I ran about 100 handwritten texts through the demo and `stet eval`, among them a file joined to itself, and subtitles inside a chat. I also read back 990 generated conversations in 11 layouts, each with and without a list, and the only wrong speakers were those of bug 1. Nothing panicked, and large texts of up to 4 MB took under a second. The code hasn't changed, so the first review's four bugs are still open, and aren't repeated here.

### Bugs, worst first

**1. One short remark cuts every name in the file down to its title or initial, and merges people, with no doubt.** There's no list.

    [00:01] Dr. Lee: Any pain?
    [00:04] Mr. Ray: A little.
    [00:07] Dr. Lee: Where?
    [00:09] Mr. Ray: Here.
    [00:12] Dr. Cole: Let me see.

- Right: the layout is `[TIME] NAME: TEXT`, and the speakers are Dr. Lee, Mr. Ray and Dr. Cole. The first four lines alone are read that way.
- Seen: the layout is `[TIME] NAME. TEXT`, and there are no doubts. The speakers are `Dr` and `Mr`, so the two doctors are one person, and the first turn's text is `Lee: Any pain?`
- It happens when all of the names have such a first word, and someone who speaks once shares theirs. After 1,000 turns of `J. Porter: …` and `M. Quinn: …`, one line of `J. Quinn: …` makes the speakers `J` and `M`. Names like those went wrong in 8 of the 11 layouts. In the same way, everyone becomes `SEN` among headers like `SEN. WARREN:`, `M` among `M. Dupont :`, and `Acme` among `Acme - Ann:`. In subtitles, that last one makes the whole file one turn.

**2. A line of a message that starts with a day and a time leaves its turn, along with the rest of the message, with no doubt.** The list is Ann and Bob.

    12/31/20, 9:41 PM - Ann: Plan for the weekend
    Saturday 10:30 - football
    Sunday 14:00 - lunch at Mum's
    Bring boots!
    12/31/20, 9:42 PM - Bob: Fine

- Right: lines 2 to 4 are Ann's words, or else lines 2 and 3 are flagged. No header here is dated like them, and README.md has `:doubtful_notice` for what "may be someone's words".
- Seen: Ann says only `Plan for the weekend`, lines 2 to 4 are two notices, and there are no doubts. It's the same with no list, or with the layout passed. With no list, `Sunday 14:00 - Lunch: at Mum's` is an unflagged turn of `Lunch`.
- Among headers like `9:42 Bob: Let me see.`, which have no dates at all, `Saturday 10:30 works for me` is an unflagged notice too, while `10:30 works for me` stays Bob's and is flagged. Among headers like `2021-01-05 Bob: Hm.`, `1/2 of us can't come` is an unflagged notice at the time `1/2`.

**3. A participant's header with a slip in its time goes to the speaker above, with no doubt.** The list is Jane Porter and Mara Quinn.

    [00:04] Jane Porter: Where?
    [00:7] Mara Quinn: In Leeds.
    [00:09] Jane Porter: And?
    [00:12] Mara Quinn: We moved.

- Right: line 2 is flagged. NOTES.md says that a header that doesn't fit is flagged if it names a participant.
- Seen: Jane Porter says `Where?` / `[00:7] Mara Quinn: In Leeds.`, and there are no doubts, even if the layout is passed.
- It's the same with `[00:60]`, `[00;07]`, `[00: 07]`, `[~00:07]`, `[00:07?]` and `[??:??]`, with `Bob Ray (00:7):` among headers like `Ann Lee (00:03):`, and with an edited message in Skype's style, `[9:41:20 PM | Edited 9:42:00 PM] Bob Ray: I quit`. This breaks the same rule as the first review's bugs 1 and 2, but with other headers.

**4. An answer such as `*Friday*` is taken from its speaker, and changes the day of the turns below, with no doubt.** The list is Ann and Bob.

    --- Monday ---
    Ann  9:41 AM
    Which day?
    Bob  9:42 AM
    *Friday*
    Ann  9:43 AM
    Good.

- Right: Bob says `*Friday*`, and Ann's last turn is on Monday, as it is with a plain `Friday`. Or else line 5 is flagged as `:doubtful_divider`, since it's all that Bob wrote.
- Seen: Bob's turn is empty, line 5 is a divider, Ann's last turn has the day `Friday`, and there are no doubts.
- Among headers like `[9:41] Ann: …`, a message's last line of `#friday` or `**9/10**` goes the same way.

**5. A chat whose "p.m." isn't one that the package knows gets it for a speaker, with no doubt.** There's no list. This is WhatsApp's layout, with Greek times.

    5/1/21, 9:41 π.μ. - Ann: Ready?
    5/1/21, 9:42 π.μ. - Bob: Yes.
    5/1/21, 9:41 μ.μ. - Ann: Home?

- Right: the speakers are Ann and Bob, or else there's a doubt. README.md says that numeric dates work in any language, and its list of what has to be English doesn't have the halves of the day.
- Seen: the speakers are `π.μ.` and `μ.μ.`, the first says `Ann: Ready?`, and there are no doubts. Where everyone speaks often, they're `μ.μ. - Ann` and `μ.μ. - Bob`. With a list, those are flagged as unknown, so Ann and Bob still have no turns. With `DATETIME - NAME: TEXT` passed, no line fits.
- It's the same with `da tarde`, `abends` and `in the evening`, and with Spanish `p. m.` if the space within it is U+202F, though U+00A0 works.

**6. In captions that are all in capitals, the words become the speakers.** Take an SRT file whose five cues are `ANN: WHERE DID YOU GROW UP?`, `BOB: IN LEEDS,`, `BY THE CANAL.`, `MY FATHER WORKED` and `AT THE MILL.` There's no list.

- Right: there are two turns, Ann's and Bob's, as there are if the words are in mixed case.
- Seen: the layout is `NAME`. Ann and Bob are in the preamble, and the last three cues are speakers who say nothing. These lines are all flagged, but no turn has any words to search.
- Longer files do it too, if a turn has about five short lines. With Ann and Bob listed, it takes about eight. Captions in capitals that name nobody also get such speakers, though README.md says that they're one preamble. Unlike the first review's bug 3, this needs no line to come twice.

**7. `spoken()` drops a speaker's own words.**

- Right: these are given whole. NOTES.md says that parentheses are an aside only around a cue such as "laughs".
- Seen: `Bring your violin (music lessons start Monday)` gives `Bring your violin`, and `Here you go (attached is my CV)` gives `Here you go`. The turn's `text` is still whole.

### Gaps for the owner to decide
README.md or NOTES.md allows each of these, or doesn't say. None is flagged, unless I say that it is.

Speakers:
- In a deposition with numbered lines, such as `1    Q.   Where did you live?`, the number is part of the name. Four pages of 25 lines had 50 speakers, such as `1    Q` and `2    A`.
- In `[Tue Jan 05 09:41:00 2021] Ann: hi`, the speaker is `2021] Ann`.
- Markup that stays in subtitles becomes part of a name, so `{\an8}Ann` and `Ann` are two speakers. So are `Ann (laughing)` and `Ann`. Neither is flagged once it comes twice.
- With no list, two lines of contents above an interview, such as `[00:00] Childhood: the canal` and `[05:00] Work: the mill`, make all of the interview one turn of `Work`. The real headers are flagged.
- In subtitles, a cue's `– Ready?` / `– Yes.`, with en dashes, are both the speaker's above.
- `Sam O’Neil` with a curly apostrophe isn't the listed `Sam O'Neil`, and `IŞIK` isn't the listed `Işık`. Both are flagged as unknown.

Days:
- If a line such as `Bob joined #general` comes between `Tuesday, January 5, 2021` and the next header, the date stays in the turn above, and the turns below keep Monday as their day.
- Among headers with only a time, a message that ends with a blank line and `5 June 2027` loses that date to a divider.

`spoken()`:
- Any two square brackets can make an aside, so `I lost it :[ but then Bob found it :] phew` gives `I lost it : phew`. An editor's `I did [not] say that` gives `I did say that`.
- `we went[inaudible]there` gives `we wentthere`.
