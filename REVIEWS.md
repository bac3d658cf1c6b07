# Reviews

## 2027-01-09, at 5a39f85
I ran about 130 handwritten texts through the demo, and through a caller that passes a layout. They covered chats in the style of WhatsApp, Slack, Discord, Telegram, LINE, IRC and Zoom, depositions, initials in most layouts and several scripts, initials that are also a word or part of a time, and pasted dialogues. The subtitles included files that were cut short or joined end to end. 3,000 jumbled texts caused no panic, and 16 kinds of large or hostile text, of up to 8 MB, each took under a second and grew about linearly. No line was ever lost from the entries.

Below, a `/` between quoted lines stands for a line break.

### Bugs, worst first

**1. Turns headed `P.M.` or `A.M.` after a time go to the speaker above, with no doubt.** The list is Jane Porter and Paul Miller.

    0:04 J.P.: Where did you grow up?
    0:08 P.M.: In Leeds, by the canal.
    0:14 J.P.: And then?
    0:18 P.M.: We moved.

- Right: lines 2 and 4 are at least flagged. README.md says that `0:04 PM: hi` is flagged, and that `P.M.` is the same initials. NOTES.md says that a header that doesn't fit is flagged if it names a participant. With bare `PM`, both lines are.
- Seen: two turns, both Jane Porter's, which hold all of Paul's words, and no doubts at all. It's the same with no list, or with `TIME NAME: TEXT` passed. Ann Miller's `00:00:18 A.M.: We moved.` goes the same way.

**2. A participant's full name on its own line is passed over, with no doubt, and their words go to the speaker above.** The list is Jane Porter and Mara Quinn. This is the kind of oral history that the initials ticket describes, with the full name once and then initials.

    Jane Porter
    Where did you grow up?
    JP
    Take your time.
    Mara Quinn
    In Leeds.
    JP
    And then?
    MQ
    We moved.

- Right: lines 1 and 5 start turns, or are flagged. The layout `NAME` asks for capitals, but NOTES.md says that a header that doesn't fit is flagged if it names a participant.
- Seen: lines 1 and 2 are a preamble, Jane Porter says `Take your time.` / `Mara Quinn` / `In Leeds.`, and there are no doubts.
- The same happens to `Mara Quinn. In Leeds.` among headers like `JP. And then?`, and to a listed `Bob Ray` with no time among headers like `Ann Lee  0:03`. NOTES.md gives "only some headers have a time" as a mix that's flagged.

**3. The answer `OK.` becomes a speaker, and takes other people's words.** There's no list.

    ANN
    Shall we start?
    BOB
    OK.
    ANN
    Where did you grow up?
    BOB
    OK.
    In Leeds, mostly.

- Right: BOB says `OK.`, and then `OK.` / `In Leeds, mostly.` NOTES.md says that labels and pieces of sentences start no turn, and `OK` with no period starts none.
- Seen: both of BOB's turns are empty, a speaker called `OK.` says `In Leeds, mostly.`, and there are no doubts. With Ann and Bob listed, `OK.` is flagged as unknown, but still takes Bob's words.
- It also decides the layout. Take an SRT file whose five cues are `OK.`, `Where did you grow up?`, `In Leeds.`, `OK.` and `Then we moved.` It names nobody, so README.md says that it's one preamble. It comes back as one turn of `OK.`, in the layout `NAME`, with no doubts, and neither `OK.` is among the words. In another SRT file, five cues of `OK.` outvoted four headers like `Ann: Tell me.`, so Ann and Bob got no turns, though their lines were flagged.

**4. A bullet or a dash becomes part of a speaker's name, with no doubt.** There's no list.

    Ann: We need
    • Eggs: two
    Bob: And later?
    Ann: More
    • Eggs: six
    Bob: Fine.

- Right: lines 2 and 5 are Ann's words, as they are with `- Eggs`. README.md says that a name doesn't start with a bullet.
- Seen: they're turns of a speaker called `• Eggs`, and there are no doubts.
- In subtitles, cues like `-Ann: Ready?` / `-Bob: Yes.` among plain `Ann:` and `Bob:` give four speakers, `-Ann`, `-Bob`, `Ann` and `Bob`. There are no doubts once each comes twice.

### Gaps for the owner to decide
README.md or NOTES.md allows each of these. I tried them all, and each gives a wrong answer that isn't flagged, unless I say that it is.

Words go to the wrong person:
- With Paul Smith listed, Ann's `PS: bring a coat` is his turn. With Al and Ann Lee listed, `AL: yo` is Al's.
- `Ann: hi`, `Bob: yo` and `Ann: bye`, parted by CRs and ending with one LF, are all one turn of Ann's.
- In subtitles, `Ann: Ready? Bob: Yes.` is all Ann's, even if Bob is listed.
- In subtitles, a cue of `-Ready?` / `-Yes.` is all the speaker's above. Only a dash with a space after it is flagged, and many subtitles have no space there.
- A label like `Ingredients: eggs` that comes twice is a speaker, and `[Phone Rings]` twice in subtitles is too.

Words drop out of a turn, or into one:
- In WebVTT, `<v Bob>Not me.` between a blank line and a timing line is a label, so it's in no turn's text. Nor is `NOTE that we moved.` after a blank line in a cue.
- In SRT with no blank line between cues, `Ann: I was` and `years late.` become `I was 2 years late.` Two WebVTT files that are joined with no blank line put `WEBVTT` in a turn's words.
- Four turns like `Bob: 10:30 suits me` lose their times from the words, and `Bob 01:04 am I late?` loses its `am`.
- `1/5/21, 9:43 - * mum *: call me` is a notice.

The speakers or the layout are wrong:
- `9:41 HKT Ann: hi` is a turn of `HKT Ann`.
- A list can make the layout worse. With Ann Lee listed, a dated chat of three messages, one of which has six lines like `AL: Yankees` and `NL: Mets`, is read as `NAME: TEXT`. With Olga Kim listed, four lines of `OK` take over a chat of three messages. Both flag the real headers.
- `J.P. Where?` / `M.Q. We moved.` are turns of the unknown `J.P` and `M.Q`, and are flagged. That's the open question in NOTES.md.
