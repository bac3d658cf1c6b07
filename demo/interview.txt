Oral history of the harbor, tape 1

--- Tuesday, 5 January 2021 ---

INTERVIEWER: When did you start on the boats?
MARA: In the spring [laughs] of 1968. My father said one thing:
Rule number one is this: never whistle on deck.
[door opens]
TOM: Tea, anyone?
*** Recording paused ***
INTERVIEWER: And did you?
MARA: Every day.

It drove him mad.
