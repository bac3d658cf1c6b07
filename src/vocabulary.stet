// The English words that help to tell a name from other text. They're all in lower case.

// Words that come before a colon in ordinary writing, or open a sentence.
pub const labels: Set<Text> = word_set("""
  note notes nb n.b. ps p.s. pps edit update re fyi btw todo tldr tl;dr warning caution important
  reminder tip hint error example e.g. i.e. source link url title date time place location address
  phone email duration topic summary agenda keywords participants attendees present transcript
  transcriber from to cc step rule part chapter section page option item first second third one two
  three finally also so and but or then now next well look listen remember honestly basically like
  anyway yes no ok okay at by
  """)

// The period after one of these doesn't end a name.
pub const titles: Set<Text> = word_set("mr mrs ms dr")

// Words that make a sentence of the words around them.
pub const function_words: Set<Text> = word_set("""
  i i'm i'll i've i'd he she it it's we you they this that that's these those here here's there
  there's what why how when where who which if because so but or not is are was were be been am have
  has had do does did will would can could should said says say told asked wrote thought goes went
  like just for with about at in on to as me my your our their his her them us follows following
  """)

// Words that stay in lower case within a name, as in "Ludwig van Beethoven" or "Audience member".
pub const name_words: Set<Text> = word_set("""
  de del della der den di da dos du la le van von ter ten bin bint ibn al el y of and speaker member
  voice participant man woman male female
  """)

// What chat apps report that people did.
pub const event_words: Set<Text> = word_set("""
  joined left quit added removed changed created deleted pinned renamed invited kicked started
  stopped ended
  """)

// What transcribers and chat apps put in brackets.
pub const cues: Set<Text> = word_set("""
  laughs laugh laughter laughing chuckles chuckling giggles sighs sigh coughs cough coughing cries
  crying sobs whispers whispering nods nodding shrugs smiles gestures clears pause pauses silence
  inaudible unintelligible indistinct indiscernible unclear crosstalk overlapping interruption
  interrupts applause music noise phonetic sic omitted attached
  """)

fn word_set(words: Str) -> Set<Text> {
  var set = Set<Text>()
  for word in words.words() { set.add(word) }
  set
}
