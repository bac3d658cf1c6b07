// Tells speakers from text that merely comes before a colon, by looking at all of a file's names
// together.

import unicode
import ./layouts { Layout }
import ./names { Look }
import ./typography

pub type Standing = regular | doubtful | rejected

pub type Census { standings: Map<Text, Standing> }

// `counts` is by key, so that ANN and Ann vouch for each other.
data Totals { counts: Map<Text, Int>, headers: Int, usual_look: Look }

// A name that's used this often isn't an accident of one sentence.
const often = 3

pub fn Census.new(lines: [Str], layout: Layout) -> Census {
  var census = judge_names(lines, layout)
  plain = layout.without_opening_time() else return census

  // Words may start with a time too, so one there neither rules out a speaker, nor makes one of the
  // label in "**Duration:** 45:12".
  unsure = census.standings.filter_map((name, standing) => {
    is_label = standing == :doubtful and not names.look(name).may_be_name()
    if standing == :rejected or is_label { some(name) } else { none }
  })

  if unsure.is_empty() { return census }
  without_times = judge_names(lines, plain)
  for name in unsure { census.standings[name] = without_times.standing(name) }
  census
}

// A voice tag is never an accident of a sentence, so each of these is a speaker.
pub fn Census.of_voices(voices: [Text]) -> Census {
  var standings = Map<Text, Standing>()
  for voice in voices { standings[names.without_rank(voice)] = :regular }
  Census { standings }
}

fn judge_names(lines: [Str], layout: Layout) -> Census {
  var spellings = Map<Text, Int>()
  for index, line in lines {
    invariant spellings.values().sum() <= index and spellings.all((_, count) => count >= 0)

    // "Speaker 2:12 of them" is a turn only if another line shows that Speaker 2 is a name.
    if layout.header(line) is some(header) and not header.ends_with_inner_colon(line) {
      spellings.increment(names.without_rank(header.name))
    }
  }

  totals = add_up(spellings)
  var standings = Map<Text, Standing>()
  for name, _ in spellings {
    standings[name] = if layout.overruns_sender(name) {
      :rejected
    } else if layout.is_distinctive() {
      judge_leniently(name, totals)
    } else {
      judge_strictly(name, totals)
    }
  }

  Census { standings }
}

// A name that no header has is rejected.
pub fn Census.standing(self, name: Str) -> Standing { @standings.get(name) else :rejected }

fn add_up(spellings: Map<Text, Int>) -> Totals {
  proved require spellings.values().sum() <= Int.max_value()
    and spellings.all((_, count) => count >= 0)

  var counts = Map<Text, Int>(), by_look = Map<Look, Int>(), headers = 0
  spec var counted = 0
  for name, count in spellings {
    invariant counts.values().all(sum => sum >= 0) and by_look.values().all(sum => sum >= 0)
    invariant counts.values().sum() <= counted and by_look.values().sum() == headers <= counted
    invariant counted + _rest.entry_list().sum(entry => entry.value) == spellings.values().sum()

    spec counted += count

    proof parts_within_sum(counts.values())
    proof parts_within_sum(by_look.values())
    counts.get_or_insert(names.key(name), 0) += count
    look = names.look(name)
    if not look.may_be_name() { continue }
    by_look.get_or_insert(look, 0) += count
    headers += count
  }

  // A tie goes to capitalized names, as that rules out the fewest others.
  usual = by_look.entry_list().max_by(entry => (entry.value, entry.key == :capitalized))
  Totals { counts, headers, usual_look: usual?.key else :capitalized }
}

proof fn parts_within_sum(counts: [Int]) {
  require every count in counts { count >= 0 }
  claim every count in counts { count <= counts.sum() }
}

fn Totals.count(self, name: Str) -> Int { @counts.get(names.key(name)) else 0 }

// In a layout such as "NAME: TEXT", any sentence may fit. So a name has to come back, or be
// written the way that the others are.
fn judge_strictly(name: Str, totals: Totals) -> Standing {
  look = names.look(name)
  count = totals.count(name)
  if not look.may_be_name() {
    // PS is a postscript, unless it has enough of the turns to be someone's initials.
    is_initials = name.size == 2 and typography.is_in_capitals(name)
    return if is_initials and count >= often and count >= totals.headers / 4 {
      :regular
    } else {
      :rejected
    }
  }

  is_one_word = unicode.words(name).size == 1
  if not is_in_style(look, is_one_word, totals.usual_look) {
    if count >= often and count >= totals.headers / 10 { return :regular }
    return if count > 1 { :doubtful } else { :rejected }
  }

  if count > 1 { :regular } else if look.is_proper() or is_one_word { :doubtful } else { :rejected }
}

fn is_in_style(look: Look, is_one_word: Bool, usual: Look) -> Bool {
  // Any word is capitalized at the start of a sentence.
  if usual == :capitals and look == :capitalized { return not is_one_word }
  look == usual or look.is_proper()
}

// In a layout such as "[TIME] NAME: TEXT", a line that fits was written by the app, and people give
// their contacts any name. The risk is a notice that has a colon in it.
fn judge_leniently(name: Str, totals: Totals) -> Standing {
  look = names.look(name)
  if look == :event { return :rejected }
  if look.is_proper() or totals.count(name) >= often { return :regular }

  words = unicode.words(name)
  if is_about_a_speaker(words, totals) or (look == :prose and words.size > 3) { return :rejected }
  if look == :lower_case { :regular } else { :doubtful }
}

// Returns true for a speaker's name that's followed by a verb, in whatever language.
fn is_about_a_speaker(words: [Str], totals: Totals) -> Bool {
  for size in 1..min(words.size, names.most_words_in_name + 1) {
    if names.is_lower_word(words[size]) and totals.count(words[..size].join(" ")) > 0 {
      return true
    }
  }

  false
}
