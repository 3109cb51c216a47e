// Tells the "do not" of a command, as in "in use do not load it", from one that has a subject, as
// in "in use the valves do not open". Such a subject is always a plural or a pronoun.

const prepositions = """
  during in for at on under with without within near inside outside around above below over from
  of by as to throughout upon between except
  """
const subordinators = "if when whenever while unless until before after once since because"
const linkers = "and or but so then"
const adverbs = """
  please also therefore however thus otherwise now first next finally always even outdoors indoors
  """
const determiners = "the a an these those its their your some all both most"
const pronouns = "i you we they these those people that which who"

// These end in s, but are no subject.
const singular_verbs = "is was has does exceeds moves runs starts stops operates occurs rotates"
const other_singulars = "reasons times cases circumstances purposes its as"

// These seldom begin a command, when a plural comes just before them.
const descriptive_verbs = "work function respond need require occur have"
const comparing_verbs = "exceed reach rise fall drop weigh"

fn is_in(word: Str, listed: Str) -> Bool { listed.words().has(word) }

// Only this much on each side of "do not" is read.
const max_context_bytes = 200

// Returns none if the sentence has no opening phrase or condition to tell by.
pub fn has_subject(text_before: Str, text_after: Str) -> Bool? {
  before = text_before.last_bytes(max_context_bytes).lower_ascii()
  after = text_after.first_bytes(max_context_bytes).lower_ascii()
  clauses = before.replace(". ", ";").replace("(", "").replace(")", "")
  words =
    (try clauses.split_in(phrase_ends).last()).words().filter(word => not is_in(word, adverbs))
  if words.is_empty() { return false }

  for at, word in reverse words {
    opens_clause = at == 0 or is_in(words[at - 1], linkers)
    rest = words[at + 1..]
    if word is "if" | "when" and not opens_clause { return true }
    if not opens_clause or not (is_in(word, prepositions) or is_in(word, subordinators)) {
      continue
    }

    // A verb follows "to", and has an object of its own.
    phrase = if word == "to" and not rest.is_empty() { rest[1..] } else { rest }
    return ends_in_subject(phrase, after)
      or (is_in(word, subordinators) and is_subject(rest, after))
  }

  none
}

const phrase_ends = ascii_set(",;:")

fn is_plural(word: Str) -> Bool {
  word.ends_with("s")
    and not ["ss", "us", "is", "'s"].any(ending => word.ends_with(ending))
    and not is_in(word, singular_verbs)
    and not is_in(word, other_singulars)
}

fn begins_with_one_of(text: Str, listed: Str) -> Bool {
  text.words().first() is some(word) and is_in(word, listed)
}

fn takes_object(word: Str) -> Bool {
  word.ends_with("ing") or is_in(word, "{prepositions} {linkers} {determiners}")
}

// Does a subject follow the opening phrase, as in "(during) operation the valves"?
fn ends_in_subject(words: [Str], after: Str) -> Bool {
  [.., previous, last] = words else return false
  if is_in(last, pronouns) { return last is "they" | "we" or not takes_object(previous) }
  if not is_plural(last) { return false }
  if begins_with_one_of(after, descriptive_verbs) and not is_in(previous, determiners) {
    return true
  }

  start = words.find_last_where(word => is_in(word, determiners)) else return false
  match words[..start] {
    [] | [.., "you", _] => false
    [.., "is" | "are", _] => true
    else => not takes_object(words[start - 1])
  }
}

// Are the words all one subject, as in "(if) the loads"? Then the main clause is still to come.
fn is_subject(words: [Str], after: Str) -> Bool {
  if words is [only] and is_in(only, pronouns) { return true }

  has_verb = words.any(word => is_in(word, "{singular_verbs} are were have it you"))
  if has_verb or not words.any(word => word == "and" or is_plural(word)) { return false }

  has_main_clause =
    after.contains(", ") or after.words().any(word => is_in(word, "then you can may"))
  compares = begins_with_one_of(after, comparing_verbs)

  // "Lifting parts" and "the motors run" look like "operating temperatures" and "the loads used".
  is_doubtful = words[0].ends_with("ing")
    or (not is_plural(words[words.size - 1])
      and not words.any(word => word == "and" or is_in(word, prepositions)))
  if is_doubtful { has_main_clause and compares } else { has_main_clause or compares }
}
