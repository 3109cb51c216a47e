// Finds which of many phrases a text begins with.
import ./writing { starts_with_letter }

type Entry<T> { phrase: Text, ignores_case: Bool, meaning: T }

// Each list has its longest phrases first.
pub type Phrases<T> { by_first_char: Map<Char, List<Entry<T>>> }

pub fn empty<T>() -> Phrases<T> { Phrases { by_first_char: Map() } }

// Each meaning comes with its phrases, which have commas between them.
pub fn of<T: Plain>(meanings: [(T, Str)]) -> Phrases<T> {
  var phrases = empty<T>()
  for (meaning, listed) in meanings { phrases.add_words(listed, meaning) }
  phrases
}

// A phrase in lower case matches in any case, and any other only as it's written.
pub fn Phrases.add_words<T: Plain>(edit self, listed: Str, meaning: T) {
  for phrase in listed.split(',') {
    @add(phrase.trim(), meaning, ignores_case: phrase == phrase.lower_ascii())
  }
}

pub fn Phrases.add(edit self, phrase: Str, take meaning: T, ignores_case: Bool) {
  first = phrase.chars.first() else panic("a phrase isn't empty")
  edit entries = @by_first_char.get_or_insert(first.lower_ascii(), [])
  at = entries.partition_point(entry => entry.phrase.size >= phrase.size)
  entries.insert(at, Entry { phrase, ignores_case, meaning })
}

// A phrase that ends in a Latin letter has to end where a word does.
fn Entry.begins(self, text: Str) -> Bool {
  start = text.slice(0, @phrase.size) else return false
  is_same = if @ignores_case { start.equals_no_case_ascii(@phrase) } else { start == @phrase }
  is_same
    and not (starts_with_letter(start.last_bytes(1)) and starts_with_letter(text[start.size..]))
}

// Removes the longest phrase that `rest` begins with, and returns its meaning.
pub fn Phrases.eat<T: Plain>(self, edit rest: Str) -> T? {
  first = try rest.chars.first()
  entries = try @by_first_char.get(first.lower_ascii())
  entry = try entries.first_where(entry => entry.begins(rest))
  rest = rest[entry.phrase.size..]
  entry.meaning
}

test "the longest whole phrase wins" {
  words = of<Int>([(1, "max,以"), (2, "max load,以下"), (3, "May")])
  (text, meaning, left) = each(
    ("MAX load 5", some(2), " 5"),
    ("max loads", some(1), " loads"),
    ("以下に", some(2), "に"),
    ("maxim", none, "maxim"),
    ("may", none, "may"),
  )
  var rest: Str = text
  expect words.eat(edit rest) == meaning
  expect rest == left
}
