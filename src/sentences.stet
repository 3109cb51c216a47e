// Joins a paragraph's wrapped lines, and splits it into sentences.
import unicode
import ./severity { Labels }
import ./wrapping
import ./writing

// A piece of a manual, and the line that it begins on.
pub data Excerpt { line: Int, text: Text }

pub fn split(paragraph: [Excerpt], labels: Labels) -> List<Excerpt> {
  var text = "", line_starts = List<Int>()
  for line in paragraph {
    if wrapping.stands_for_space(text, line.text) { text.push(' ') }
    line_starts.push(text.size)
    text.add(line.text)
  }

  var sentences = List<Excerpt>(), rest = unicode.trim(text)
  while not rest.is_empty() {
    start = text.size - rest.size
    line = paragraph[line_starts.partition_point(line_start => line_start <= start) - 1].line
    size = first_sentence_size(rest, labels)
    sentences.push(Excerpt { line, text: unicode.trim(rest[..size]) })
    rest = unicode.trim(rest[size..])
  }

  sentences
}

fn first_sentence_size(text: Str, labels: Labels) -> Int {
  var has_begun = false
  for (at, c) in unicode.char_indices(text) {
    if has_begun and starts_inner_warning(c, text[at..], labels) { return at }
    if has_begun and is_before_label(text, at, c, labels) { return at + c.utf8_size() }
    if c is '。' | '．' | '！' | '？' | '.' | '!' | '?' {
      (closers, rest) = unicode.split_prefix_where(text[at + c.utf8_size()..], is_closer)
      if ends_sentence(text[..at], c, rest) {
        size = at + c.utf8_size() + closers.size
        if c is '。' | '．' | '.' { return size }

        // A label isn't cut off from its marks, as in "!!! warning" or 警告！！.
        (_, body) = labels.split(text) else return size
        label_size = text.size - body.size
        if at >= label_size { return size }
        if has_begun { return label_size }
      }
    }

    has_begun = has_begun or unicode.is_letter(c) or unicode.is_digit(c)
  }

  text.size
}

pub fn is_closer(c: Char) -> Bool { c is ')' | '）' | '」' | '"' | '”' | '*' }

// This finds the warning in "Open it (WARNING: hot)", and none in "the yellow (warning) lamp".
fn starts_inner_warning(first: Char, text: Str, labels: Labels) -> Bool {
  if first is not '(' | '（' | '[' | '［' | '【' | '⚠' | '※' { return false }

  (_, body) = labels.split(text) else return false
  is_aside = text[..text.size - body.size].chars.any(c => c is ')' | '）')
  not body.is_empty() and not is_aside
}

// A label may follow a <br>, or a full stop that would otherwise pass for an abbreviation's. An
// unmistakable one may follow any pause.
fn is_before_label(text: Str, at: Int, c: Char, labels: Labels) -> Bool {
  rest = text[at + c.utf8_size()..]
  is_break = c == writing.inner_break or (c == '.' and rest.starts_with(" "))
  interrupts = (c.is_space() or c is ',' | '，' | '、' | ';' | '；')
    and labels.begins_unmistakably(rest)
    and not (labels.icon_before(text) is some(icon) and icon.trim() == unicode.trim(text[..at]))
  (is_break or interrupts)
    and labels.split(rest) is not none
    and labels.split(text[..at]) is not some((_, ""))
}

const abbreviations = ["approx", "fig", "no", "ver", "rev", "ref", "vs", "e.g", "i.e", "p"]

fn ends_sentence(before: Str, stop: Char, after: Str) -> Bool {
  next =
    after.chars.first_where(c => c is not ' ' | '\t' and c != writing.inner_break) else return true
  is_spaced = after.starts_with(" ") or after.chars.first() == writing.inner_break
  match stop {
    '．' => not unicode.is_digit(next)
    '!' | '?' => is_spaced
    '.' => {
      word = unicode.split_suffix_where(before, c => c is 'a'..='z' | 'A'..='Z' | '.').1
      is_limit =
        word is "Max" | "Min" or (word is "max" | "min" | "MAX" | "MIN" and next is not 'A'..='Z')
      is_directive = before == "."  // As in ".. WARNING::".
      is_abbreviation =
        is_limit or is_directive or abbreviations.any(short => word.equals_no_case_ascii(short))
      is_spaced and next is not 'a'..='z' and not is_abbreviation
    }
    else => true
  }
}
