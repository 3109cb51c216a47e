// Leaves out what a manual's readers don't read: comments and struck-through text.
import unicode
import ./lines
import ./markup

// Each line keeps its number.
pub fn remove(manual: Str) -> Text {
  shown = remove_struck(markup.remove_comments(manual))
  if shown.size == manual.size { return shown }

  // A bullet or an emphasis that has lost its text would read as a paragraph or a ruled line.
  written = manual.split('\n').list()
  var kept = shown.split('\n').list()
  for at, original in written {
    if kept[at] != original
        and unicode.trim(kept[at]).chars
          .all(c => c is ' ' | '>' | '-' | '*' | '+' | '・' | '•' | '●') {
      kept[at] = original[..original.skip(0, margin_chars)]
    }
  }

  kept.join("\n")
}

const margin_chars = ascii_set(" \t>")

// A strike is only removed once it's closed. Until then, these say where in `shown` it began.
type Strikes { shown: Text = "", tildes: Int? = none, tag: Int? = none }

fn remove_struck(manual: Str) -> Text {
  var strikes = Strikes {}, is_code = false, above = manual[..0]
  for at, line in manual.split('\n').list() {
    if at > 0 { strikes.shown.push('\n') }
    if strikes.tildes is not none and not continues_paragraph(above, line) { strikes.tildes = none }
    if lines.is_code_fence(line.trim_start_chars(margin_chars)) { is_code = not is_code }
    if is_code { strikes.shown.add(line) } else { strikes.add_line(line) }
    above = line
  }

  strikes.shown
}

fn continues_paragraph(above: Str, line: Str) -> Bool {
  lines.classify(line).form == :plain and lines.classify(above).form is not :heading(_) | :row
}

fn Strikes.add_line(edit self, line: Str) {
  is_row = line.contains("~~") and lines.classify(line).form == :row
  var done = 0
  for tag in markup.find_tags(line, ["del", "s", "strike"]) {
    @add_markdown(line[done..tag.start], is_row)
    done = tag.end
    if not tag.is_closing { @tag = @shown.size } else if @tag is some(start) { @cut_from(start) }
  }

  @add_markdown(line[done..], is_row)
}

const marks = ascii_set("~`|")

fn Strikes.add_markdown(edit self, text: Str, is_row: Bool) {
  var rest = text
  while rest.find_in(marks) is some(at) {
    @shown.add(rest[..at])
    mark = rest[at..at + mark_size(rest[at..])]
    rest = rest[at + mark.size..]
    if mark == "|" and is_row { @tildes = none }

    // As in Markdown, each pair of tildes has to touch the text between them.
    if mark == "~~" and not @shown.ends_with("\\") {
      if @tildes is some(start) and @shown.bytes.last() is not some(' ' | '\n') {
        @cut_from(start)
        continue
      }

      if rest.get(0) is not some(' ') { @tildes = @shown.size }
    }

    @shown.add(mark)
  }

  @shown.add(rest)
}

// A mark is a run of tildes, code with its backticks, or one character.
fn mark_size(text: Str) -> Int {
  if text.strip_prefix("`") is some(code) and code.find('`') is some(size) { return size + 2 }
  max(text.skip(0, "~"), 1)
}

fn Strikes.cut_from(edit self, start: Int) {
  line_breaks = @shown[start..].count("\n")
  @shown.truncate(start)
  @shown.add("\n".repeat(line_breaks))
  if @tildes is some(at) and at >= start { @tildes = none }
  if @tag is some(at) and at >= start { @tag = none }
}
