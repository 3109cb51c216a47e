// Divides a manual into lines, and finds where each closed warning box begins and ends. A div
// that's a warning is rewritten as a ::: fence, so one written line may become several.
import ./lines { Line }
import ./markup { FoundTag }
import ./severity { Labels, Severity }
import ./writing

pub type Edge = opens(Severity) | closes

// Edges come in pairs, which nest. A box that's never closed has none, and is just a label.
pub data NumberedLine { number: Int, written: Text, edge: Edge? = none }

type Frame = div | fence(colons: Int)

// `warning` has the position of its first line, and its level.
type OpenFrame { frame: Frame, warning: (Int, Severity)? }

type Finder { found: List<NumberedLine> = [], open: List<OpenFrame> = [] }

pub fn split(manual: Str, labels: Labels) -> List<NumberedLine> {
  var finder = Finder {}
  for index, written in manual.lines() { finder.add_line(index + 1, written, labels) }

  var divided = List<NumberedLine>(), depth = 0
  for line in finder.found {
    if line.edge is some(edge) {
      depth += if edge == :closes { -1 } else { 1 }
    }

    if depth > 0 and line.edge is none {
      divided += html_paragraphs(line)
    } else {
      divided.push(line)
    }
  }

  divided
}

fn Finder.add_line(edit self, number: Int, written: Str, labels: Labels) {
  divs = markup.find_tags(written, ["div"])
  if not divs.is_empty() { return @add_divs(number, written, divs, labels) }

  @found.push(NumberedLine { number, written })
  if written.contains(":::") { @read_fence(lines.classify(written), labels) }
}

fn Finder.read_fence(edit self, line: Line, labels: Labels) {
  if line.form == :rule {
    same_length = @open.find_last_where(one => one.frame == :fence(line.marked_text.size))
    @close(same_length else @open.find_last_where(one => one.frame != :div) else return)
  } else if line.text.starts_with(":::") {
    level = labels.split(line.text, is_whole_line: true).map(label => label.0)
    @begin(:fence(line.text.skip(0, ":")), level)
  }
}

fn Finder.begin(edit self, frame: Frame, level: Severity?) {
  @open.push(OpenFrame { frame, warning: level.map(severity => (@found.size - 1, severity)) })
}

// The latest line closes a frame. Any that were opened inside it stay unclosed.
fn Finder.close(edit self, depth: Int) {
  if @open[depth].warning is some((start, severity)) {
    @found[start].edge = :opens(severity)
    @found[@found.size - 1].edge = :closes
  }

  @open.truncate(depth)
}

fn Finder.add_divs(edit self, number: Int, written: Str, divs: [FoundTag], labels: Labels) {
  line = lines.classify(written)
  margin = inner_margin(line)
  var pending = "", done = 0
  for div in divs {
    pending.add(written[done..div.start])
    done = div.end
    if div.is_closing {
      if @open.find_last_where(one => one.frame == :div) is some(depth) {
        if @open[depth].warning is not none {
          @add_text(number, replace(edit pending, margin))
          @add_text(number, "{margin}:::")
        }

        @close(depth)
      }
    } else if div.classes.filter_map(class => labels.level_of(class)).first() is some(level) {
      if line.form == :row {
        // A row can't be divided, so there it's a label in its cell.
        has_label = labels.split(markup.remove(written[done..])) is some((own, _)) and own == level
        if not has_label { pending.add("{writing.inner_break}{level.english}:") }
        @begin(:div, none)
      } else {
        @add_label(number, replace(edit pending, margin), margin, level)
        @begin(:div, level)
      }
    } else {
      @begin(:div, none)
    }

    pending.push_char(writing.inner_break)
  }

  @found.push(NumberedLine { number, written: pending + written[done..] })
}

fn Finder.add_text(edit self, number: Int, written: Str) {
  if lines.classify(written).form != :blank { @found.push(NumberedLine { number, written }) }
}

// A bullet or a step that has no text of its own stays on the label's line.
fn Finder.add_label(edit self, number: Int, before: Str, margin: Str, level: Severity) {
  has_text = not lines.classify("{before}:::{level.english}").text.starts_with(":::")
  if has_text { @add_text(number, before) }
  @add_text(number, "{if has_text { margin } else { before }}:::{level.english}")
}

// This begins each further line that's cut from this one.
fn inner_margin(line: Line) -> Text {
  hanging = if line.form is :bullet | :step(_) { 2 } else { 0 }
  "> ".repeat(line.margin.quotes) + " ".repeat(line.margin.indent + hanging)
}

// Puts a blank line between HTML paragraphs and items, so that each is a warning of its own.
fn html_paragraphs(whole: NumberedLine) -> List<NumberedLine> {
  tags = markup.find_tags(whole.written, ["p", "li"])
  line = lines.classify(whole.written)
  if line.form == :row { return [whole] }

  var text = "", done = 0
  for tag in tags {
    text.add(whole.written[done..tag.start] + "\n{inner_margin(line)}".repeat(2))
    done = tag.end
  }

  (text + whole.written[done..]).split('\n')
    .map(written => NumberedLine { number: whole.number, written })
}
