// Removes the markup that isn't part of a manual's text: comments, link targets, tags and entities.
import html
import ./phrases
import ./writing { eat }

type Tag = styling | picture | breaking | superscript

const tags = phrases.of<Tag>([
  (:styling, "a,b,i,u,em,strong,span,code,kbd,sub,font,mark,small,big,del,s,strike"),
  (:picture, "img"),
  (:breaking, "br,div,p,h1,h2,h3,h4,h5,h6,blockquote,details,summary,aside,center"),
  (:breaking, "ul,ol,li,dl,dt,dd,table,thead,tbody,tr,th,td"),
  (:superscript, "sup"),
])

// Each line keeps its number.
pub fn remove_comments(manual: Str) -> Text {
  var shown = "", rest = manual
  while rest.cut_text("<!--") is (before, some(inside))
      and inside.cut_text("-->") is (comment, some(after)) {
    shown.add(before)

    // As in Markdown, one that begins in mid-line has to end in the same paragraph.
    begins_line = shown.trim_end_chars(margin_chars).bytes.last() is none | some('\n')
    if begins_line or not (shown.ends_with("`") or comment.contains("\n\n")) {
      shown.add("\n".repeat(comment.count("\n")))
      rest = after
    } else {
      shown.add("<!--")
      rest = inside
    }
  }

  shown + rest
}

const margin_chars = ascii_set(" \t>")

pub fn remove(line: Str) -> Text {
  var text = "", rest = line
  while not rest.is_empty() {
    if eat_link_target(edit rest) {
      text.push(']')
    } else if eat_tag(edit rest) is some(replacement) {
      text.add(replacement)
    } else if eat_entity(edit rest) is some(decoded) {
      text.add(decoded)
    } else {
      text.push_char(rest.next_char() else panic("there is text left"))
    }
  }

  text
}

const entity_chars = ascii_set_where(c => c is 'a'..='z' | 'A'..='Z' | '0'..='9' | '#')

// It needs its semicolon, as in Markdown.
fn eat_entity(edit rest: Str) -> Text? {
  if not rest.starts_with("&") { return none }
  end = rest.skip(1, entity_chars)
  if rest.get(end) is not some(';') { return none }

  decoded = html.unescape(rest[..end + 1])
  rest = rest[end + 1..]
  decoded.replace("\u{a0}", " ")
}

// A target has no spaces and doesn't begin with a digit, so [Speed](250mm/s) isn't a link.
fn eat_link_target(edit rest: Str) -> Bool {
  (target, some(after)) = (rest.strip_prefix("](") else return false).cut(')') else return false
  if not target.is_ascii() or target.has(' ') or writing.starts_with_digit(target) { return false }
  rest = after
  true
}

type WrittenTag { kind: Tag, name: Str, is_closing: Bool, attributes: Str, size: Int }

// Only well-known tags count, since "0 <T and T> 5" has none.
fn first_tag(text: Str) -> WrittenTag? {
  var ahead = try text.strip_prefix("<")
  is_closing = eat(edit ahead, "/")
  named = ahead
  kind = try tags.eat(edit ahead)
  (attributes, some(after)) = ahead.cut('>') else return none
  if attributes.trim() is not "" | "/" and not attributes.has('=') { return none }

  WrittenTag {
    kind,
    name: named[..named.size - ahead.size],
    is_closing,
    attributes,
    size: text.size - after.size,
  }
}

pub data FoundTag { start: Int, end: Int, is_closing: Bool, classes: List<Text> }

// Leaves out a tag that's quoted in backticks.
pub fn find_tags(line: Str, names: [Str]) -> List<FoundTag> {
  var found = List<FoundTag>(), end = 0
  while line[end..].find('<') is some(offset) {
    start = end + offset
    end = start + 1
    tag = first_tag(line[start..]) else continue
    end = start + tag.size
    if names.any(name => tag.name.equals_no_case_ascii(name)) and not line[..start].ends_with("`") {
      classes = (attribute(tag.attributes, "class") else "").words().map(class => Text(class))
      found.push(FoundTag { start, end, is_closing: tag.is_closing, classes })
    }
  }

  found
}

// Returns what stands for the tag.
fn eat_tag(edit rest: Str) -> Text? {
  tag = try first_tag(rest)
  rest = rest[tag.size..]
  match tag.kind {
    :styling => ""
    :picture => if attribute(tag.attributes, "alt") is some(text) { "![{text}]" } else { " " }
    :breaking => "{writing.inner_break}"
    :superscript => if tag.is_closing { "" } else { "^" }
  }
}

fn attribute(attributes: Str, name: Str) -> Str? {
  from attributes

  value = try attributes.cut_text(" {name}=").1
  if value.strip_prefix("'") is some(quoted) { return quoted.cut('\'').0 }
  if value.strip_prefix("\"") is some(quoted) { quoted.cut('"').0 } else { value.cut(' ').0 }
}

test "markup is removed" {
  expect remove("![Fig](img/f2.png) <b>5</b>&nbsp;mm<sup>2</sup><br/>") == "![Fig] 5 mm^2\u{2028}"
}

test "text that only looks like markup is kept" {
  text = each("0 <P and 5> 1", "[Speed](250mm/s)", "R&D <b")
  expect remove(text) == text
}
