// Writes a pair of manuals from one outline, each in its own style, with or without a slip. It uses
// none of the program's code, so that a mistake in reading can't be repeated here.
import ./spelling { in_kanji, in_words }

pub type Language = japanese | english

fn Language.pick(self, japanese: Str, english: Str) -> Text {
  if self == :japanese { japanese } else { english }
}

// Which of several ways to write something. It goes round if there are fewer.
type Choice = Int where 0 <= it < 60

fn choose(choice: Choice, options: Str) -> Text {
  listed = options.split(';').list()
  listed[choice % listed.size]
}

// The @ is the number, and the # is its digits in a conversion.
table Subject | japanese: Str  | japanese_units: Str      | english: Str | english_units: Str {
  torque      | "締付トルク"   | "@N・m;@Nm;#00N·cm"      | "torque"     | "@ N·m;@ N-m;#00 N·cm;@ newton meters"
  mass        | "質量"         | "@kg;@キログラム;#000g"  | "mass"       | "@ kg;@ kilograms;#,000 g"
  length      | "隙間"         | "@cm;@センチ;#0mm;#.0cm" | "gap"        | "@ cm;#0 mm;@ centimeters;#.0 cm"
  pressure    | "エア圧"       | "@MPa;@メガパスカル"     | "pressure"   | "@ MPa;#0 bar;#000 kPa"
  cold        | "周囲温度"     | "-#℃;マイナス@度"        | "ambient"    | "-#°C;−# °C;minus @ degrees Celsius"
  count       | "ボルトの本数" | "@本"                    | "bolt count" | "@"
}

// Each limit is two places from the one that faces the other way. The ? is a range's low end.
table Bound | japanese: Str                           | english: Str {
  at_most   | "は@以下です。;は最大@です。;は@を超えないでください。" | "is at most @.;must be @ or less.;must not exceed @."
  below     | "は@未満です。;は@より小さくします。"   | "is less than @.;stays below @."
  at_least  | "は@以上です。;は最低@です。;は@を下回らないでください。" | "is at least @.;must be @ or more.;must not fall below @."
  above     | "は@を超えます。;は@より大きくします。" | "is more than @.;exceeds @."
  exactly   | "は@です。;を@にします。;は約@です。"   | "is @.;is set to @.;is about @."
  between   | "は?〜@です。;は?から@までです。"       | "is ? to @.;is between ? and @."
}

type Amount = Int where 2 <= it <= 98
type Model = Int where 200 <= it <= 203

type Statement = no_value | value(subject: Subject, bound: Bound, amount: Amount, model: Model?)

type Width = Int where 4 <= it <= 30

// How one manual writes one block.
type Style {
  layout: Choice,
  number: Choice,
  unit: Choice,
  wording: Choice,
  width: Width?,  // Its lines are wrapped at this many characters.
  is_full_width: Bool,
  is_tight: Bool,  // No blank line comes before it, where none is needed.
}

fn in_full_width(text: Str) -> Text {
  var wide = ""
  for c in text.chars {
    wide.push_char(if c is '!'..='~' { Char(Int(c) + 0xfee0) } else { c })
  }

  wide
}

fn Subject.value(self, amount: Int, language: Language, style: Style) -> Text {
  spelled = language.pick(in_kanji(amount), in_words(amount))
  choose(style.unit, language.pick(@japanese_units, @english_units))
    .replace("@", choose(style.number, "{amount};{spelled}"))
    .replace("#", "{amount}")
}

fn Statement.text(self, language: Language, style: Style) -> Text {
  :value(subject, bound, amount, model) = self
    else return language.pick("アームの下に入らないでください。", "Do not stand under the arm.")

  low = if subject == :cold { amount + 1 } else { 1 }
  predicate = choose(style.wording, language.pick(bound.japanese, bound.english))
    .replace("?", subject.value(low, language, style))
    .replace("@", subject.value(amount, language, style))
  owner: Text = if model is some(number) { "RX-{number}{language.pick("の", " ")}" } else { "" }
  if language == :english { return "The {owner}{subject.english} {predicate}" }

  sentence = "{owner}{subject.japanese}{predicate}"
  if style.is_full_width { in_full_width(sentence) } else { sentence }
}

table Level | japanese: Str | english: Str {
  danger    | "危険"        | "DANGER"
  warning   | "警告"        | "WARNING"
  caution   | "注意"        | "CAUTION"
  notice    | "通知"        | "NOTICE"
}

type Form =
  | heading
  | prose
  | row
  | step
  | warning(Level)
  | warning_in_step(Level)
  | precaution(Level)  // This is a bullet in a warning's list.

type Block { form: Form, has_lead: Bool, statement: Statement, japanese: Style, english: Style }

pub data Outline { blocks: List<Block> } where 1 <= blocks.size <= 6

// The % is a label or a step's number, and the @ is the text.
const warning_layouts = [
  "%: @",
  "**%**\n\n@",
  "%\n@",
  "> **%:** @",
  "> ⚠ %\n>\n> @",
  "【%】@",
  "!!! %\n    @",
  ":::%\n@\n:::",
  "<div class=\"%\">\n<p>@</p>\n</div>",
  ".. %::\n\n   @",
  "!!! note \"%\"\n    @",
  "% 2\n@",
  "%－@",
  "---\n**%**\n@\n---",
  "| % | @ |",
  "| Unit | Base<br>%: @ |",
  "%<br>@",
  "![icon](a.png) **%** @",
  ":warning: **%:** @",
]

const step_layouts = "%. @;%) @;(%) @"

fn is_wide(c: Char) -> Bool { Int(c) >= 0x3000 }

// A line may end at a space, after a hyphen in a word, or on either side of a wide character.
fn wrap(text: Str, width: Int, margin: Str) -> Text {
  chars = text.char_list()
  var wrapped = "", column = 0
  for at, c in chars {
    if column >= width {
      follows_hyphen = chars[at - 1] == '-' and chars[at - 2] != ' ' and not is_wide(chars[at - 2])
      if c == ' ' or follows_hyphen or is_wide(c) or is_wide(chars[at - 1]) {
        wrapped.add("\n{margin}")
        column = 0
        if c == ' ' { continue }
      }
    }

    wrapped.push_char(c)
    column += 1
  }

  wrapped
}

// Puts the text in place of the pattern's @, and wraps it unless it's in a table.
fn fill(pattern: Str, text: Str, style: Style) -> Text {
  line = pattern.lines().first_where(line => line.has('@')) else panic("the pattern has an @")
  if style.width is some(width) and not line.starts_with("|") {
    margin = if line.starts_with(">") { "> " } else { line[..line.skip(0, " ")] }
    hanging = if style.is_tight and not line.starts_with("@") { "   " } else { "" }
    return pattern.replace("@", wrap(text, width, margin + hanging))
  }

  pattern.replace("@", text)
}

fn indented(text: Str) -> Text { text.lines().map(line => "   {line}").join("\n") }

fn write_step(number: Int, text: Str, language: Language, style: Style) -> Text {
  layouts = "{step_layouts};{language.pick("手順% @;％．@", "Step %: @")}"
  pattern =
    choose(style.layout, layouts).replace("%", "{number}").replace("％", in_full_width("{number}"))
  fill(pattern, text, style)
}

fn write_warning(level: Level, text: Str, language: Language, style: Style) -> Text {
  pattern = warning_layouts[style.layout % warning_layouts.size]
  fill(pattern.replace("%", language.pick(level.japanese, level.english)), text, style)
}

fn Block.is_step(self) -> Bool { @form is :step | :warning_in_step(_) }

// These come before the statement, and stand for one Japanese sentence.
const leads = "Turn off the power and wait a while. ;Turn off the power. Then wait a while. "

// A block that's dropped leaves behind what it was inside.
fn Block.text(self, language: Language, step_number: Int, is_dropped: Bool) -> Text {
  style = if language == :japanese { @japanese } else { @english }
  lead = language.pick("電源を切り、しばらく待ちます。", choose(style.wording, leads))
  text = "{if @has_lead { lead[..] } else { "" }}{@statement.text(language, style)}"
  gap = if style.is_tight { "\n" } else { "\n\n" }
  (outer, own): (Text, Text) = match @form {
    :heading => ("", "## {text}")
    :prose => ("", fill("@", text, style))
    :row => ("", "| {language.pick("仕様", "Item")} | {text} |")
    :step => ("", write_step(step_number, text, language, style))
    :warning(level) => ("", write_warning(level, text, language, style))
    :warning_in_step(level) => (
      write_step(
        step_number,
        language.pick("カバーを外します。", "Remove the cover."),
        language,
        style,
      ),
      gap + indented(write_warning(level, text, language, style)),
    )
    :precaution(level) => (
      language.pick(
        "{level.japanese}：次を守ってください。",
        "{level.english}: Observe these rules.",
      ),
      gap + fill(choose(style.layout, "- @;* @;・@"), text, style),
    )
  }

  if is_dropped { outer } else { outer + own }
}

pub fn Outline.write(self, language: Language, dropped: Int? = none) -> Text {
  var manual = language.pick("# 保守\n", "# Maintenance\n"), step_number = 0
  for at, block in @blocks {
    is_dropped = at == dropped
    if block.is_step() and not (is_dropped and block.form == :step) { step_number += 1 }

    style = if language == :japanese { block.japanese } else { block.english }
    if not (style.is_tight and block.is_step()) { manual.push('\n') }
    manual.add("{block.text(language, step_number, is_dropped)}\n")
  }

  manual
}

pub type Slip = value | limit | code | level | label | drop

// Returns the manual with a slip in one block, or none if that block has no room for it.
pub fn Outline.write_slip(self, language: Language, slip: Slip, at: Int) -> Text? {
  var slipped = copy self
  edit block = slipped.blocks[at]
  match (slip, block.form, block.statement) {
    (:value, _, :value(subject, bound, amount, model)) =>
      block.statement = :value(subject, bound, if amount == 98 { 97 } else { amount + 1 }, model)
    (:limit, _, :value(subject, bound, amount, model)) if bound is not :exactly | :between =>
      block.statement = :value(subject, Bound.all[(Int(bound) + 2) % 4], amount, model)
    (:code, _, :value(subject, bound, amount, some(model))) =>
      block.statement = :value(subject, bound, amount, 403 - model)
    (:level, :warning(level), _) => block.form = :warning(level.next())
    (:level, :warning_in_step(level), _) => block.form = :warning_in_step(level.next())
    (:level, :precaution(level), _) => block.form = :precaution(level.next())
    (:label, :warning(_) | :step, _) => block.form = :prose
    (:drop, form, _) if form is not :prose | :row => return @write(language, dropped: at)
    else => return none
  }

  slipped.write(language)
}

fn Level.next(self) -> Level { Level.all[(Int(self) + 1) % Level.all.size] }

// Returns the level of each warning, as a report names it.
pub fn Outline.levels(self) -> List<Text> {
  @blocks.flat_map(block => match block.form {
    :warning(level) | :warning_in_step(level) => List.filled(1, Text(level.english))
    :precaution(level) => List.filled(2, Text(level.english))
    else => []
  })
}

pub fn Outline.step_count(self) -> Int { @blocks.count(block => block.is_step()) }
