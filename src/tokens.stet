// Splits a folded sentence into its measures, its codes and the words that qualify them. One
// vocabulary serves both languages, since each manual borrows from the other's.
import time
import ./codes
import ./fraction { Fraction }
import ./imperatives
import ./measures { Measure }
import ./phrases { Phrases }
import ./quantity { Limit }
import ./signs
import ./units { Unit }
import ./writing {
  eat, ends_in_numeral, ends_in_operand, script_of, starts_with_digit, starts_with_letter,
}

pub type Token =
  | measure(Measure)
  | per(Unit)
  | code(Text)
  | cue(Cue)
  | word  // This is any other word, or one kanji.
  | mark  // This is any other punctuation, or one hiragana.

pub type Cue =
  | before(Limit)      // A comparison that comes before its number.
  | after(Limit)       // A comparison that comes after it.
  | inequality(Limit)  // A sign, which may be on either side.
  | bound(Limit)       // Like `before`, but no negation reverses it.
  | extreme(Limit)     // It may be far from its number, as in "the maximum load is 5 kg".
  | negation
  | absence  // Like a negation, but it covers only the noun after it.
  | denial   // Like a negation, but it's never part of a comparison.
  | closing_denial
  | exception  // It may undo a negation, as "except" does.
  | closing_exception
  | closing_negation  // Japanese negates what came before it.
  | do_not            // This is a prohibition, unless a subject comes before it.
  | prohibition
  | closing_prohibition  // Japanese forbids only what came before it.
  | avoidance            // It forbids only its own object, which ends at a pause.
  | closing_avoidance    // In Japanese, that object comes before it.
  | pause
  | japanese_comma
  | full_stop  // A cell may have several sentences.
  | condition
  | closing_condition  // In Japanese, the condition comes before it.
  | clause_end
  | link        // Another verb follows, which a negation may cover alone.
  | linked_end  // This is a link and a clause's end.
  | denied_end  // This is a denial and a clause's end.
  | relative
  | purpose
  | waiting
  | until
  | copula
  | label       // The next number names something, as in "axis 2".
  | heat        // Degrees in this sentence are a temperature.
  | fahrenheit  // The degrees after it are in Fahrenheit.
  | to
  | wave  // This is 〜, which may have only one end in Japanese.
  | as_far_as
  | between
  | of
  | conjunction
  | alternative
  | plus_or_minus
  | minus
  | open
  | close
  | implied(Int)
  | alternating
  | direct
  | filler  // It may stand between a number and its qualifier, and leaves no token.
  | idiom   // It only looks like a numeral or a cue, and is a plain word.

pub fn Cue.forbids(self) -> Bool {
  self is :prohibition | :closing_prohibition | :avoidance | :closing_avoidance
}

// Is it a negation that covers what came before it?
pub fn Cue.closes(self) -> Bool {
  self is :closing_negation | :closing_denial | :closing_exception
    or self is :closing_prohibition | :closing_avoidance
}

pub fn Cue.negates(self) -> Bool {
  @forbids() or @closes() or self is :negation | :absence | :denial | :exception
}

pub fn Token.is_word(self) -> Bool { self is :word | :cue(:relative | :link) }

const cues = list_cues()

// Each has its limit with "than" and with "or", and its words in English and in Japanese.
const comparatives: [(Limit, Limit, Str, Str); 4] = [
  (
    :below,
    :at_most,
    "less fewer lower smaller shorter closer nearer slower",
    "小さ 低 少な 短 遅 近 下",
  ),
  (
    :below,
    :at_most,
    "lighter colder cooler narrower thinner shallower weaker",
    "軽 狭 薄 細 浅 弱",
  ),
  (
    :above,
    :at_least,
    "more greater higher larger bigger longer taller farther further faster",
    "大き 高 多 長 速 遠 上",
  ),
  (:above, :at_least, "heavier hotter warmer wider thicker deeper stronger", "重 広 厚 太 深 強"),
]

fn list_cues() -> Phrases<Cue> {
  var listed = fixed_cues
  for (strict, inclusive, words, stems) in comparatives {
    for word in words.words() {
      listed.add_words("{word} than", :before(strict))
      listed.add_words("or {word}", :after(inclusive))
    }

    for stem in stems.words() { listed.add_words("より{stem},よりも{stem}", :after(strict)) }
  }

  listed
}

const fixed_cues = phrases.of<Cue>([
  (:before(:at_most), "within,less than or equal to,equal to or less than,at or below"),
  (:before(:below), "under,below,fall below,drop below,go below,go under,weigh less than"),
  (:before(:at_least), "greater than or equal to,equal to or greater than,at or above"),
  (
    :before(:above),
    "over,above,rise above,go above,go over,go beyond,weigh more than,beyond,outside",
  ),
  (:before(:above), "exceed,exceeds,exceeded,exceeding,in excess of"),
  (:after(:at_most), "以下,以内,に制限,or below,or under,and below,and under,or earlier,以前"),
  (:after(:below), "未満,を下回,を下回ら,を下回っ,を下回り,に満たない"),
  (:after(:at_least), "以上,or above,or over,and above,and over,or later,以降"),
  (:after(:above), "超,を超え,を越え,を超過,を超過し,を上回,を上回ら,を上回っ,を上回り,の範囲外"),
  (:inequality(:at_most), "≤,<="),
  (:inequality(:below), "<"),
  (:inequality(:at_least), "≥,>="),
  (:inequality(:above), ">"),
  (:bound(:at_most), "at most,up to,no more than,never exceeds"),
  (:bound(:at_least), "at least,no less than,少なくとも"),
  (:extreme(:at_most), "max,max.,maximum,upper limit,limited to,limit the,speed limit"),
  (:extreme(:at_most), "最大,最高,最長,上限,を上限,が上限,制限速度"),
  (:extreme(:at_least), "min,min.,minimum,lower limit,最小,最低,最短,下限,を下限,が下限"),
  (:negation, "not,no,doesn't,didn't,won't,isn't,aren't,wasn't,weren't,hasn't,haven't"),
  (:absence, "without,with no"),
  (:denial, "unable,impossible,unnecessary,unsupported,unusable,fail to,fails to,neither,nor,none"),
  (:closing_denial, "なく,不要,不能,非対応,禁じ,おやめ,やめて,お控え,ご遠慮,お避け"),
  (:denied_end, "ず、"),
  (:exception, "except,other than,forget"),
  (:closing_exception, "以外,を除,なければ"),
  (:closing_negation, "ない,ません,ずに,ぬこと,ぬよう,ていない,ていません,ることなく"),
  (
    :closing_negation,
    "ることのない,ることがない,ることはない,くない,くありません,くならない,くしない",
  ),
  (:closing_negation, "でない,ではない,ではありません,にしない,にはしない,とならない"),
  (:closing_negation, "にならない,にはならない,になりません,になっていない"),
  (
    :closing_negation,
    "なかった,ていなかった,でなかった,にならなかった,ない可能性,ないおそれ,ない恐れ",
  ),
  (:do_not, "do not,don't"),
  (:prohibition, "never,must not,mustn't,shall not,should not,shouldn't,may not,cannot,can't"),
  (
    :prohibition,
    "prohibited,forbidden,not allowed,not permitted,must be avoided,should be avoided",
  ),
  (:closing_prohibition, "ないで,ないで下さい,はいけ,はなりません,はならない"),
  // These would otherwise be read as the negations that they begin with.
  (:closing_prohibition, "にしないで,にはしないで,くしないで"),
  (:closing_prohibition, "禁止,厳禁,不可,できません,できない"),
  (:avoidance, "not to,avoid"),
  (:closing_avoidance, "避けて,避けます,避けること,避け、"),
  (:closing_avoidance, "かけないよう,加えないよう,載せないよう,かからないよう,加わらないよう"),
  (:closing_avoidance, "かけないこと,加えないこと,載せないこと,使わないこと,使用しないこと"),
  (:pause, "while,by using,by keeping,by leaving,by staying,by waiting,after waiting,で"),
  (:japanese_comma, "、"),
  (:full_stop, "。"),
  (:condition, "if,when"),
  (:closing_condition, "場合,とき"),
  (:clause_end, ";,but,so,then,because,otherwise,unless,until,before,to avoid,to prevent"),
  (:clause_end, "にしないと,くしないと,にならないと,になっていないと,ていないか"),
  (:clause_end, "し、,け、,り、,れ、,め、,せ、,ち、,が、,ので,ため,限り,しか,前に,てから"),
  (:clause_end, "必ず、,まず、"),
  (:linked_end, "て、,い、,き、,み、,び、,ぎ、,え、"),
  (:link, "て,んで,し,ながら,たら,た後,た上で,たり、,だり、"),
  (:link, "since,as it,as they,although,though,whereas,yet"),
  (:relative, "which,that,who,whose,where,as"),
  (:purpose, "よう"),
  (:waiting, "待っ"),
  (:until, "るまで"),
  (:copula, "is,are,:,=,は"),
  (:label, "axis,joint,step,steps,figure,figures,fig.,table,chapter,section,page,pin,parameter"),
  (:label, "bolt,screw,no.,#,図,表,手順,ステップ,第"),
  (:heat, "temperature,temperatures,温度,気温,室温,水温,油温,摂氏"),
  (:fahrenheit, "華氏"),
  (:to, "-,to,through,から"),
  (:wave, "~"),
  (:as_far_as, "まで"),
  (:of, "of"),
  (:between, "between"),
  (:conjunction, "and"),
  (:alternative, "×,/,or,または,又は"),
  (:plus_or_minus, "±,+/-,+-,plus or minus,プラスマイナス"),
  (:minus, "minus,negative,マイナス,氷点下,零下"),
  (:open, "(,["),
  (:close, "),]"),
  (:implied(0), "ゼロ"),
  (:implied(1), "first,once,single,primary,ひとつ,January"),
  (:implied(2), "second,both,double,dual,pair,secondary,両,ふたつ,February"),
  (:implied(3), "third,triple,March"),
  (:implied(4), "fourth,April"),
  (:implied(5), "fifth,May"),
  (:implied(6), "sixth,June"),
  (:implied(7), "seventh,July"),
  (:implied(8), "eighth,August"),
  (:implied(9), "ninth,September"),
  (:implied(10), "tenth,October"),
  (:implied(11), "November"),
  (:implied(12), "dozen,December"),
  (:alternating, "AC,alternating current,交流"),
  (:direct, "DC,direct current,直流"),
  (:filler, "+,φ,Φ,Ø,ø,約,およそ,about,approximately,approx.,approx,be,please,also"),
  (:idiom, "十分,十分間隔,万一,万が一,万全,同一,唯一,均一,統一,一番,一時,一体,一定,一部,一般,一覧"),
  (
    :idiom,
    "三角,四角,六角,十字,第三者,数十,数百,数千,数万,超音波,不可欠,as shown above,as shown below",
  ),
  (:idiom, "under a,under an,under the,over a,over an,over the,での"),
  // These oblige, and negate nothing.
  (:idiom, "なければなりません,なければならない,なければいけません,なければいけない"),
  (:idiom, "なくてはなりません,なくてはならない,なくてはいけません,なくてはいけない"),
  (:idiom, "少なく,少ない,危ない,かまいません,構いません"),
  (:idiom, "問題ありません,問題はありません,問題ない,問題なく,no problem,no problems"),
  // "Up to" names a target here, and not a limit.
  (
    :idiom,
    "まで締,まで回,まで上,まで下,まで移動,まで動か,まで加,まで減,まで冷,まで戻,まで押,まで引",
  ),
  (:idiom, "まで緩,まで挿,まで差,まで充,まで注,まで待,まで繰,までを繰"),
])

// Each measure's `start` is a position in `text`, which has a space that the sentence may lack in
// each "24 VDC".
pub data Split { text: Text, tokens: List<Token> }

pub fn split(sentence: Str) -> Split {
  text = separate_supplies(sentence)
  var tokens = List<Token>(), last_codes = List<Token>(), rest = text.trim_start()
  while not rest.is_empty() {
    if eat_date(edit rest) is some(date) {
      tokens += [date.year, date.month, date.day].map(number => count_of(number))
      continue
    }

    start = text.size - rest.size
    match eat_token(edit rest, text[..start]) {
      :word => {
        word = text[start..text.size - rest.size]
        if tokens.last() is some(:measure(bare)) and may_be_unknown_unit(word, tokens) {
          last_codes.push(:code(eat_compound(edit rest, bare.amount, word) else Text(word)))
        }

        tokens.push(:word)
      }
      :measure(measure) => {
        if measure.unit is some(unit)
            and unit != :number
            and eat_compound(edit rest, measure.amount, unit.symbol()) is some(compound) {
          last_codes.push(:code(compound))
        }

        tokens.push(:measure(Measure { ..measure, start }))
      }
      :code(code) => {
        if codes.loose_ending(rest) is some(ending) { last_codes.push(:code(ending)) }
        tokens.push(:code(code))
      }
      :cue(:extreme(limit))
        if text[..text.size - rest.size].ends_with(".") and divides_sentences(tokens, rest) =>
          tokens += [:cue(:extreme(limit)), :cue(:full_stop)]
      :cue(:filler) => {}
      :cue(:idiom) => tokens.push(:word)
      :cue(:implied(count)) => tokens.push(count_of(count, is_implied: true))
      :cue(:do_not) => {
        has_subject =
          imperatives.has_subject(text[..start], rest) else (tokens.last()?.is_word() == true)
        tokens.push(:cue(if has_subject { :negation } else { :prohibition }))
      }
      :cue(:closing_avoidance) => tokens += [:cue(:closing_avoidance), :cue(:clause_end)]
      :cue(:linked_end) => tokens += [:cue(:link), :cue(:clause_end)]
      :cue(:denied_end) => tokens += [:cue(:closing_denial), :cue(:clause_end)]
      :cue(:alternating) => last_codes.push(:code("AC"))
      :cue(:direct) => last_codes.push(:code("DC"))
      token => tokens.push(token)
    }

    rest = rest.trim_start()
  }

  // These go last, so that they never come between a number and its limit.
  Split { text, tokens: tokens + last_codes }
}

// "24 VDC" is read as DC24V is, but HVAC-20 is a code.
fn separate_supplies(sentence: Str) -> Text {
  var text = "", rest = sentence
  while rest.cut('V') is (before, some(after)) {
    text.add(before)
    is_supply = ["DC", "AC", "dc", "ac "].any(kind => after.starts_with(kind))
      and is_volt_sign(text, after[2..])
    text.push('V')
    rest = after
    if is_supply {
      text.add(" {after[..2].upper_ascii()}")
      rest = after[2..]
    }
  }

  text + rest
}

// It follows a number, or else it's a word by itself.
fn is_volt_sign(before: Str, after: Str) -> Bool {
  unprefixed = before.strip_suffix("k") else before.trim_suffix("m")
  ends_in_numeral(unprefixed.trim_end())
    or not (ends_in_operand(unprefixed) or after.get(0) is some('0'..='9' | 'A'..='Z' | '-' | '_'))
}

// The dot of "5kg MAX. 2本…" is a full stop too, but not that of "24V MAX. 2A".
fn divides_sentences(earlier: [Token], after_dot: Str) -> Bool {
  some(:measure(value)) = earlier.last() else return false
  if value.unit is none | some(:number) { return false }

  var rest = after_dot.trim_start().trim_prefix("約")
  next = measures.eat_measure(edit rest) else return measures.starts_with_japanese_noun(rest)
  next.unit == :number or next.has_noun
}

fn count_of(count: Int, is_implied: Bool = false) -> Token {
  :measure(Measure { amount: Fraction(count), unit: :number, is_implied })
}

// Reads 2026-04-15, which would otherwise be a code.
fn eat_date(edit rest: Str) -> time.Date? {
  if not rest.starts_with("20") { return none }

  var ahead = rest
  date = try time.Date.read(try codes.eat_code(edit ahead))
  rest = ahead.trim_start()
  date
}

// A compound that can't be converted is a code with its number in it, so both manuals need it.
fn eat_compound(edit rest: Str, amount: Fraction, unit: Str) -> Text? {
  ending = measures.eat_unit_ending(edit rest)
  if ending.is_empty() { none } else { "{amount} {unit}{ending}" }
}

// A unit that can't be converted is compared by its spelling, as a code is.
fn may_be_unknown_unit(word: Str, earlier: [Token]) -> Bool {
  follows_bare_number = earlier.last() is some(:measure(measure)) and measure.unit is none
  is_title = earlier.get(earlier.size - 2) is some(:cue(:label))
  follows_bare_number and not is_title and word.is_ascii() and word.size <= 4
}

fn eat_token(edit rest: Str, done: Str) -> Token {
  if signs.eat_minus(done, edit rest) { return :cue(:minus) }
  if rest.starts_with("~") and begins_worded_range(done) and eat(edit rest, "~") {
    return :cue(:to)
  }

  if is_times_sign(rest) and eat(edit rest, "x") { return :cue(:alternative) }
  if rest.get(2) is some('A'..='Z') and eat(edit rest, ". ") { return :cue(:full_stop) }
  if ["が最", "を最"].any(start => rest.starts_with(start)) and rest.next_char() is not none {
    return :cue(:copula)
  }

  if eat(edit rest, ",") { return :cue(:pause) }
  if eat_conjunction(edit rest) is some(cue) { return :cue(cue) }

  // Of the readings that fit, the longest wins, so 十分 is an idiom but 十分間 is ten minutes.
  var best = Token.mark, after_best = rest
  for recognizer in Recognizer.all {
    var ahead = rest
    if recognizer.eat(edit ahead, done) is some(token) and ahead.size < after_best.size {
      (best, after_best) = (token, ahead)
    }
  }

  if after_best.size == rest.size { return eat_other(edit rest) }
  rest = after_best
  best
}

// In "below 0°C or above 40°C", the words "or above" don't belong to the first number.
fn eat_conjunction(edit rest: Str) -> Cue? {
  cue: Cue = if rest.starts_with("or ") { :alternative } else { :conjunction }
  comparison = try (rest.strip_prefix("or ") else rest.strip_prefix("and "))
  var ahead = comparison
  if cues.eat(edit ahead) is not some(:before(_)) { return none }

  has_than = comparison[..comparison.size - ahead.size].contains("than")
  if not has_than and not starts_with_digit(ahead.trim_start_chars(sign_chars)) { return none }
  rest = comparison
  cue
}

const sign_chars = ascii_set(" +-")

// A tie goes to the earliest.
type Recognizer = cue | measure | per | measured_code | code

fn Recognizer.eat(self, edit rest: Str, done: Str) -> Token? {
  match self {
    :cue => if starts_with_ten_minutes(rest) { none } else { :cue(try eat_cue(edit rest)) }
    :measure => :measure(try eat_measure_after(done, edit rest))
    :per => :per(try measures.eat_per(edit rest))
    :measured_code => :code(try eat_measured_code(edit rest))
    :code => if starts_with_measures(rest) { none } else { :code(try codes.eat_code(edit rest)) }
  }
}

// Reads a word such as 以下, "or less" or "max.".
pub fn eat_limit(edit rest: Str) -> Limit? {
  var ahead = rest
  some(:after(limit) | :bound(limit) | :extreme(limit)) = cues.eat(edit ahead) else return none
  rest = ahead
  limit
}

// Reads the 〜 or the "to" of a range, and any sign after it.
pub fn eat_range_word(edit rest: Str) -> Bool {
  var ahead = rest.trim_start()
  if cues.eat(edit ahead) is not some(:to | :wave) { return false }
  rest = ahead.trim_start_chars(sign_chars)
  true
}

// The と of にならないとき begins とき, and doesn't end にならないと.
fn eat_cue(edit rest: Str) -> Cue? {
  start = rest
  cue = try cues.eat(edit rest)
  phrase = start[..start.size - rest.size].strip_suffix("と") else return cue
  if not rest.starts_with("き") { return cue }

  rest = start[phrase.size..]
  :closing_negation
}

// Digits such as 5-10-15 aren't one amount, so they're a code that has their unit in it.
fn eat_measured_code(edit rest: Str) -> Text? {
  if not codes.starts_with_numeric_code(rest) { return none }

  numbers = codes.leading_numbers(rest)
  written = rest[numbers.size..].trim_start()
  var ahead = written
  unit = if codes.is_series(numbers) {
    try measures.eat_unit(edit ahead)
  } else {
    try measures.eat_symbol(edit ahead)
  }

  // A word may only begin like a unit, as 日常点検 does, and after a code ボルト is a bolt.
  is_word = writing.is_japanese(try written.chars.first())
    and (unit == :volt or measures.starts_with_japanese_noun(ahead))
  if is_word or unit == :number or not ends_in_numeral(numbers) { return none }

  rest = ahead
  "{numbers} {unit.symbol()}"
}

const degree_prefixes = ["マイナス", "氷点下", "零下", "摂氏", "華氏", "±"]

// Reads a measure, and settles what depends on the text before it.
fn eat_measure_after(done: Str, edit rest: Str) -> Measure? {
  if codes.starts_with_numeric_code(rest) { return none }
  if rest.starts_with(".") and ends_in_operand(done) { return none }  // As in "Ver.2".
  start = rest
  measure = try measures.eat_measure(edit rest)

  // 二度 means "twice", but マイナス二度 is in degrees.
  if start[..start.size - rest.size].ends_with("度")
      and measure.unit == :number
      and degree_prefixes.any(prefix => done.ends_with(prefix)) {
    return Measure { amount: measure.amount, unit: :degree }
  }

  // 第三 is a rank, but 第一 may mean "above all".
  if done.ends_with("第") and not measure.amount.is_at_most(Fraction(1)) {
    return Measure { ..measure, is_implied: false }
  }

  is_quoted = rest.starts_with("\"") and done.count("\"") % 2 == 1
  if measure.unit is none and not is_quoted and eat(edit rest, "\"") {
    return Measure { ..measure, unit: :inch }
  }

  is_date =
    measure.unit == :day and done.strip_suffix("月") is some(month) and ends_in_numeral(month)
  if is_date { Measure { ..measure, unit: :number } } else { measure }
}

// Anywhere else, 十分 means "enough".
fn starts_with_ten_minutes(text: Str) -> Bool {
  rest = text.strip_prefix("十分") else return false
  ["以", "未満", "後", "ごと", "ほど", "程度", "経"].any(ending => rest.starts_with(ending))
}

// Says whether what looks like a code is measures with no spaces: 10-20mm, 30x40 or AC200V.
fn starts_with_measures(text: Str) -> Bool {
  if (text.strip_prefix("AC") else text.strip_prefix("DC")) is some(supply) {
    return supply.trim_start_chars(voltage_chars).starts_with("V")
  }

  var rest = text
  if codes.starts_with_numeric_code(rest) or measures.eat_measure(edit rest) is none {
    return false
  }

  while is_times_sign(rest) or (rest.starts_with("-") and starts_with_digit(rest[1..])) {
    rest = rest[1..].trim_start()
    if measures.eat_measure(edit rest) is none { return false }
  }

  is_code_suffix =
    rest.starts_with("-") and rest.get(1) is some('A'..='Z') and rest.get(2) is not some('a'..='z')
  not (starts_with_letter(rest) or starts_with_digit(rest) or is_code_suffix)
}

const voltage_chars = ascii_set("0123456789.-~/")

// Neither 常温〜40℃ nor 4月1日〜 is a limit.
fn begins_worded_range(done: Str) -> Bool {
  text = done.trim_end()
  month = text.trim_suffix("日").trim_end_chars(writing.digit_set).strip_suffix("月")
  ["常温", "室温", "程度", "前後"].any(word => text.ends_with(word))
    or (month is some(number) and ends_in_numeral(number))
}

fn is_times_sign(text: Str) -> Bool {
  text.strip_prefix("x") is some(rest) and starts_with_digit(rest.trim_start())
}

// Japanese has no spaces, so a cue or a numeral may begin at any character.
pub fn eat_other(edit rest: Str) -> Token {
  if starts_with_letter(rest) {
    while starts_with_letter(rest) { rest = rest[1..] }
    return :word
  }

  script = script_of(rest.next_char() else panic("there is text left"))
  while script == :katakana and rest.chars.first() is some(next) and script_of(next) == script {
    _ = rest.next_char()
  }

  if script is :other | :hiragana { :mark } else { :word }
}
