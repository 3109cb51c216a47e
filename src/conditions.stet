// Finds the values that are in a condition, as 40°C is in "if it exceeds 40°C" or 40℃以下の場合.
import ./values { Part }

// Says of each part of a sentence whether it's in a condition.
pub fn find(sentence: [Part]) -> List<Bool> {
  english = spans(sentence.size, at => english_edge(sentence[at..]))

  // A Japanese condition is named at its end, so it's read backward.
  last = sentence.size - 1
  japanese = spans(sentence.size, at => japanese_edge(sentence[..sentence.size - at]))
  List.filled_by(sentence.size, at => english[at] or japanese[last - at])
}

// What a part does to a condition. Nothing in an aside changes the sentence around it.
type Edge = begins | ends | enters_aside | leaves_aside | interrupts

fn spans(size: Size, edge_at: fn(Int) -> Edge?) -> List<Bool> {
  var found = List<Bool>(), outer = List<Bool>(), is_inside = false, resumes = false
  for at in 0..size {
    match edge_at(at) {
      some(:begins) => is_inside = true
      some(:ends) => is_inside = replace(edit resumes, false)
      some(:interrupts) => resumes = is_inside
      some(:enters_aside) => outer.push(is_inside)
      some(:leaves_aside) => is_inside = outer.pop() else is_inside
      none => {}
    }

    found.push(is_inside)
  }

  found
}

fn ends_english(part: Part) -> Bool {
  part is :other(:cue(:pause | :clause_end | :full_stop | :prohibition | :avoidance))
}

fn english_edge(rest: [Part]) -> Edge? {
  match rest {
    [:other(:cue(:condition)), ..] => :begins
    [:other(:cue(:open)), ..] => :enters_aside
    [:other(:cue(:close)), ..] => :leaves_aside
    [:other(:cue(:pause)), ..] if is_aside(rest[1..]) => :interrupts
    [:other(:cue(:pause)), :other(:cue(:alternative | :conjunction)), ..] => none
    else => if ends_english(rest[0]) { :ends } else { none }
  }
}

// This is true after the first comma of "if the load, with the hand, exceeds 5 kg".
fn is_aside(after_comma: [Part]) -> Bool {
  end = after_comma.find_where(ends_english) else return false
  after_comma[end..] is [:other(:cue(:pause)), :other(:cue(:copula | :before(_))), ..]
}

// Says what the last of the parts does.
fn japanese_edge(parts: [Part]) -> Edge? {
  // A comma ends a topic, as in 荷物は、, or a clause, as in 使い、. Any other only divides a list.
  if parts is [.., :other(:cue(:copula)), :other(:cue(:japanese_comma))] { return :ends }
  if parts is [.., :other(:word), :other(:mark), :other(:cue(:japanese_comma))] { return :ends }

  [.., :other(:cue(cue))] = parts else return none
  match cue {
    :closing_condition => :begins
    :clause_end | :full_stop => :ends
    :close => :enters_aside
    :open => :leaves_aside
    else => none
  }
}
