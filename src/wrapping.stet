// Tells a line break that wrapping put in mid-sentence from one that divides two things.
import unicode

// A sentence seldom ends in one of these, and a number often follows it.
const leading_words = """
  to of is are be at by in from than and or about approximately most least within under over below
  above exceed exceeds see page step steps Step Steps Figure Table Section Chapter Fig. No.
  """

// Does the line stop where a number is likely to come next?
pub fn breaks_off(line: Str) -> Bool {
  line.chars.last() is some('は' | 'を' | 'が' | 'に' | 'の')
    or leading_words.words().has(unicode.split_suffix_where(line, c => not c.is_space()).1)
}

fn open_brackets(line: Str) -> Int {
  line.count("(") + line.count("（") - line.count(")") - line.count("）")
}

// This is true of "Tighten it (torque" and "25) now".
pub fn divides_brackets(above: Str, below: Str) -> Bool {
  open_brackets(above) > 0 and open_brackets(below) < 0
}
