// Says which label, if any, makes a warning of a block. A label may reach the blocks after its own,
// as the word WARNING does the list under it.
import ./blocks { Block }
import ./lines { Line }
import ./margin { Margin }
import ./passages { Ending }
import ./severity { Severity }

// A label that may reach further. `first` is the first line of its block, and `line` is its own.
pub data OpenLabel {
  severity: Severity,
  first: Line,
  line: Int,
  text_margin: Margin? = none,  // This is what all of its text so far shares.
}

fn OpenLabel.is_section(self) -> Bool { @first.form is :heading(_) }

fn OpenLabel.is_container(self) -> Bool {
  @first.form == :bullet or ["!!!", "???", ".. "].any(mark => @first.text.starts_with(mark))
}

// This is true of a paragraph that any label would cover, whether or not it's a heading.
pub fn OpenLabel.adjoins(self, paragraph: Block) -> Bool {
  @text_margin is none
    or not paragraph.follows_gap
    or paragraph.first.margin.is_indented_under(@first.margin)
}

fn OpenLabel.holds(self, block: Block) -> Bool {
  margin = block.first.margin
  match block.first.form {
    :bullet => not (block.follows_blank and @text_margin is some(text) and margin.has_left(text))
    :plain => @is_section() or @adjoins(block)
    :row => @first.form == :row and not block.follows_gap and not block.first.text.has('|')
    else => false
  }
}

// The latest item of a list that may go on.
type OpenBullet {
  margin: Margin,
  label: OpenLabel?,  // This may be the item's own.
  owner: OpenLabel?,  // The whole list belongs to this warning.
}

// A box that has a closing ::: or </div> further on. The lists around it wait until then.
type ClosedBox { label: OpenLabel, first_passage: Int, outer_bullets: List<OpenBullet> }

// Both lists begin with the outermost.
pub type Reach {
  pub label: OpenLabel? = none,  // This is the latest one, unless something has ended it.
  bullets: List<OpenBullet> = [],
  boxes: List<ClosedBox> = [],
}

pub fn Reach.new() -> Reach { Reach {} }

pub fn Reach.is_in_box(self) -> Bool { not @boxes.is_empty() }

// `ending` is that of the passages before the block.
pub fn Reach.label_around(self, block: Block, ending: Ending) -> OpenLabel? {
  claim if not @boxes.is_empty() and block.first.form is :plain | :bullet { result is not none }

  if @nearer_label(block, ending) is some(label) { return label }
  if block.first.form is :plain | :bullet { @boxes.last()?.label } else { none }
}

// Finds a label other than the box's own. Only a list's first bullet is judged by what's above it,
// so blank lines can't divide a list.
fn Reach.nearer_label(self, block: Block, ending: Ending) -> OpenLabel? {
  holder: OpenLabel? = if @label is some(label) and @covers(label, block) { label } else { none }
  if block.first.form != :bullet {
    return holder
      else @bullets.filter_map(bullet => bullet.owner).last_where(owner => @covers(owner, block))
  }

  margin = block.first.margin
  previous = @previous_bullet(margin)
  if previous?.owner is some(owner) { return owner }
  if ending == :bare_label { return holder }
  if previous is some(bullet) { return bullet.label }

  if holder is not none and ending == :warning { return holder }
  parent = try @bullets.last_where(bullet => margin.is_indented_under(bullet.margin))
  parent.label
}

// In a closed box, a label only covers its own text, and the bullet, quotation or indented block
// that it begins.
fn Reach.covers(self, label: OpenLabel, block: Block) -> Bool {
  if not label.holds(block) { return false }

  box = @boxes.last() else return true
  margin = block.first.margin
  label.text_margin is none
    or block.first.form == :row
    or (label.is_container() and margin.is_indented_under(label.first.margin))
    or (not block.follows_gap
      and min(margin.quotes, label.first.margin.quotes) > box.label.first.margin.quotes)
}

fn Reach.previous_bullet(self, margin: Margin) -> OpenBullet? {
  @bullets.last_where(bullet => margin.is_level_with(bullet.margin))
}

// Here and below, `around` is the label that's around the block.
pub fn Reach.begin_block(edit self, block: Block, around: OpenLabel?) {
  // A label that's a heading still covers the paragraphs after an ordinary list.
  is_in_section = block.first.form == :bullet and @label is some(label) and label.is_section()
  if around is not none or not is_in_section { @label = around }
}

pub fn Reach.end_ordinary(edit self, block: Block, around: OpenLabel?) {
  @record_bullet(block, around, label: none)
}

// Takes a block that ends in a warning, and the line where any text of that warning begins.
pub fn Reach.end_warning(edit self, block: Block, around: OpenLabel?, text_line: Int?) {
  if text_line is some(line) and edit @label is some(label) {
    // The text of "1. WARNING" is as deep as the step, whether it's beside the label or under it.
    of_text = block.margin_from(if block.first.form == :plain { line } else { label.line })
    label.text_margin = of_text.shared_with(label.text_margin else of_text)
  }

  @record_bullet(block, around, @label)
}

fn Reach.record_bullet(edit self, block: Block, around: OpenLabel?, label: OpenLabel?) {
  is_bullet = block.first.form == :bullet
  margin = if is_bullet { block.first.margin } else { block.margin_from(block.lines[0].line) }
  owner = if @previous_bullet(margin) is some(previous) {
    previous.owner
  } else {
    around.map(outer => OpenLabel { ..outer, text_margin: outer.text_margin else margin })
  }

  @bullets.retain(bullet => margin.is_indented_under(bullet.margin))
  if is_bullet { @bullets.push(OpenBullet { margin, label, owner }) }
}

pub fn Reach.end_at_rule(edit self, rule: Line) {
  label = @label.take() else return

  // If the warning was inside a bullet, that bullet's list goes on.
  @bullets.retain(
    bullet => rule.margin.is_indented_under(bullet.margin) and bullet.label?.line != label.line
  )
}

// The box's label begins `block`, which will be the passage at `first_passage`.
pub fn Reach.enter_box(
  edit self,
  label: OpenLabel,
  block: Block,
  around: OpenLabel?,
  first_passage: Int,
) {
  @record_bullet(block, around, label: around)
  @label = none
  outer_bullets = replace(edit @bullets, [])
  @boxes.push(ClosedBox { label, first_passage, outer_bullets })
}

// Returns the position of the box's first passage.
pub fn Reach.leave_box(edit self, fence: Line) -> Int {
  box = @boxes.pop() else panic("a box opens before it closes")
  @bullets = box.outer_bullets.filter(bullet => fence.margin.is_indented_under(bullet.margin))
  @label = none
  box.first_passage
}
