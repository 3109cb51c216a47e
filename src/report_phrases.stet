// The phrases that the report writes, and that are looked for when it's read back by --accepted.
import ./writing { Language }

pub const ok = "ok"
pub const flag = "! "
pub const step = "step "
pub const nothing_at_end = "(nothing, at the end)"
pub const nothing_before = "(nothing, before this)"

// Each of these begins a note, which follows a file's name and a line's number as a quote does.
pub const no_pair_left = "not used (no pair left): "
pub const fits_several = "not used (fits "
pub const left_out_of_warning = "left out of a warning: "
pub const note_starts = [no_pair_left, fits_several, left_out_of_warning]

pub fn no_counterpart(language: Language, thing: Str) -> Text {
  "no counterpart for the {language.title} {thing}"
}
