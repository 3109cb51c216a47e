# Notes

## Rules that must always hold
1. Two quantities agree only if they're exactly equal after unit conversion, or differ by no more than a declared allowance.
2. An upper limit never matches a lower limit, even with the same number, and whatever else either sentence negates or forbids. If either is in a condition, or the wording doesn't settle whether a negation reverses it, both are taken as they're written.
3. Every warning, in either manual, is paired with one warning of the same severity, or is printed in the report, accepted or not. Each paragraph and bullet in a closed warning box counts as one.
4. Every step, in either manual, is paired with one step, or is reported.
5. A quantity or a part code that the paired passage doesn't repeat is reported.
6. No passage is skipped or used twice, however the sentences split or merge.
7. A number means the same however it's written: ２５, 二十五, 25 or twenty-five.
8. A warning has the same severity, text and bullets whether its text follows the label on the same line, on the next line or after a blank line. A blank line between two bullets of one list never changes which of them are warnings.
9. An acceptance covers one pair, and only while its text and problems are those that were accepted. Every other problem is printed, and fails the run.
10. The file of accepted differences is never written, and never changes how passages are paired or compared.
11. The report's line numbers are those of the files as they are, with their footers.
12. With `--footer`, every line of a warning is compared, or is shown in the report.
13. A glossary never lets two torques pass that have exchanged their terms.

## Other rules
These add to SPEC.md and README.md.

### Limits
- 以下 and 未満 are different limits, as are 以上 and 超. A limit never matches a plain value.
- A range is its two limits, so 10〜20 matches "at least 10 and at most 20", and 15 ± 5. One that's written from high to low is two plain values.
- まで is an upper limit, except after a word such as 最低, or before a verb of reaching, as in 25 N·mまで締める.
- "Max." or "min." straight after a value belongs to that value if a count or a Japanese word follows. In `24V MAX. 2A` it belongs to the second.
- 常温〜40℃, 手順3〜 and 4月〜 have no limit, and nor does ~5 kg in the English manual.
- The value in "5 kg is the maximum" or 5kgが最大です is a limit, unless a later value is the one that the word describes. A name, as in "axis 2 is the maximum", is none.
- A word such as 最大 or "minimum" whose number isn't found, as in a heading, needs no counterpart. It's reported if the paired passage has only such words that face the other way.
- 約 and "about" are ignored, and allow no rounding.

### Negations and conditions
- Outside a condition, a prohibition reverses a comparison in its own subject or object, so "never load more than 5 kg" is an upper limit. "Avoid", "not to" and 避ける only reverse their own object, which ends at a comma or a condition. ないように and ないこと only reverse the comparison that they're attached to, or one before a verb of loading such as かける.
- A limit is under a negation, but not surely reversed, if the negation is a plain one such as "does not" or 動作しません, or is a prohibition beyond a comma, a verb in て or a limit of another kind. So is the time in 5分以上押さないでください.
- A negation is of something else if it's in brackets, after "which" or "that", after まで or 待って, or in a phrase such as "with no scratches" or 倒れないように固定する. Then the limit matches one that's written alike and isn't negated. Only beyond the end of its clause may it also match a forbidden opposite.
- If a prohibition may cover two actions or only one, as in "never tilt it and load more than 5 kg" or 1m以上離れてアームに触れないでください, the other sentence has to have the same limit, not negated, and forbid something too.
- No negation reverses "maximum", "at least", a range, 〜5kg or 5kg〜. Under one, they match any limit that's written alike, and no other.
- "Do not" is a prohibition unless it has a subject, as in "the valves do not open". An opening phrase such as "during operation" or "when lifting parts" is no subject, with or without its comma.
- An English condition runs from "if" or "when" to a comma, a prohibition or a word such as "then". A Japanese one runs from the start of its clause to 場合 or とき. Every limit in it counts, including a range, but a plain value doesn't.
- A sentence forbids something if it has a prohibition anywhere, including "cannot", "avoid", できません, ないようにする, and ないこと after its last verb.

### Numbers and units
- Spaces group a number's thousands only if a group begins with 0. So `1 000 mm` is one value, and `2 100 mm` is two.
- A long or a spaced dash is a minus sign before any number if it follows a colon, は, 〜, a cell's edge or a warning's label. At the start of any other sentence, it's one before a temperature, and before any other value but a count if it's `−` or touches the number. After any other particle, a 、, a bracket or a word such as "at", it's only one before a temperature. A `- ` in a list that's made of `<br>`s is a bullet.
- "One", "both", "first", a month's name, 1本, 半分 and a lone kanji numeral can match a number, but aren't reported if they match none. 第二 and later ordinals need a match.
- A fraction in words, as in "two thirds" or "three quarters of a turn", needs a counterpart. "A third" is only one before "of" or at the end of a sentence.
- 度 and "degrees" are Fahrenheit after 華氏, Celsius in another sentence that mentions temperature, and otherwise an angle. 一度, 二度 and 三度 count times, unless they follow マイナス, 氷点下, 零下, 摂氏 or ±. ミリ is mm, and キロ is kg. kg·cm and kg·m are kgf·cm and kgf·m.
- Months don't convert to days, nor radians to degrees.

### Matching values
- An allowance also covers two values in the same unit, such as 24.5 N·m and 25 N·m. A percentage allowance on a temperature is taken in Celsius.
- Values take the first counterpart that fits, or failing that, exact ones go first. So several that are within an allowance of each other, and were reordered too, may be reported, though another pairing would fit.
- A conversion in brackets, as in "10 kg (22 lb)", has to agree with a value in the other language, so a rounded one needs an allowance. The value and its conversion count as one, so they don't match "10 kg and 10 kg".
- Values may come in any order within a sentence, with two exceptions. If it names as many codes as it has values of one kind and limit, each keeps its value. That also goes for glossary terms, and for values whose limits differ, if both sides name the terms or the codes in the same order. Torques keep their order, unless its codes were reordered too, or each still has a glossary term of its own in both languages.
- A torque's terms are those of its own phrase, which a comma, a semicolon, "and" or "then" divides from the next torque's. With "respectively" or それぞれ, they go by their order. The verb at the end of a Japanese sentence belongs to none of several. A torque with no term shares those of the one before it, or in a table those of its row's first cell.
- A torque is reported, even in its own place, if it has lost a term to another torque and gained one from another. They may be in different sentences, steps or rows, with up to three other torques between them whose terms were replaced.

### Tables
- Rows with equally many cells are compared cell by cell.
- A header or a row gives its bare numbers any "max" or "min", as well as a unit. A symbol such as N·m may be anywhere in its cell, and any other unit has to be alone or in brackets at the end. "(min)" is minutes, except over a value that has another kind of unit.
- A cell that's only a unit, with any limit as in `N·m以下`, serves the values before it, back to a cell with words. Under the title 単位 or "Unit" it reaches past those too. A number that isn't directly beside it stays a count if it's in the first column, has words in its cell, or is under a title such as 本数 or "Qty". Either way it can match the other manual's reading of it.
- A symbol in the next cell comes first, then the header, a later unit and an earlier one. A cell such as `A` or 分 comes last if its column has some other title, since it may be a class.
- Under `kg (lb)`, a number in brackets is in pounds, and any other in kilograms. A compound such as `(N·m/rad)` counts as if it were written after each number.
- The unit that's noted above a table doesn't go to a count, such as "4 bolts", or to a number in a row's or a column's title, such as 軸2. Under such a note, a title of one capital, such as L or W, is no unit.

### Codes
- A code has to match exactly, including its case, but may be repeated.
- A code with no digit has to be in the English if it's in the Japanese, but not the other way around. That covers CBL-A, AC and DC, the endings of R2000-Pro, RX-200α and X1+, and an unknown unit of up to four letters.
- A value in a compound unit that isn't converted, such as 5 N·m/rad, is a code too, so both manuals need the same number and unit. So is a series such as `5-10-15 mm`, which keeps its order and isn't converted.

### Pairing
- Passages are paired in order, so one that was moved is reported in both places. Up to four sentences may stand for one, even across paragraphs. Two neighbors may change places only if they share a paragraph in both manuals. A bullet counts as a paragraph, and so does each one in a step or a quotation.
- Steps, warnings, headings and rows never split or merge. The numbers of steps and headings aren't compared.
- A sentence that the aligner leaves unpaired inside a step or a warning is reported. Elsewhere it's only reported if it has a quantity or a code.
- Manuals that are given in the wrong order, or have the same text, are refused. Both are judged without the footers.

### Lines
- A line break doesn't divide a full-width number, unit or word, nor anything after a hyphen. It does divide two half-width words or numbers, and a full-width code from a letter after its digits, or from a value with a unit, as in Ｍ８ above ２５Ｎ・ｍ.
- A number at the start of a line is text, and begins no step or heading, if it closes a bracket from the line above, or if that line breaks off in a word such as "to", "than", "Figure" or は. After such a word it's still a step if it has text, and is 1 or the next step's number. A line with only a number and a full stop continues any text directly above it, unless it's one of those two numbers.
- A number is no section's if a symbol such as N·m or mm follows it, or 倍, or the rest of a range, a tolerance or a size. Nor is one that begins with three digits, as 192.168.0.1 does. In `3.2 - 6軸`, a whole number with a counter or a noun begins the title, and ends no range.
- An indentation is two columns or more. A tab goes to the next multiple of four. A full-width space counts as one, so the one that opens a Japanese paragraph isn't an indentation.
- `~~` strikes as it does in Markdown: each pair touches the text, both are in one paragraph or cell, and neither is in code. `<del>`, `<s>` and `<strike>` reach to their closing tags.

### Labels
- Text with no label isn't a warning, even if it has a ⚠. The word is ordinary text before a comma or a semicolon, and in `Warning Keep out` and `WARNING KEEP OUT`.
- `WARNING: Danger! Hot.` is one WARNING, while a label at the start of a new line begins a new warning.
- A lower-case word on its own line is marked if a mark comes before it, as in `**warning**` or `■ warning`. Backticks don't count, nor does the marker of a quotation, a bullet or a heading.
- A label needs no space after it if the same mark is on both sides, as in `■警告■高温です`. After ⚠, △ or ▲ a Japanese one needs no closing mark either, unless a particle, a verb's ending or a noun such as ランプ or 事項 goes on from it. `■警告高温です` is ordinary text.
- A label may follow a `<br>`, the tag of an HTML heading, item or cell, or a sentence in a table's cell. In mid-sentence it has to be in brackets, or else follow a space, a comma or a semicolon, be in Japanese or in capitals, and have a colon.
- A hazard in brackets may come between a label and its colon, as in `危険（感電）：`. It's part of the warning's text. That of a lone `危険（感電）` or of `高温注意：` is left out, unless it has a value or a code.
- A label's number, as in `警告①` or `WARNING No. 2`, ends its line, or comes before a colon, a dash or the label's closing marks. In a cell that holds only `Warning 2`, it's a value.
- A bilingual label may be in either order, with a slash, a space or brackets, and may have a colon and text after it. A `!!!` or `???` title that's a label overrides the word before it.
- An icon such as `![警告](a.png)`, `<img alt="警告">` or `:warning:` is a label, unless a label follows it. Then that one sets the level.
- 注記 is ordinary text, unless the glossary says `注記 = NOTICE`.

### What a label covers
- A label covers the rest of its paragraph, or if it stands alone the next one, even if that's underlined. A `#` or numbered heading, a step or a table under it isn't its text, so that warning has none.
- A label that's a heading covers the paragraphs up to the next heading, step, table or ruled line.
- Each further paragraph that's indented more than the label is a warning too, as under `!!! warning`, wherever the warning's text began. One that's level with the label, as in a step, is ordinary.
- `- - -`, `* * *` and full-width lines such as `―――` and `＝＝＝` are ruled lines too. Like `***` and `::::`, they aren't text, and never make a heading. A ruled line between a label and its text doesn't end the warning, unless it closes the label's own `:::`.
- A step or a table that ends in a warning's text leads into a list as any other warning does.
- A list has only left an indentation if all of the warning's text is in it. If the label is on a step's or a bullet's own line, the text is as deep as that line. A line that holds only `>` counts as a blank line before a list.
- In another warning's list, a bullet's label also covers what's indented under that bullet. In an ordinary list it gives its level to the later bullets. A warning that's indented under a bullet ends with that bullet.

### Closed boxes
- A closed box overrides the rules here on where a warning ends. Its steps, headings and rows stay what they are, and each `<p>` or `<li>` is a paragraph. A label inside it covers only its own text, and the bullet, quotation or `!!!` block that it begins. A list straight under a lone label is that label's text.
- Boxes nest, and a closer belongs to the nearest opener of its kind, including `:::note` and a plain `<div>`. A div is a box if one of its classes is a label's word, so `admonition warning` is and `alert-warning` isn't. In a `|` table it's a label in its cell.
- A box and a label of its level, just above it or first inside it, are one warning. That holds with only footers between them too, and those are listed if they'd be the label's text. If nothing in a box has its level, the box is an empty warning of that level.

### Accepted differences
- A blank line or a remark ends an entry, so an `ok:` after one is refused, as is a second `ok:`. The message names the first line that's refused.
- The spaces at either end of a line, or of a reason, may be tabs or full-width. `ＯＫ：` in full-width letters and `ok :` aren't `ok:` lines, so they're ignored.
- A quoted line's file name ends at its first `:NUMBER: `. A remark in that form directly above an entry is taken for one of its quoted lines, so the entry fits nothing. The report's own "not used" and "left out of a warning" lines aren't.
- If a file is named just `ok`, the report's lines such as `ok:3: …` aren't `ok:` lines, unless they're directly under an entry.
- Passages are matched as the report prints them. So a change that it doesn't show, such as to a heading's level, opens no pair, and a sentence that itself begins with `[step 3]` is taken to have that tag.

### Footers
- A footer is found in the file as it's written, before any markup is read. So one in a comment or in code is left out and counted too, and a `-->` or a `</div>` on its line goes with it. If a line of a warning is then no longer in a warning of that level, it's listed, but not counted.
- The spaces at either end of a TEXT have to match too. Tabs and full-width spaces count as spaces when a TEXT is refused.
- Whether a line has a label, or is part of a warning, is judged with all the footers still in the manual. So a footer under a label is listed, while a label in a comment, or a step or a row in a closed box, is left out as any other line is.
- A step is named on standard error if it's found without `--footer`, and with it none with that number begins on that line.
