# same-numbers

This command helps a translator to catch a wrong torque or a dropped warning before a robot's manual ships. It lines up the Japanese manual with its English translation, passage by passage. Then it reports the quantities, limits, part codes and warning levels that differ, and the steps, warnings and headings that have no counterpart.

Each language may write a value in its own way. The command reads `２５Ｎ・ｍ`, `二十五`, `1万2000`, `twenty-five`, `two thirds`, `0〜45℃`, `±170°`, `以下` and `must not exceed`, and it converts about 110 units exactly.

## Running it
Build it in the project's folder, and give it the Japanese manual and then the English one. Both are Markdown or plain text, in UTF-8.

    stet build
    tmp/main examples/ja.md examples/en.md --glossary examples/glossary.txt

These two manuals differ in five places. For each, the report quotes both passages, and explains the problem on a line that begins with `!`. This is one of them, and examples/report.txt has the whole report.

    examples/ja.md:36: [step 6] ボルトを１２．５Ｎ・ｍで締め付けます。
    examples/en.md:35: [step 5] Tighten the bolts to 15.2 N·m.
      ! torque: 12.5 N·m in Japanese, but 15.2 N·m in English

It exits with 0 if it found no problems or all are accepted, 1 if it found others, 2 if it couldn't use its input, and 3 if it couldn't write the report. A manual with no passages is refused with 2.

| Option | What it does |
|-|-|
| `--glossary FILE` | Gives terms that help to align the manuals, and that each torque has to keep, in lines such as `ボルト = bolt`. Put `\|` between other spellings. A tab may replace the `=`. |
| `--allow 0.5%` | Lets quantities differ by this share of the smaller one. |
| `--allow 0.05Nm` | Lets quantities of one kind, here torques, differ by this much. You can repeat `--allow`. |
| `--footer TEXT` | Leaves out each line that has TEXT, such as a running header or footer. You can repeat it. |
| `--accepted FILE` | Lets the differences that you've checked pass, as a section below shows. |
| `--all` | Shows the pairs that agree or are accepted too, so that you can check the alignment. |

## What's proved, and what's only tested
**Reading the manuals is only tested, so a run that passes doesn't prove that they agree.** The proofs are about the passages and values as they were read. A limit that's misread can pass against its opposite, and a warning or a unit that isn't recognized isn't checked. "Known limits" below has examples of each.

### Proved
These rules about values are proved.
- Two quantities agree just when they're of one kind, such as two torques, have the same kind of limit, are negated alike, and are equal after conversion or within an allowance that you declared. No allowance covers a number with no unit.
- So a limit that was read as an upper one never matches one that was read as a lower one. Limits are compared after any prohibition has reversed them. But if either is in a condition, they're compared as written, and both sentences or neither have to forbid something.
- A limit that a negation may or may not reverse is compared as written too, so it never matches one that's written the opposite way. Unless it faces a condition, a limit that was read as negated never matches one that's written alike and was read as not negated.
- Each unit has the size that follows from its definition, which is written out apart from the table of units.

These rules about pairs are proved, however well the passages were aligned.
- Every passage of both manuals is in exactly one pair, whose other side may be empty.
- A pair that holds a warning gets a problem, unless it's one warning facing one of the same severity. Likewise a step has to face one step, and a heading one heading.
- In a pair with no problem, each code with a digit is on both sides, and each quantity agrees with one on the other side. That leaves out numbers that are only implied, as by "both" or 1本, and doubtful readings of a table's cell, such as the 2 of m/s^2.
- In such a pair, a value that's stated twice needs two counterparts. One that was read as a conversion, as 22 lb is in "10 kg (22 lb)", needs none of its own.
- A pair gets no problem if its passages are of one kind and severity, and have the same values, codes and words such as "maximum", in the same order, and the same glossary terms with each torque. The values may differ by an allowance. In a step, a warning or a row, this has to hold for each pair of sentences or cells, and each sentence of a step or a warning needs a counterpart.

These rules about footers are proved.
- Just the lines that have a `--footer` TEXT, and weren't read as having a label, are left out and counted as footers, so none without the option. The other lines keep their order and their numbers in the file.
- Each line that was read as part of a warning is still in a warning of that level, or is on the list of lines left out of one. The report prints a line for each on that list.

These rules about accepted differences are proved.
- An entry accepts at most one pair, whose wording has to be the same as its own. Without `--accepted`, no pair is accepted.
- Pairs with the same wording are accepted just when there are enough entries for them all. The first pair takes the first entry, and so on.

These rules about the report and the exit code are proved.
- Every pair with a problem is printed unless it's accepted, with at least one line for each problem. If it holds a warning, it's printed even then.
- The report ends in "no problems found" just when no pair has one, accepted or not.
- Once the manuals have been compared, the exit code is 0 if every pair with a problem is accepted, and 1 if not. It's 3 instead if the report couldn't be written.
- A file or an allowance that's refused gives 2. A manual with no passages is never compared.

### Only tested
- All reading is only tested. That covers lines, passages, warning labels, what belongs to a warning or a box, numbers, the spellings of units, limits, conditions, prohibitions and what they cover, units in tables, conversions, codes and allowances.
- Choosing the right pairs is only tested.
- So is noticing swapped values, torques that have exchanged their terms, opposite limits that have no number, and codes that have no digit, such as AC and DC.
- It's only tested that a value and its conversion count as one. The same goes for a pair's passing if it's reordered or repeats a code, or if a value's counterpart is in brackets.
- Reading the accepted entries is only tested, as is working out an entry's or a pair's wording. So it's only tested that an accepted pair is reported again once its text or its problems change.
- What the report's lines say is only tested, including their line numbers, the count of footers and the list of unused entries. So is leaving the other accepted pairs out of it.
- For `--footer`, it's only tested which lines have a label or belong to a warning, that the report is handed the right list of them, and that a lost step is named.
- It's only tested that a bad command line gives 2, and that good input isn't refused and causes no crash. The program checks on every run that the aligner stays inside its search table.

Some of the tests use generated manuals.
- Pairs of manuals, each in its own layouts, wrapping, numerals and units, are run from text to exit code. A faithful pair has to pass with all its warnings and steps. One changed value, limit, code or level, or one dropped warning or step, has to fail. They're written from a fixed set of sentences and layouts, so they say nothing of other wording.
- Each limit is put in sentences that negate it or something else, and no two that mean opposite limits may match. Units are put in each layout of a table, and torques in each order with their terms.
- Paragraphs that are much longer or shorter than their translations have to pass, and be reported once two neighbors exchange their values.
- Values are planted among any mix of headings, lists, labels and tables, and each has to be read once.
- Footers are put between any lines, and may change only the report's line numbers, its list of them and its count. When a word of the manual is given as TEXT, every word of each warning has to be in the report with `--all`, and each step has to be there or be named as lost. A wrong level has to fail even if every label has a TEXT.
- Reports are saved, accepted and read back. An entry with no `ok:` has to fail, and so does a different slip in an accepted passage, unless it gives the same entry.

## Known limits
The command doesn't understand prose, and it has the known faults below. Each list has the worst first.

### Mistakes that can pass
Check these by eye.

1. **A wrong unit passes if it's far from its number.** That happens in a table's title, in a header's second row, in a table with no spaces or outer bars (`M6|12`), and in "the torque (kgf·cm) is 25". A table that's in HTML or divided by tabs is read as one sentence, so its units and the order of its values aren't checked.
2. **A limit can pass against its opposite.** 0〜40℃の範囲で使用 passes against "Do not use it at 0 to 40°C". A `≦` or an "at least" in a cell of its own is missed, as is the limit in a header such as `質量（kg以下）`. What a prohibition covers is judged by its place in the sentence, so "You cannot change a mass of 5 kg or less" reads as more than 5 kg, and "loads over 5 kg and tools are prohibited" as a lower limit. A negation in words that it doesn't know, such as "out of the question", is missed. With no comma after an opening phrase, a subject is guessed from its form, so "In use valves do not open below 4 bar" reads as a command.
3. **A warning that isn't recognized can be dropped unseen.** These aren't labels: `DANGER HIGH VOLTAGE`, `**Warning.**`, `Safety Warning:`, `WARNING–It is hot`, `注意事項：`, `安全上の注意：`, `はさまれ注意：`, `レーザ注意：`, `感電警告：`, a lone ⚠, `<p class="warning">`, a fenced `{warning}` and `{% hint style="danger" %}`.
4. **The words of warnings and steps aren't compared.** 電源を切って passes against "Turn on the power", and two steps with no values may change places. A short sentence that's dropped may be taken for one that was merged.
5. **An accepted pair may hide swapped torques,** as the section on accepting explains.
6. **AC and DC may change places.** AC100V and DC24V in one sentence pass against 100 V DC and 24 V AC. Also, 100V passes against "100 V DC".
7. **Some text is taken for markup, and isn't compared.** That goes for the values between the `<` and the `>` of `0<P≦5kg … V=250mm/s … P>5kg`, and for the round brackets of `[A](M6)` and `[deg](-170)`. A footer that has a `-->` makes its comment run on to the next one.
8. **Some values are misread,** so a wrong translation passes and a faithful one fails. A rise of 10℃ is converted to 50°F, 2〜3万 begins at 2, and AC200V-15% loses its sign. "Half a minute", "a quarter of an hour" and "semi-annually" are read as whole units, and the half of "an hour and a half" or "two turns and a half" isn't added. "Higher than or equal to" is read as no limit, and "equal to or lower than" as "less than".
9. **A minus sign can be lost.** ―十℃, with a long dash before kanji, is read as 10℃. The dash of DC-24V is no sign either. A wrapped line that begins with `> ` or `- ` is a quotation or a bullet, so `> 5 kg` and `- 5°C` lose their signs there.
10. **The order of values mostly isn't compared.** 100×200 mm passes against 200 × 100 mm, 2:1 against 1:2, 2026-04-05 against 2026-05-04, and "CN1 to CN2, CN3 to CN4" against "CN1 to CN4, CN3 to CN2". Two torques can be swapped if a third code has moved in their sentence. Two sentences of one paragraph may change places, so it can pass if they've only exchanged their values. So can neighboring lines that have no full stop or bullet.
11. **A wrong version, reference or part number can pass.** Version 2.10 passes against 2.1, Figure 3.10 against 3.1, `H209#A` against `H209#B`, 6204D against 6204, and R2000 against R2000-Pro. With `--allow 0.5%`, 6204N passes against 6205N. Letters alone aren't a code, so CNA passes against CNB, 端子A against "terminal B", and -Z against +Z.
12. **An allowance covers a wrong tolerance.** With `--allow 0.5%`, 500±0.1mm passes against 500 ± 1 mm.
13. **A step that isn't recognized can be dropped unseen.** That goes for one in an HTML `<ol>`, and one that begins with `A.`, `a.`, `ア．` or `一、`.
14. **A value that's taken for a line's number isn't compared.** That happens in `## 3.3 V supply`, `2.5 M4 bolt`, `(101) Overload` and `WARNING 1234:`, and to an address such as 10.0.0.1 before a title.
15. **Implied numbers never conflict.** ボルト1本 passes against "both bolts", and 第1軸 against "the sixth axis".
16. **A unit that it doesn't know is ignored** if it's in katakana or has more than four letters, so 5ヤード passes against "5 miles".

### False alarms
Check such a pair, and then accept it or reword it.

1. **Pairing is a guess,** from lengths, paragraphs, values, codes and terms, so use `--all` to see the pairs. A bad guess can report a faithful passage, or name only one of two exchanged values. Two paragraphs that have exchanged their values can't be told from two that have changed places, and both are reported. Two warnings of one level in the same place are paired whatever they say, so without a glossary it may blame the neighbor of the one that was dropped.
2. **Some equal values are reported.** That happens to 100mm×1000mm against "100 mm × 1 m", 30秒または60秒 against "30 seconds or 1 minute", 0℃から40℃まで against "from 0°C up to 40°C", and 1000mL/min against "1 L/min". The first value of "10, 20 and 30 N·m" gets no unit.
3. **Some tables are misread.** A cell such as `Axis 4 (N·m)` is read as 4 N·m, and VDC in a column of units isn't taken for a unit.
4. **Some text is taken for a value or a label.** The 1 of a picture's name such as `images/図1.png` is a number. Full-width digits join across lines, so １０ above ２０ is 1020. An unquoted `WARNING:` in mid-sentence begins a warning, as in `It shows WARNING: LOW`, so put a message in quotation marks or backticks.

## Headers and footers
A manual that's exported as text has a line such as `BFP-A3652-C  12` on each page, which would be reported as a stray code and number. Give `--footer` a part of that line that's the same on every page. It serves for headers too.

    tmp/main examples/footers/ja.md examples/footers/en.md --footer BFP-A365 --footer 据付説明書

The report then counts the lines that it left out.

    Lines left out: 2 in Japanese, 1 in English.
    Compared 4 passages: no problems found.

- TEXT may be anywhere in the line, and is matched exactly, including its case and width. Each TEXT applies to both manuals, and not to the glossary or the accepted differences. One that's empty or only spaces is refused with 2. If it looks like an option, write `--footer=-C`.
- The whole line is left out, and counts once. The lines above and below it are read as neighbors, so a sentence or a table goes on across it.
- Blank lines around a footer stay. So if there's one in mid-sentence or in a table, it still ends the paragraph or the table.
- The report's line numbers are those of the files as they are, with their footers.

Choose a TEXT that only the footers have, and check the counts against the number of pages. Any other line that has it is left out too, and its values aren't compared. Here the last two TEXTs are also in a step and in a warning.

    tmp/main examples/footers/ja.md examples/footers/en.md --footer BFP-A365 --footer 据付説明書 --footer マニュアル --footer Manual

A line with a warning's label is never left out or counted, and is compared as usual. Any other line of a warning can't be told from a footer in mid-warning. It's left out and counted, and the report lists it after any unused entries. **Check these lines by eye,** since they aren't compared and don't fail the run.

    examples/footers/ja.md:11: left out of a warning: 安全マニュアルに従い、5kgを超えないでください。
    examples/footers/en.md:7: left out of a warning: Do not exceed 5 kg, as the Safety Manual says.

    Lines left out: 4 in Japanese, 3 in English.
    Compared 3 passages: no problems found.

A step that's lost is named on standard error, though the run doesn't fail. So is a footer that only looks like a step, as `3. Installation  BFP-A3653-C` does.

    same-numbers: lost to --footer: examples/footers/ja.md:4: [step 2] 安全マニュアルを読みます。
    same-numbers: lost to --footer: examples/footers/en.md:4: [step 2] Read the Safety Manual.

## Accepting a difference
Some differences are meant, and others are false alarms. Accept each one once, and it stays accepted until its text or its problems change.

**An accepted pair may hide swapped torques.** The order of a sentence's values is only checked once each has a counterpart. So if you accept "AWG 14" for 2mm² in a sentence that also gives M6 and M8 each other's torque, that mistake is never shown. Read all of a pair before you accept it.

1. Save the first report.

       tmp/main examples/accepted/ja.md examples/accepted/en.md > tmp/ok.txt

2. Mend the real mistakes in the manuals. In the saved report, write `ok:` and a reason directly under each entry that you accept. You can leave the other entries there, since they accept nothing. That's been done in examples/accepted/ok.txt.

       examples/accepted/ja.md:3: 電線は2mm²以上です。
       examples/accepted/en.md:3: The wire is AWG 14 or larger.
         ! number: at least 14 only in English
         ! area: at least 2 mm^2 only in Japanese
         ok: US wire gauge

3. Run it again with that file, and keep the file with the manuals.

       tmp/main examples/accepted/ja.md examples/accepted/en.md --accepted examples/accepted/ok.txt

   It exits with 0 once every pair with a problem is accepted.

       Compared 3 passages: problems in 0, accepted in 1.

4. Do the same at the next revision. Here "wire" became "cable".

       tmp/main examples/accepted/ja.md examples/accepted/en-revised.md --accepted examples/accepted/ok.txt

   It shows what's new or changed, and then the entries that it didn't use.

       examples/accepted/ja.md:3: 電線は2mm²以上です。
       examples/accepted/en-revised.md:3: The cable is AWG 14 or larger.
         ! number: at least 14 only in English
         ! area: at least 2 mm^2 only in Japanese

       examples/accepted/ok.txt:5: not used (no pair left): US wire gauge

       Compared 3 passages: problems in 1.

5. Check each open pair, and mend it, or copy its entry into your file and give a reason. Or start a fresh file from a report with `--all`, which has every accepted pair with its reason, and add the new reasons there. Save that under another name first, since `>` would empty your file before it's read.

       tmp/main examples/accepted/ja.md examples/accepted/en-revised.md --accepted examples/accepted/ok.txt --all > tmp/next.txt
       mv tmp/next.txt tmp/ok.txt

The file is UTF-8, and the command never writes it. Don't go on to the `mv` if the command exits with 2 or 3, since it then has no whole report.
- An entry is two or more quoted lines, and then one or more `!` lines. Its `ok:` may have any indentation, capitals and a full-width colon. Other lines are ignored, as are a byte-order mark, CRLF, and spaces at either end of a line.
- An `ok:` with no reason, or with no entry directly above it, is refused with 2 and its `FILE:LINE`.
- An entry fits a pair that has the same passages, tags and `!` lines, in the same order. File names, line numbers, steps' numbers and the form of `(nothing, …)` don't count. An allowance that changes the `!` lines opens the pair again, unless none is left.
- An entry accepts one pair, and like pairs take like entries in order. If more pairs fit than there are entries with an `ok:`, none is accepted, and each entry is listed as `not used (fits 2 pairs)`. Check them all, and accept each.
- An accepted pair that holds a warning is always printed, with its reason. It doesn't fail the run, and nor does an unused entry.

## How the manuals are read
The command finds headings, steps, warnings and tables by these rules.
- A heading begins with `#`, `第3章`, `Chapter 3` or `3.2`, or is underlined.
- A step begins with `1.`, `1)`, `(1)`, `①`, `❶`, `a)`, `手順1`, `手順一` or `Step 1:`.
- A warning begins with a label, as in `警告：`, `【警告】`, `■警告■`, `⚠警告` or `> **WARNING**`. The levels are 危険 DANGER, 警告 WARNING, 注意 CAUTION and 通知 NOTICE, which includes 重要 and IMPORTANT.
- These are labels too: `高温注意：` (kanji, then 注意 or 危険, then a colon), `警告－` before its text, `.. warning::`, `!!! note "警告"`, and a line of only `警告/WARNING`, `警告（感電）` or `警告1`. In a bilingual label, the manual's own language sets the level. A label's number isn't compared.
- A line that holds only a label, with or without marks around it, begins a warning wherever it is. Its text may be on the next line, or after a blank one. If wrapping leaves 注意 alone on a line in mid-sentence, that counts as a label all the same.
- A line that only begins with the word, as 警告ランプが点灯します。 does, is ordinary text. So are an unmarked lower-case `warning`, and the word in quotation marks or before a full stop.
- A box runs from `:::warning` to its closing `:::`, or from `<div class="warning">` to its `</div>`. Every paragraph and bullet in it is a warning of its level, unless it has its own label. A box that isn't closed reaches as far as a lone label does.
- The list that comes next after a warning's label or text belongs to it, whatever blank lines come before or between the bullets. Each bullet is a warning of that level, unless it has its own label, which covers it alone. An unrelated list straight after a warning can't be told from its precautions, so it counts as warnings too.
- Outside a box, a list is ordinary after an ordinary paragraph, a heading, a step or a table. So is one that follows a warning's text after a blank line, and has left the quotation or the indentation that the text is in.
- Outside a box, a line of three or more dashes, asterisks, colons or equals signs ends the warning whose text is above it, and doesn't make that text a heading. A label that is itself underlined is a heading. Under a label that's a heading, a later underlined paragraph is the next heading, unless it's indented or ends in a full stop or `!`.
- A table has `|` between its cells. A bare number takes its unit from its header or its row, including a column of units. If the text just before it ends in `単位：`, `Unit:`, `Units:` or `in`, and then a unit, its bare numbers take that unit, unless their header or row gives one.
- Text between `<!--` and `-->` is left out, since the manual's readers won't see it. So is text that's struck through, as in `~~20 N·m~~` or `<del>20 N·m</del>`.

## How limits and signs are read
- A prohibition reverses a comparison, so "do not load more than 5 kg" is at most 5 kg.
- Often the wording doesn't settle whether a negation reverses a limit, as in 20V未満では動作しません or 5秒以上押さないでください. Then the other language has to write the same limit, and negate it too. "It cannot operate below 20 V" passes, but even the faithful "It needs 20 V or more" is reported, with "a negation may reverse only one of them". Check such a pair, and accept it or reword it.
- A negation of something else reverses nothing, as in "5 kg or less, which cannot be changed".
- If either comparison is in a condition (if, when, 場合, とき), they agree only if they're the same limit as written, and both sentences or neither forbid something. "Does not exceed" is written as an upper limit, and forbids nothing. The report gives the limits as written, or says which side forbids.
- At the start of a sentence, or after a colon, a particle, a word such as "at" or a cell's edge, the dash of `―10℃` or `− 10℃` is a minus sign.
- In the Japanese manual, `〜5kg` is at most 5 kg and `5kg〜` at least 5 kg, unless they're part of a range.

## The code
NOTES.md has the rules that must always hold, and the finer ones that aren't given here. `stet test` runs the tests, and .ci/run has all that a change must pass.

In src/, main.stet is the command, and its work has four stages.
1. manual.stet leaves out the footers, and reader.stet turns the text into passages. For that, blocks.stet groups the lines, severity.stet finds the labels, reach.stet says what they cover, and tables.stet gives each cell its unit.
2. facts.stet reads what each sentence states, with tokens.stet, values.stet and limits.stet.
3. alignment.stet pairs the passages, and comparison.stet lists each pair's problems, by the rule in quantity.stet.
4. acceptance.stet decides which pairs are accepted, and report.stet writes the report.
