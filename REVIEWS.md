# Reviews

## 2027-01-08, at 29c6372
I read the reader, the aligner, the report and their claims, and ran about 270 short pairs through the built program: limits, prohibitions, units, tables, labels, footers, and most gaps that README.md names. These gave nothing wrong:
- `--footer` with form feeds, CR and CRLF, a byte-order mark, and blank or odd TEXTs. Its line numbers and counts were right.
- 20,000 random mixes of markup, half of them with `--footer`. None crashed, and each report with problems passed once all its entries were accepted.
- A full disk, a missing file and Shift JIS.
- 5,000 rows or sentences took about a second at most, and 20,000 like passages against 10,000 took 14 s.

### Bugs, worst first
Each input is the whole of ja.md, and then of en.md. `⏎` is a line break. "Passes" means exit 0 and "no problems found".

**1. A limit passes against its opposite, and the faithful translation fails.** SPEC.md says that an upper limit never matches a lower one. In each row, the wrong English should fail and the faithful English should pass. The program does the reverse.

| Japanese | Wrong, but passes | Faithful, but fails |
|-|-|-|
| 5kg以上のワークは持ち上げられません。 | Workpieces of less than 5 kg cannot be lifted. | Workpieces of 5 kg or more cannot be lifted. |
| 電圧が20V未満ではロボットは動作しません。 | The robot cannot operate at 20 V or more. | The robot cannot operate below 20 V. |
| 5分以上経過するまで端子に触れないでください。 | Do not touch the terminals until less than 5 minutes have passed. | Do not touch the terminals until at least 5 minutes have passed. |
| 5分以上待ってカバーに触れないでください。 | Wait less than 5 minutes and do not touch the cover. | Wait at least 5 minutes and do not touch the cover. |
| 質量は5kg以下です。 | The mass is more than 5 kg, which cannot be changed. | The mass is 5 kg or less, which cannot be changed. |

The first faithful pair gets `mass: at least 5 kg in Japanese, but less than 5 kg in English`, which leads a translator to the wrong wording. 使えません does the same as 持ち上げられません, while 搬送できません passes with its faithful English.

**2. A wrong torque passes when its unit is written apart from its number.** 12 N·m is about ten times 12 kgf·cm, so each of these should fail. Each passes.
- A table with no spaces or outer bars, though README.md only asks for `|` between cells: `ボルト|トルク(N・m)⏎---|---⏎M6|12⏎M8|25` and `Bolt|Torque (kgf·cm)⏎---|---⏎M6|12⏎M8|25`. With spaces around each `|` in its header and rows, it's reported.
- A header of two rows: `| ボルト | 締付トルク |⏎|---|---|⏎| | (N・m) |⏎| M6 | 12 |` and `| Bolt | Torque |⏎|---|---|⏎| | (kgf·cm) |⏎| M6 | 12 |`.
- A table's title: `表1 締付トルク（N・m）⏎⏎| ボルト | 値 |⏎|---|---|⏎| M6 | 12 |` and `Table 1 Torque (kgf·cm)⏎⏎| Bolt | Value |⏎|---|---|⏎| M6 | 12 |`.
- A sentence: `締付トルク（N・m）は25です。` and `The tightening torque (kgf·cm) is 25.` With a colon before each 25, it's reported.

**3. A dropped warning passes if no space follows its marked label.** `電源を切ります。⏎⏎■警告■高温です。触れないでください。` and `Turn off the power.` should give a WARNING with no counterpart, since every warning must be paired or reported. It passes. So does a dropped `◆注意◆高温です。`, `※注意※高温です。` or `⚠警告高温です。`. `■警告■ 高温です。`, with a space, is found. The faithful pair `■警告■高温です。` and `WARNING: It is hot.` fails.

**4. `--footer` takes all of a warning's text without naming it, if the label has its own line.** Give `--footer 据付説明書 --footer "Installation Manual"`, with `警告⏎据付説明書のとおり25N・mで締めます。⏎⏎作業を続けます。` and `WARNING⏎Tighten to 52 N·m as in the Installation Manual.⏎⏎Go on working.` README.md says that a lost warning is named on standard error, and both are named if the text is on the label's line. Here it passes with nothing on standard error, and `--all` shows `[WARNING] Go on working.` Nothing is named in a `:::warning` box either, which is left as an empty warning. The last line of NOTES.md describes this test for a lost warning, but the warning is gone all the same.

**5. AC and DC may change places.** `入力はAC100V、出力はDC24Vです。` and `The input is 100 V DC, and the output is 24 V AC.` should fail, since both supplies are wrong. It passes, as does the row `| 入力 | AC100V / DC24V |` against `| Input | 100 VDC / 24 VAC |`.

**6. A limit passes as a plain value, or as a strict one.** NOTES.md rules out both.
- `質量は5kgです。` passes against `The mass is higher than or equal to 5 kg.` The faithful `距離は5mm以下です。` and `The gap is smaller than or equal to 5 mm.` fail, with `at most 5 mm in Japanese, but 5 mm in English`.
- `5kg未満です。` passes against `It is equal to or lower than 5 kg.`, and `5kg以下です。` fails against it.

**7. A code or a value in round brackets isn't compared if square ones come just before it.** `ボルト[A](M6)を締めます。` and `Tighten bolt [A](M8).` should fail, and so should `動作範囲[deg](-170)` and `Range [deg](-120)`. Both pass. A Markdown viewer would show these as links, but plain text is accepted too.

**8. Equal values are reported.** Both pairs are faithful, and should pass.
- `寸法は100mm×1000mmです。` and `The size is 100 mm × 1 m.` give `length: 1000 mm only in Japanese`. `30秒または60秒待ちます。` and `Wait 30 seconds or 1 minute.` fail in the same way.
- `周囲温度は0℃から40℃までです。` and `The ambient temperature is from 0°C up to 40°C.` give `at least 0 °C in Japanese, but 0 °C in English`.

### Gaps for the owner to decide
Each of these passes, and could let a mistake ship. README.md or NOTES.md names or implies each one.
- **Tables without `|`.** An HTML or tab-separated table is read as one sentence, even with 5,000 rows. `本体質量⇥41kg⏎可搬質量⇥7kg` passes against `Robot mass⇥7 kg⏎Payload⇥41 kg`, where `⇥` is a tab. A wrong unit in its header passes too. Manuals that are exported as text are likely to have such tables.
- **Warnings that aren't known.** These can be dropped unseen: `DANGER HIGH VOLTAGE`, `**Warning.** Do not touch.`, `注意事項：高温です。`, `⚠ 高温です。`, and a fenced `{warning}` block. A fenced `{danger}` passes against `{caution}`, as does `{% hint style="danger" %}` against `"warning"`.
- **A warning's words.** `警告：電源を切ってください。` passes against `WARNING: Turn on the power.` A short sentence can be dropped from a warning too.
- **A warning that's lost to `--footer`** is named, but the run exits with 0, even if its torque was wrong. This is the open question in NOTES.md. A wrapped line of a warning that has the TEXT goes with its values, and only the count shows it.
- **A footer on a line with `-->`** makes the comment run on to the next `-->`. The values between them aren't compared, and only warnings and steps are named.
- **Prohibitions.** `5kg以上を持ち上げてください。` passes against `Do not lift and carry 5 kg or more.`
- **Signs.** `DC-24V` passes against `24 V DC`, and `下限は10℃` against `minimum … is − 10°C`. A wrapped `- 5°C` passes against `5℃`, and a wrapped `> 5 kg` against `5kg`.
- **Codes.** `CNA` passes against `CNB`, `R2000` against `R2000-Pro`, and `100V` against `100 V DC`.
- **Values.** `100×200mm` passes against `200 × 100 mm`, `ボルト1本` against `both bolts`, `5ヤード` against `5 miles`, and `## 3.3 V電源` against `## 5.0 V supply`.
