# Reviews

## 2027-01-08, at 29c6372
I read the reader, the aligner, the report and their claims, and ran about 270 short pairs through the built program: limits, prohibitions, units, tables, labels, footers, and most gaps that README.md names. These gave nothing wrong:
- `--footer` with form feeds, CR and CRLF, a byte-order mark, and blank or odd TEXTs. Its line numbers and counts were right.
- 20,000 random mixes of markup, half of them with `--footer`. None crashed, and each report with problems passed once all its entries were accepted.
- A full disk, a missing file and Shift JIS.
- 5,000 rows or sentences took about a second at most, and 20,000 like passages against 10,000 took 14 s.

### Bugs, worst first
Each input is the whole of ja.md, and then of en.md. `⏎` is a line break. "Passes" means exit 0 and "no problems found".

**1. A limit passes against its opposite, and the faithful translation fails.** SPEC.md says that an upper limit never matches a lower one. In each row, the wrong English should fail and the faithful English should pass. The program does the reverse.

| Japanese | Wrong, but passes | Faithful, but fails |
|-|-|-|
| 5kg以上のワークは持ち上げられません。 | Workpieces of less than 5 kg cannot be lifted. | Workpieces of 5 kg or more cannot be lifted. |
| 電圧が20V未満ではロボットは動作しません。 | The robot cannot operate at 20 V or more. | The robot cannot operate below 20 V. |
| 5分以上経過するまで端子に触れないでください。 | Do not touch the terminals until less than 5 minutes have passed. | Do not touch the terminals until at least 5 minutes have passed. |
| 5分以上待ってカバーに触れないでください。 | Wait less than 5 minutes and do not touch the cover. | Wait at least 5 minutes and do not touch the cover. |
| 質量は5kg以下です。 | The mass is more than 5 kg, which cannot be changed. | The mass is 5 kg or less, which cannot be changed. |

The first faithful pair gets `mass: at least 5 kg in Japanese, but less than 5 kg in English`, which leads a translator to the wrong wording. 使えません does the same as 持ち上げられません, while 搬送できません passes with its faithful English.

**2. A wrong torque passes when its unit is written apart from its number.** 12 N·m is about ten times 12 kgf·cm, so each of these should fail. Each passes.
- A table with no spaces or outer bars, though README.md only asks for `|` between cells: `ボルト|トルク(N・m)⏎---|---⏎M6|12⏎M8|25` and `Bolt|Torque (kgf·cm)⏎---|---⏎M6|12⏎M8|25`. With spaces around each `|` in its header and rows, it's reported.
- A header of two rows: `| ボルト | 締付トルク |⏎|---|---|⏎| | (N・m) |⏎| M6 | 12 |` and `| Bolt | Torque |⏎|---|---|⏎| | (kgf·cm) |⏎| M6 | 12 |`.
- A table's title: `表1 締付トルク（N・m）⏎⏎| ボルト | 値 |⏎|---|---|⏎| M6 | 12 |` and `Table 1 Torque (kgf·cm)⏎⏎| Bolt | Value |⏎|---|---|⏎| M6 | 12 |`.
- A sentence: `締付トルク（N・m）は25です。` and `The tightening torque (kgf·cm) is 25.` With a colon before each 25, it's reported.

**3. A dropped warning passes if no space follows its marked label.** `電源を切ります。⏎⏎■警告■高温です。触れないでください。` and `Turn off the power.` should give a WARNING with no counterpart, since every warning must be paired or reported. It passes. So does a dropped `◆注意◆高温です。`, `※注意※高温です。` or `⚠警告高温です。`. `■警告■ 高温です。`, with a space, is found. The faithful pair `■警告■高温です。` and `WARNING: It is hot.` fails.

**4. `--footer` takes all of a warning's text without naming it, if the label has its own line.** Give `--footer 据付説明書 --footer "Installation Manual"`, with `警告⏎据付説明書のとおり25N・mで締めます。⏎⏎作業を続けます。` and `WARNING⏎Tighten to 52 N·m as in the Installation Manual.⏎⏎Go on working.` README.md says that a lost warning is named on standard error, and both are named if the text is on the label's line. Here it passes with nothing on standard error, and `--all` shows `[WARNING] Go on working.` Nothing is named in a `:::warning` box either, which is left as an empty warning. The last line of NOTES.md describes this test for a lost warning, but the warning is gone all the same.

**5. AC and DC may change places.** `入力はAC100V、出力はDC24Vです。` and `The input is 100 V DC, and the output is 24 V AC.` should fail, since both supplies are wrong. It passes, as does the row `| 入力 | AC100V / DC24V |` against `| Input | 100 VDC / 24 VAC |`.

**6. A limit passes as a plain value, or as a strict one.** NOTES.md rules out both.
- `質量は5kgです。` passes against `The mass is higher than or equal to 5 kg.` The faithful `距離は5mm以下です。` and `The gap is smaller than or equal to 5 mm.` fail, with `at most 5 mm in Japanese, but 5 mm in English`.
- `5kg未満です。` passes against `It is equal to or lower than 5 kg.`, and `5kg以下です。` fails against it.

**7. A code or a value in round brackets isn't compared if square ones come just before it.** `ボルト[A](M6)を締めます。` and `Tighten bolt [A](M8).` should fail, and so should `動作範囲[deg](-170)` and `Range [deg](-120)`. Both pass. A Markdown viewer would show these as links, but plain text is accepted too.

**8. Equal values are reported.** Both pairs are faithful, and should pass.
- `寸法は100mm×1000mmです。` and `The size is 100 mm × 1 m.` give `length: 1000 mm only in Japanese`. `30秒または60秒待ちます。` and `Wait 30 seconds or 1 minute.` fail in the same way.
- `周囲温度は0℃から40℃までです。` and `The ambient temperature is from 0°C up to 40°C.` give `at least 0 °C in Japanese, but 0 °C in English`.

### Gaps for the owner to decide
Each of these passes, and could let a mistake ship. README.md or NOTES.md names or implies each one.
- **Tables without `|`.** An HTML or tab-separated table is read as one sentence, even with 5,000 rows. `本体質量⇥41kg⏎可搬質量⇥7kg` passes against `Robot mass⇥7 kg⏎Payload⇥41 kg`, where `⇥` is a tab. A wrong unit in its header passes too. Manuals that are exported as text are likely to have such tables.
- **Warnings that aren't known.** These can be dropped unseen: `DANGER HIGH VOLTAGE`, `**Warning.** Do not touch.`, `注意事項：高温です。`, `⚠ 高温です。`, and a fenced `{warning}` block. A fenced `{danger}` passes against `{caution}`, as does `{% hint style="danger" %}` against `"warning"`.
- **A warning's words.** `警告：電源を切ってください。` passes against `WARNING: Turn on the power.` A short sentence can be dropped from a warning too.
- **A warning that's lost to `--footer`** is named, but the run exits with 0, even if its torque was wrong. This is the open question in NOTES.md. A wrapped line of a warning that has the TEXT goes with its values, and only the count shows it.
- **A footer on a line with `-->`** makes the comment run on to the next `-->`. The values between them aren't compared, and only warnings and steps are named.
- **Prohibitions.** `5kg以上を持ち上げてください。` passes against `Do not lift and carry 5 kg or more.`
- **Signs.** `DC-24V` passes against `24 V DC`, and `下限は10℃` against `minimum … is − 10°C`. A wrapped `- 5°C` passes against `5℃`, and a wrapped `> 5 kg` against `5kg`.
- **Codes.** `CNA` passes against `CNB`, `R2000` against `R2000-Pro`, and `100V` against `100 V DC`.
- **Values.** `100×200mm` passes against `200 × 100 mm`, `ボルト1本` against `both bolts`, `5ヤード` against `5 miles`, and `## 3.3 V電源` against `## 5.0 V supply`.

## 2027-01-08, at 77fcbb5
The code hasn't changed, so the bugs above still stand. I looked where that review didn't, with about 400 short pairs: numerals, signs, codes, steps, markup, units elsewhere in a row, the glossary, `--allow` and `--accepted`. I also drew 6,000 short manuals from ten sentences, to try the aligner. These gave nothing wrong:
- A manual from a pipe, one named twice through a link, a folder, UTF-16, and the report piped into `--accepted`.
- Of 10,000 sentences, half dropped or a fifth moved took about a second, and all in one paragraph or one warning 8 s. A glossary of 20,000 terms took 8 s, and a picture of 1 MB in the text 4 s at most.
- Only unlikely sizes were slow: 62 s with 100,000 terms, and 41 s for a code block of 10,000 lines of numbers.

### Bugs, worst first
Inputs are written as above, and the numbers go on from there.

**9. Accepting one difference lets swapped torques pass, and they're never shown.** `M6は10N・m、M8は25N・mで締め、2mm²の電線をつなぎます。` and `Tighten M6 to 25 N·m and M8 to 10 N·m, and connect an AWG 14 wire.` give only `number: 14 only in English` and `area: 2 mm^2 only in Japanese`. Put `ok: US wire gauge` under that, as README.md shows, and `--accepted` exits with 0. It should fail, since rule 13 in NOTES.md says that every other problem is printed. With `a 2 mm² wire`, both torques are reported.

**10. Two paragraphs may exchange their values, and a faithful translation may fail.** Both happen when a sentence is much longer or shorter than its translation.
- `可搬質量は7kgです。⏎⏎本体の質量は、ケーブルと取付金具を含めて41kgです。` passes against `The rated payload that the robot can carry is 41 kg.⏎⏎The robot weighs 7 kg.` It should fail, since the payload is six times too high. `--all` shows all four sentences as one pair. Of 2,831 drawn manuals in which two neighboring values were swapped, 54 passed.
- `壁から55mm離します。⏎⏎可搬質量は72kgです。⏎⏎ハンドおよび取付金具を含めた先端部の総質量は2kgです。` and `Leave a clearance of 55 mm between the unit and the wall.⏎⏎The rated payload, including the hand and the workpiece, is 72 kg.⏎⏎The tool weighs 2 kg in total.` agree paragraph by paragraph, and should pass. They give `72 kg only in Japanese`, and then `72 kg only in English`. Of the 6,000 faithful manuals, 335 failed. The ten sentences were chosen to differ in length, so real rates may be lower.

**11. A glossary hides swapped torques.** `ボルトをまず10N・mで、次に25N・mで締めます。` and `Tighten them first to 25 N·m, then to 10 N·m.` fail with no glossary, as they should. With `--glossary examples/glossary.txt` they pass. NOTES.md says that torques keep their order unless the terms were reordered too, and here one is only left out. Likewise `ボルトは10N・m、ナットは25N・mで締めます。` and `Tighten the bolts to 25 N·m and the nuts to 10 N·m.` pass with the glossary `ボルト = bolt⏎ナット = nut⏎締め = tighten`, and fail with none.

**12. A wrong unit passes in an ordinary `|` table.** README.md and NOTES.md say that a bare number takes its unit from its header or its row. Each of these should fail, and passes. Put a `|---|` line between the header and the row. The English is the same table with its words translated, and with the change that's shown.

| Japanese header | Japanese row | In English |
|-|-|-|
| `\| 項目 \| 最小 \| 標準 \| 最大 \| 単位 \|` | `\| トルク \| - \| 12 \| - \| N・m \|` | `kgf·cm` |
| `\| 項目 \| 最小 \| 最大 \| 単位 \|` | `\| 電流 \| 100 \| 500 \| mA \|` | `100 \| 0.5 \| A` |
| `\| 項目 \| 軸 \| 値 \|` | `\| トルク \| J4 (N・m) \| 12 \|` | `J4 (kgf·cm)` |
| `\| 項目 \| 値 \| 単位 \|` | `\| トルク \| 12 \| N・m以下 \|` | `kgf·cm or less` |
| `\| ボルト \| トルク (N・m) \| 区分 \|` | `\| M6 \| 12 \| A \|` | `Torque (kgf·cm)` |
| `\| 項目 \| 単位 \| 値 \|` | `\| 加速度 \| m/s^2 \| 5 \|` | `mm/s^2` |
| `\| 型式 \| 質量 kg (lb) \|` | `\| RX-1 \| 10 (22) \|` | `22 (10)` |
| `\| 軸 \| 剛性 (N・m/rad) \|` | `\| J1 \| 12 \|` | `Stiffness (N·m/deg)` |

The current's faithful English, `0.1 | 0.5 | A`, fails. The row with `A` is reported if it has `B` instead, and the acceleration if it has `²`.

**13. A limit passes against its opposite.** SPEC.md rules that out. These are other cases than those of bug 1.
- `0〜40℃の範囲で使用してください。` passes against `Do not use it at 0 to 40°C.` So does `0〜40℃の範囲外では使用しないでください。`, where the English has only lost the word "outside".
- The row `| 荷重 | ≦ | 5kg |` passes against `| Load | ≥ | 5 kg |`, and `| 荷重 | 5kg | 以下 |` against `| Load | 5 kg | at least |`. With `or more`, it's reported.
- Over the row `| J1 | 20 |`, the header `| 軸 | 質量（kg以下） |` passes against `| Axis | Mass (at least, kg) |`. It fails against the faithful `| Axis | Max. mass (kg) |`.

**14. The values between a `<` and a later `>` aren't compared.** `速度は0<P≦5kgのときV=250mm/s、P>5kgのとき100mm/sです。` passes against `The speed for 0<P≤7 kg is V=500 mm/s, and for P>5 kg it is 100 mm/s.` Both the load and the speed are wrong, so it should fail, as it does with `M` for `P`. The row `| 0<I≦2A | R=10Ω<br>標準 |` passes against `| 0<I≤5A | R=100Ω<br>Standard |` too. A Markdown viewer shows all of this text.

**15. A value is misread, so the wrong English passes and the faithful English fails.** Each should be the other way around.

| Japanese | Wrong, but passes | Faithful, but fails |
|-|-|-|
| 温度上昇は10℃以下です。 | The temperature rise is 50°F or less. | The temperature rise is 18°F or less. |
| 電源はAC200V-15%です。 | The supply is 200 VAC +15%. | The supply is 200 VAC -15%. |
| 寿命は2〜3万時間です。 | The life is 2 to 30,000 hours. | The life is 20,000 to 30,000 hours. |

English fractions are misread in the same way. `Wait half a minute.` passes against `1分待ちます。`, and fails against `30秒待ちます。`. "An hour and a half" and "a quarter of an hour" are read as 1 h, "semi-annually" as a year, and "two turns and a half" as 2 turns.

**16. A wrong version, reference or part number passes.** Each names another thing, and should fail.
- `バージョン2.10以降を使います。` passes against `Use version 2.1 or later.`, and `図3.10を参照します。` against `See Figure 3.1.`
- `品番A06B-6114-H209#Aを使います。` passes against `Use part A06B-6114-H209#B.`, and `品番6204Dを使います。` against `Use part 6204.`
- With `--allow 0.5%`, `品番6204Nを使います。` passes against `Use part 6205N.`

**17. More false alarms.** Each pair is faithful, and should pass.
- `トルクは10N・m、20N・m、30N・mです。` and `The torques are 10, 20 and 30 N·m.` give `torque: 10 N·m only in Japanese`.
- `流量は1000mL/minです。` and `The flow is 1 L/min.` give `flow: 1 L/min only in English`.
- `![図](images/図1.png) を見ます。` and `See ![figure](images/fig1.png).` give `number: 1 only in Japanese`, from the file's name.

### More gaps for the owner to decide
Each of these passes. README.md or NOTES.md names or implies each one.
- **An allowance covers a wrong tolerance.** With README.md's own `--allow 0.5%`, `500±0.1mm` passes against `500 ± 1 mm`, which is ten times as loose.
- **Values on neighboring lines may change places** if the lines have no full stop or bullet: `本体質量：41kg⏎可搬質量：7kg` passes against `Robot mass: 7 kg⏎Payload: 41 kg`.
- **Order within a sentence.** `2:1` passes against `1:2`, `2026-04-05` against `2026-05-04`, and `CN1をCN2に、CN3をCN4に` against `CN1 to CN4 and CN3 to CN2`. `RX-200のM6は10N・m、M8は25N・mです。` passes against `M6 takes 25 N·m and M8 takes 10 N·m on the RX-200.`
- **A value that's taken for a line's number.** `(101) 過負荷` passes against `(110) Overload`, `警告1234：過負荷です。` against `WARNING 1243: Overload.`, and the plain line `2.5 M4ボルト` against `5.2 M4 bolt`.
- **Steps.** One can be dropped unseen from an HTML `<ol>`, or if it begins with `ア．`, `一、` or `a.`. Two steps with no values may change places, such as turning off the power and removing the cover, even if the glossary has both terms.
- **More warnings that aren't known.** These can be dropped unseen: `はさまれ注意：`, `レーザ注意：`, `安全上の注意：`, `感電警告：`, `Safety Warning:` and `WARNING–It is hot.` `<p class="warning">` passes against `<p class="caution">`.
- **Axes and directions.** `第1軸` passes against "the sixth axis", and `-Z方向` against "the +Z direction".

## Fixed since
Bugs 1, 3, 4, 10, 11 and 12 have been fixed, and their inputs are in the tests.
