# Notes

## Open questions
- What format are the manuals in? The spec doesn't say. They're read as UTF-8 Markdown or plain text.
- Does a rounding allowance also cover two values in the same unit, such as 24.5 N·m and 25 N·m? Today it does.
- Is 注記 a NOTICE or just a note? House styles differ. It's ordinary text unless the glossary says `注記 = NOTICE`.

## Rules that must always hold
1. Two quantities agree only if they're exactly equal after unit conversion, or differ by no more than an allowance that I declared.
2. An upper limit never matches a lower limit, even with the same number.
3. Every warning, in either manual, is paired with one warning of the same severity, or is reported.
4. Every step, in either manual, is paired with one step, or is reported.
5. A quantity or a part code that the paired passage doesn't repeat is reported.
6. No passage is skipped or used twice, however the sentences split or merge.
7. A number means the same however it's written: ２５, 二十五, 25 or twenty-five.
