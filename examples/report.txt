examples/ja.md:13: [WARNING] アームの下に入らないでください。
examples/en.md:15: (nothing, before this)
  ! no counterpart for the Japanese WARNING

examples/ja.md:15: [CAUTION] 運転直後のモータは８０℃を超えることがあります。
examples/en.md:15: [NOTICE] The motors can exceed 176°F just after operation.
  ! severity: 注意 (CAUTION) in Japanese, but NOTICE in English

examples/ja.md:31: [step 1] エア圧を０．５ＭＰａ以下に下げます。
examples/en.md:31: [step 1] Reduce the air pressure to 500 kPa or more.
  ! pressure: at most 0.5 MPa in Japanese, but at least 500 kPa (= 0.5 MPa) in English

examples/ja.md:34: [step 4] 古いグリースを拭き取ります。
examples/en.md:34: (nothing, before this)
  ! no counterpart for the Japanese step 4

examples/ja.md:36: [step 6] ボルトを１２．５Ｎ・ｍで締め付けます。
examples/en.md:35: [step 5] Tighten the bolts to 15.2 N·m.
  ! torque: 12.5 N·m in Japanese, but 15.2 N·m in English

Compared 24 passages: problems in 5.
