examples/accepted/ja.md:3: 電線は2mm²以上です。
examples/accepted/en.md:3: The wire is AWG 14 or larger.
  ! number: at least 14 only in English
  ! area: at least 2 mm^2 only in Japanese
  ok: US wire gauge

Compared 3 passages: problems in 1.
