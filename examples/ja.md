# ＲＸ－２００ 保守マニュアル

2026年4月1日 第3版

## 1. 安全について

本機は六軸の産業用ロボットで、ISO 10218-1に適合しています。作業の前に本書を十分にお読みください。

> **危険：** 通電中はコントローラＲＣ－７の扉を開けないでください。内部にはAC200Vの高電圧部があります。

> **警告：** 電源を切ってから五分以上待ってください。

> **警告：** アームの下に入らないでください。

> **注意：** 運転直後のモータは８０℃を超えることがあります。

## 2. 仕様

最大可搬質量は１０ｋｇです。周囲温度０～４５℃、湿度８５％以下で使用してください。
ティーチング中の速度は毎秒二百五十ミリ以下に制限されます。

| 軸 | 動作範囲 | 最大速度（°/s） |
|---|---|---|
| J1 | ±170° | 250 |
| J2 | −100°〜＋135° | 220 |

## 3. 減速機の交換

減速機は1万2000時間ごと、または三年ごとに交換します。

1. エア圧を０．５ＭＰａ以下に下げます。
2. コネクタＣＮ３を抜きます。
3. 六角穴付きボルト（Ｍ６×２０）四本を外し、カバーを取り外します。
4. 古いグリースを拭き取ります。
5. 新しい減速機ＧＲ－４０Ｅを取り付けます。
6. ボルトを１２．５Ｎ・ｍで締め付けます。
