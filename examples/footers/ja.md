# 据付

1. 電源を切ります。
2. 安全マニュアルを読みます。

BFP-A3652-C  12

据付説明書  13

警告
安全マニュアルに従い、5kgを超えないでください。
手を入れないでください。
