# 配線

電線は2mm²以上です。

ボルトを12.5N・mで締めます。
