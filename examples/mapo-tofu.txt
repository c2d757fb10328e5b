材料 (2人分)
木綿豆腐 1丁
豚ひき肉 150g
長ねぎ 1/2本
にんにく 1片
しょうが 1片
豆板醤 小さじ1
ごま油 大さじ1
●水 150cc
●鶏ガラスープの素 小さじ1
●しょうゆ 大さじ1
●甜麺醤 大さじ1
○片栗粉 大さじ1
○水 大さじ2
作り方
1. 豆腐は2cm角に切り、塩（分量外）を入れた熱湯で2分ゆでてザルにあげる。
2. ねぎ、にんにく、しょうがはみじん切りにする。●と○はそれぞれ混ぜ合わせておく。
3. フライパンにごま油、にんにく、しょうがを入れて弱火にかけ、香りが立ったらひき肉を加えて炒める。
4. 豆板醤を加えて炒め、●と豆腐を加えて3分ほど煮る。
5. ねぎを加え、一度火を止めて〇を回し入れる。再び火にかけてとろみがついたら器に盛る。
