材料
鶏もも肉 150g
玉ねぎ 1/2個
卵 3個
ご飯 2杯
三つ葉 適量
(A)だし汁 100ml
(A)しょうゆ 大さじ2
(A)みりん 大さじ2
作り方
鶏肉はそぎ切りに、玉ねぎは薄切りにする。卵は軽く溶きほぐす。
小鍋に(A)と玉ねぎを入れて中火にかけ、煮立ったら鶏肉を加える。
鶏肉に火が通ったら、溶き卵の2/3量を回し入れ、蓋をして1分煮る。
残りの卵を回し入れて火を止める。
丼にご飯をよそい、4をのせて三つ葉を飾る。
