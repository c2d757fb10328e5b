ほっこり肉じゃが

材料（2〜3人分）
牛こま切れ肉　200g
じゃがいも　3個
にんじん　1/2本
玉ねぎ　1個
しらたき　1袋
絹さや　6枚
サラダ油　大さじ1
だし汁　300ml
★しょうゆ　大さじ3
★みりん　大さじ2
★砂糖　大さじ1と1/2

作り方
1. じゃがいもは皮をむいて一口大に切り、水にさらす。にんじんは乱切り、玉ねぎはくし形切りにする。
2. しらたきは下ゆでして食べやすい長さに切る。絹さやは筋を取り、さっとゆでておく。
3. 鍋にサラダ油を熱し、牛肉を炒める。色が変わったらいったん取り出す。
4. 同じ鍋に1としらたきを入れて炒め、全体に油がまわったらだし汁と★の半量を加える。
5. 煮立ったらアクを取り、落とし蓋をして弱火で15分煮る。
6. 牛肉を戻し入れ、残りの★を加えてさらに5分煮る。
7. 器に盛り、絹さやを散らして出来上がり♪
