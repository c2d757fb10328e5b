材料
じゃがいも 3個
きゅうり 1本
ハム 4枚
卵 1個
塩 小さじ1/4
酢 小さじ2
マヨネーズ 大さじ4
黒こしょう 少々
作り方
1. じゃがいもは皮をむいて4等分に切り、鍋に入れてかぶるくらいの水を注ぎ、やわらかくなるまでゆでる。
2. 湯を捨てて熱いうちにつぶし、酢を混ぜて冷ます。
3. きゅうりは薄切りにして塩をふり、5分おいて水気を絞る。ハムは短冊切りにする。
4. 卵は固ゆでにして殻をむき、粗く刻む。
5. 2に3、4、マヨネーズを加えて和え、黒こしょうで味を調える。
