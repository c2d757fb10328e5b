# A dictionary to start from. README.md explains each section.

[foods]
玉ねぎ 玉葱 たまねぎ タマネギ 玉ネギ 新玉ねぎ
長ねぎ 長ネギ 長葱 白ねぎ 白ネギ
小ねぎ 小ネギ 青ねぎ 青ネギ 万能ねぎ 万能ネギ 細ねぎ
にんじん 人参 ニンジン
じゃがいも じゃが芋 ジャガイモ
さつまいも さつま芋 サツマイモ
里芋 里いも さといも
大根 だいこん
ごぼう ゴボウ
れんこん 蓮根 レンコン
キャベツ きゃべつ
白菜
レタス
ほうれん草 ほうれんそう ホウレン草
小松菜
にら ニラ
もやし
ピーマン
パプリカ
なす ナス 茄子
きゅうり キュウリ 胡瓜
トマト
ミニトマト プチトマト
トマト缶 ホールトマト カットトマト
かぼちゃ カボチャ 南瓜
ブロッコリー
絹さや きぬさや
いんげん インゲン さやいんげん
枝豆
コーン
しいたけ 椎茸 シイタケ
干ししいたけ 干し椎茸
しめじ シメジ
えのき えのきだけ エノキ
三つ葉 みつば
大葉 青じそ しそ
パセリ
レモン
いちご 苺 イチゴ
りんご リンゴ
バナナ
豚肉 豚バラ肉 豚バラ 豚こま肉 豚こま 豚こま切れ肉 豚ロース肉 豚ロース 豚薄切り肉 豚バラ薄切り肉
牛肉 牛こま肉 牛こま切れ肉 牛薄切り肉
鶏肉 鶏もも肉 鶏モモ肉 鶏むね肉 鶏胸肉 とり肉 もも肉 むね肉
ひき肉 挽き肉 挽肉 合いびき肉 合い挽き肉 合挽き肉 豚ひき肉 鶏ひき肉
ベーコン
ハム
ウインナー ソーセージ
鮭 さけ サケ 生鮭
ぶり ブリ
さば サバ 鯖
えび エビ 海老 むきえび
あさり アサリ
ツナ ツナ缶
卵 玉子 たまご タマゴ 全卵 溶き卵 ゆで卵
卵黄 黄身
卵白 白身
豆腐 とうふ 木綿豆腐 絹ごし豆腐 絹豆腐
油揚げ
厚揚げ
こんにゃく コンニャク
しらたき 糸こんにゃく
わかめ ワカメ 乾燥わかめ
ひじき
のり 海苔 焼きのり
チーズ ピザ用チーズ
クリームチーズ
米 お米
ご飯 ごはん 御飯
パスタ スパゲッティ スパゲティ
うどん
そば
中華麺
食パン パン

[seasonings]
しょうゆ 醤油 しょう油 お醤油 濃口しょうゆ
薄口しょうゆ 薄口醤油
みりん 味醂 本みりん
酒 料理酒 お酒 日本酒
砂糖 お砂糖 上白糖 さとう
グラニュー糖
粉糖 粉砂糖
はちみつ 蜂蜜 ハチミツ
塩 お塩
こしょう 胡椒 コショウ
黒こしょう 黒胡椒 ブラックペッパー
酢 お酢 米酢
味噌 みそ お味噌
だし だし汁 出汁
だしの素 和風だし 顆粒だし 和風だしの素
めんつゆ
ポン酢
コンソメ
鶏がらスープの素 鶏ガラスープの素
ケチャップ トマトケチャップ
マヨネーズ マヨ
ウスターソース
中濃ソース
オイスターソース
豆板醤
カレールー カレールウ ルー ルウ
カレー粉
ナツメグ
七味 七味唐辛子
サラダ油
揚げ油
ごま油 胡麻油 ゴマ油
オリーブオイル オリーブ油
バター 無塩バター
牛乳 ミルク
生クリーム
ヨーグルト
白ワイン
赤ワイン
レモン汁
にんにく ニンニク おろしにんにく
しょうが 生姜 ショウガ おろししょうが おろし生姜
ごま 白ごま ゴマ 胡麻 いりごま すりごま
かつお節 鰹節 かつおぶし
薄力粉 小麦粉
強力粉
片栗粉
パン粉
ベーキングパウダー
ココア ココアパウダー
ゼラチン 粉ゼラチン
バニラエッセンス

[steeped]
昆布 こんぶ だし昆布
ローリエ
赤唐辛子 鷹の爪 唐辛子

[staples]
水 お水 冷水 ぬるま湯 湯 お湯 熱湯
氷 氷水

[families]
野菜: 玉ねぎ 長ねぎ にんじん じゃがいも さつまいも 里芋 大根 ごぼう れんこん キャベツ 白菜 レタス
野菜: ほうれん草 小松菜 にら もやし ピーマン パプリカ なす きゅうり トマト かぼちゃ ブロッコリー
きのこ キノコ きのこ類: しいたけ しめじ えのき
肉 お肉: 豚肉 牛肉 鶏肉 ひき肉
魚: 鮭 ぶり さば
麺 めん: パスタ うどん そば 中華麺
粉類 粉: 薄力粉 強力粉 ベーキングパウダー ココア

[general_names]
ねぎ ネギ 葱: 長ねぎ 小ねぎ
油 オイル: サラダ油 揚げ油 オリーブオイル ごま油
ワイン: 白ワイン 赤ワイン

[parts]
卵: 卵黄 卵白

[mixtures]
タレ たれ
ソース
ドレッシング
合わせ調味料
生地
タネ たね 肉だね
衣
あん 餡
具 具材
スープ
卵液
メレンゲ
クリーム
下味
トッピング

[liquids]
ゆで汁 茹で汁
戻し汁 もどし汁
煮汁
漬け汁 つけ汁
汁 汁気 汁け
水気 水け 水分

[scraps]
脂 余分な油 余分な脂
アク あく 灰汁
皮
種
芯
ヘタ へた
筋 すじ
骨
殻
根元
石づき
ワタ わた 背わた

[pans]
フライパン
鍋 お鍋
小鍋
卵焼き器
炊飯器

[bowls]
ボウル ボール 耐熱ボウル
バット
耐熱容器 耐熱皿 容器 保存容器
ポリ袋 ビニール袋 保存袋 袋
型
天板
ミキサー
すり鉢
ザル ざる

[dishes]
皿 お皿
器
丼 どんぶり
お椀 椀 茶碗
グラス

[actions]
prepare: 切る 刻む むく 剥く 洗う ちぎる 裂く すりおろす おろす つぶす 潰す ほぐす 割る ふるう たたく
prepare: 丸める のばす 伸ばす 広げる 整える 冷ます 冷やす 休ませる 寝かせる 置く 蒸らす なじませる 研ぐ
prepare: みじん切り 薄切り 千切り せん切り 細切り 乱切り くし切り くし形切り 輪切り 小口切り ざく切り
prepare: 角切り いちょう切り 斜め切り 半月切り そぎ切り ささがき 成形 カット 解凍 予熱 用意
prepare: 水にさらす 取る とる 常温に戻す 室温に戻す 粗熱を取る 粗熱をとる ラップをする ラップをかける 火を止める
prepare: 蓋をする ふたをする フタをする 落とし蓋をする 蓋を取る ふたを取る 裏返す ひっくり返す 固める
prepare: おく 外す はずす 刺す 寄せる 弱める 強める 短冊切り 拍子木切り ぶつ切り 粗みじん 粗みじん切り
prepare: 切り込みを入れる 火からおろす 空気を抜く 冷蔵庫に入れる
divide: 分ける 等分 小分け
put: 入れる 移す 並べる 流す 流し入れる 流し込む 注ぐ 敷く 割り入れる 詰める 漬ける 浸す 漬け込む
add: 加える 足す 戻す 戻し入れる 回し入れる 溶き入れる ふるい入れる 投入 味付け 味つけ
add: 味を調える 味をととのえる 味を整える とろみをつける
top: かける 回しかける ふる 振る ふりかける まぶす のせる 乗せる 散らす ちらす 添える 飾る 塗る つける
top: からめる 絡める もみ込む 揉み込む 包む 巻く はさむ 垂らす 下味をつける 衣をつける
mix: 混ぜる まぜる 合わせる 混ぜ合わせる かき混ぜる 混ぜ込む こねる 練る 和える あえる もむ 揉む
beat: 溶く 溶きほぐす 泡立てる 溶かす
cook: 焼く 炒める 炒め合わせる 煮る 煮込む 煮詰める 煮立てる 煮立たせる ゆでる 茹でる 揚げる 蒸す 炊く
cook: ひく 熱する 温める 沸かす 沸騰させる 加熱 蒸し焼き 下ゆで 火にかける 火を通す 焼き色をつける
cook: 弱火にかける 中火にかける 強火にかける ひと煮立ちさせる 固ゆで 塩ゆで 素揚げ 炒る
make: 作る
set_aside: 取り出す とり出す 取っておく とっておく 取り分ける 取り置く 残す よける 引き上げる
drain: 水を切る 水気を切る 水気をきる 湯を切る 油を切る 汁気を切る 水切り 湯切り 水気を絞る 水気をしぼる
drain: ザルにあげる ザルに上げる ざるにあげる ざるに上げる 拭く 拭き取る ふき取る ゆでこぼす 洗い流す
discard: 捨てる すてる 取り除く 除く 切り落とす
store: 保存する 冷凍する 冷凍保存する 冷蔵保存する
serve: 盛る 盛り付ける 盛りつける よそう 完成 出来上がり できあがり 出来上がる いただく 食べる

[portions]
1: 全量
1/2: 半量 半分 一方 片方
1/3: 三分の一
2/3: 三分の二
1/4: 四分の一
rest: 残り のこり 残った 余った 残りの分 もう一方
a_little: 少々 少量 少し 一部 ひとつまみ
to_taste: 適量 適宜 お好みで お好み 好みで

[units]
ml cc
小さじ 小匙: 5 ml
大さじ 大匙: 15 ml
カップ: 200 ml
l リットル: 1000 ml
g グラム
kg: 1000 g
個 コ つ
本
枚
片 かけ
丁
束
株
切れ
杯
尾
玉
合
缶
パック
袋

[other_units]
分 分間 秒 秒間 時間 日 日間 週間 ヶ月 か月 カ月 回 cm センチ mm ミリ ℃ 度 w ワット 人分

[fillers]
弱火 中火 強火 弱めの中火 強めの中火 とろ火 余熱 火 レンジ 電子レンジ オーブン トースター グリル 冷蔵庫 冷凍庫
ラップ キッチンペーパー 泡立て器 ハンドミキサー ゴムベラ ヘラ 箸 菜箸 フォーク 包丁 手 湯せん
よく 軽く さっと ざっと さっくり しっかり ざっくり ゆっくり じっくり 手早く こんがり ふんわり そっと
細かく 薄く 粗く 小さく 大きめ 小さめ 均等 均一 たっぷり まんべんなく カリッと 少しずつ 一気 数回
まず 次 最後 仕上げ さらに 再び 再度 一度 いったん 一旦 そのまま あらかじめ すぐ 先 各 その都度 ともに
約 ほど 程 程度 くらい ぐらい 位 一緒 順に 順番に 途中 時々 しばらく 一晩 だけ
一口大 ひと口大 食べやすい大きさ 食べやすい長さ 食べやすく 大きさ 長さ 厚さ 幅 角 形 小判形 小房 縦 横
逆さ 空いた 竹串 かぶるくらい ひたひた 強め 弱め
両面 片面 表面 皮目 全体 上 下 中 周り 真ん中 色 焼き色 香り 飾り用 仕上げ用 熱いうち 温かい 冷たい
