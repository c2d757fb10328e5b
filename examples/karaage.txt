材料
鶏もも肉 2枚
☆酒 大さじ1
☆醤油 大さじ2
☆おろし生姜 小さじ1
☆おろしにんにく 小さじ1
片栗粉 大さじ4
薄力粉 大さじ2
揚げ油 適量
レモン お好みで
作り方
1
鶏肉は余分な脂を取り除き、一口大に切ります。
2
ポリ袋に鶏肉と☆を入れてよく揉み込み、冷蔵庫で30分ほど置きます。
3
バットに片栗粉と薄力粉を合わせ、汁気を切った鶏肉にまぶします。
4
170℃の油で4〜5分、きつね色になるまで揚げます。
5
油を切ってお皿に盛り付け、お好みでレモンを添えたら完成です！
