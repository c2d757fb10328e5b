ハンバーグ
【材料】2人分
合いびき肉 300g
玉ねぎ 1/2個
バター 10g
Ａ卵 1個
Ａパン粉 大さじ4
Ａ牛乳 大さじ2
Ａ塩こしょう 少々
サラダ油 小さじ2
【ソース】
ケチャップ 大さじ3
ウスターソース 大さじ2
赤ワイン 大さじ2
【作り方】
①玉ねぎはみじん切りにし、バターで炒めて冷ましておく。
②ボウルにひき肉と①、Ａを入れて粘りが出るまでよくこねる。
③②を2等分し、空気を抜きながら小判形に整える。
④フライパンに油を中火で熱し、③を並べて焼く。焼き色がついたら裏返し、蓋をして弱火で8分蒸し焼きにする。
⑤竹串を刺して透明な肉汁が出たら、皿に盛る。
⑥空いたフライパンにソースの材料を入れてひと煮立ちさせ、⑤にかける。
