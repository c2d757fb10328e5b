材料
卵 3個
砂糖 70g
サラダ油 30ml
牛乳 50ml
◎薄力粉 70g
◎ベーキングパウダー 小さじ1
作り方
下準備
◎は合わせてふるっておく。オーブンは170℃に予熱しておく。
1. 卵を卵黄と卵白に分ける。
2. ボウルに卵黄と砂糖の1/3量を入れ、白っぽくなるまで泡立て器で混ぜる。
3. サラダ油、牛乳の順に加えてその都度よく混ぜ、◎を加えてさっくり混ぜる。
4. 別のボウルに卵白を入れ、残りの砂糖を3回に分けて加えながら泡立て、メレンゲを作る。
5. 3にメレンゲの1/3を加えて混ぜる。残りのメレンゲも加えて切るように混ぜる。
6. 型に流し入れ、170℃のオーブンで35分焼く。
7. 逆さにして冷まし、型から外す。
