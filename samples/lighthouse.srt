1
00:00:01,000 --> 00:00:03,200
<i>Le phare s'est éteint à minuit.</i>

2
00:00:03,600 --> 00:00:05,400
Personne dans le village ne savait
pourquoi le gardien était parti.

3
00:00:06,000 --> 00:00:08,600
- Tu as la clé ?
- Non, et toi ?

4
00:00:08,200 --> 00:00:10,000
{\an8}ENTRÉE INTERDITE

5
00:00:11,000 --> 00:00:13,500
灯台へ行きましょう。

6
00:00:14,000 --> 00:00:16,000
Đèn đã tắt rồi.

7
00:00:17,000 --> 00:00:18,000
Поднимайтесь осторожно, ступени мокрые.

8
00:00:20,000 --> 00:00:23,000
<b>Regardez !</b> Un bateau.
