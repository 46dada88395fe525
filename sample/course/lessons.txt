# TITLE: PATTERNS, in teaching order.
Short a: short-a m s t p n c h d
Short i and o: short-i short-o b f g k l r
Short u and e: short-u short-e j qu v w x y z
Plurals and doubles: -s s-as-z floss ck
Digraphs: sh ch th wh ng nk
Endings: -ed -ing -es
Magic e: long-a long-e long-i long-o long-u
Open syllables: open-e open-o y-as-i
Endings that change a word: doubling drop-e y-to-i
Vowel teams: ai ay ee ea oa igh
Bossy r: ar or er
Kind old words: ind old quiet-b
