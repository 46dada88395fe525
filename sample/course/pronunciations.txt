# WORD  SOUNDS. Giles is left out, to show an unknown word.
a       AH0
a       EY1
and     AE1 N D
ate     EY1 T
bake    B EY1 K
baked   B EY1 K T
big     B IH1 G
cake    K EY1 K
came    K EY1 M
cried   K R AY1 D
crumb   K R AH1 M
crumbs  K R AH1 M Z
cry     K R AY1
dog     D AO1 G
duck    D AH1 K
ducks   D AH1 K S
fell    F EH1 L
got     G AA1 T
his     HH IH1 Z
hop     HH AA1 P
hopped  HH AA1 P T
in      IH1 N
it      IH1 T
jake    JH EY1 K
jump    JH AH1 M P
jumped  JH AH1 M P T
mud     M AH1 D
on      AA1 N
plum    P L AH1 M
said    S EH1 D
set     S EH1 T
six     S IH1 K S
step    S T EH1 P
stop    S T AA1 P
the     DH AH0
then    DH EH1 N
up      AH1 P
wind    W IH1 N D
wind    W AY1 N D
