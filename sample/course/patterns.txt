# NAME  SPELLING  SOUNDS, and then any conditions. Lines that share a name are taught together.

b b B
c c K
d d D
f f F
g g G
h h HH
j j JH
k k K
l l L
m m M
n n N
p p P
qu qu K W
r r R
s s S
t t T
v v V
w w W
x x K S
y y Y
z z Z

short-a  a    AE
short-e  e    EH
short-i  i    IH
short-o  o    AA
short-o  o    AO      when not before r
short-u  u    AH

s-as-z   s    Z
floss    ff   F
floss    ll   L
floss    ss   S
floss    zz   Z
ck       ck   K
sh       sh   SH
ch       ch   CH
th       th   TH
th       th   DH
wh       wh   W
ng       ng   NG
nk       nk   NG K

long-a   a_e  EY
long-e   e_e  IY
long-i   i_e  AY
long-o   o_e  OW
long-u   u_e  UW
long-u   u_e  Y UW

open-e   e    IY
open-o   o    OW
y-as-i   y    AY
ai       ai   EY
ay       ay   EY
ee       ee   IY
ea       ea   IY
oa       oa   OW
igh      igh  AY
ar       ar   AA R
or       or   AO R
er       er   ER
ind      ind  AY N D
old      old  OW L D
quiet-b  b    silent  when after m, before [end]

-s    -s    S
-s    -s    Z
-s    -'s   S
-s    -'s   Z
-es   -es   IH Z
-es   -es   AH Z
-es   -es   Z
-ed   -ed   T
-ed   -ed   D
-ed   -ed   IH D
-ed   -ed   AH D
-ing  -ing  IH NG
