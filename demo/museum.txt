# Eight pictures for one deck. The first ones become the easiest challenges.
# R red, O orange, Y yellow, G green, B blue, P purple, K black, and a period for white.

Heart:
.R..R.
RRRRRR
RRRRRR
RRRRRR
.RRRR.
..RR..

Tree:
BBGGBY
BGGGGB
GGRGGG
BGGGRB
BBKKBB
GGKKGG

House:
BBRRBK
BRRRRK
RRRRRR
YYYYYY
Y.YYPY
YYYYPY

Boat:
..KR..
..KRR.
..KRRR
..K...
OOOOOO
BOOOOB

Smile:
.YYYY.
YKYYKY
YYYYYY
YRYYRY
YYRRYY
.YYYY.

Fish:
BBBBB.
BBOOBB
OBOOOB
OOOOKO
OBOOOB
BBGBBG

Flower:
..PP..
.PYYP.
.PYYP.
..PP..
G.G...
.GGGG.

Duck:
...YY.
...YKO
Y..YY.
YYYYY.
BYYYBB
BBBBBB
