# flight software 4.2
@100 boot=1 mode=ASCENT valve=shut pitch=1.199
@101 boot=1 mode=ASCENT valve=shut pitch=1.209
@102 boot=1 mode=ASCENT valve=shut pitch=1.219
@103 boot=1 mode=ASCENT valve=open pitch=1.229
@104 boot=1 mode=ASCENT valve=open pitch=1.239
@105 boot=1 mode=ASCENT valve=open pitch=1.249
@106 boot=1 mode=ASCENT valve=open pitch=1.259
@0 boot=2 mode=INIT valve=shut pitch=0.000
@1 boot=2 mode=INIT valve=shut pitch=0.000
@110 boot=2 mode=ASCENT valve=open pitch=1.299
@111 boot=2 mode=ASCENT valve=open pitch=1.309
