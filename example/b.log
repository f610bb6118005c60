# flight software 4.2
@100 boot=1 mode=ASCENT valve=shut pitch=1.202
@101 boot=1 mode=ASCENT valve=shut pitch=1.212
@102 boot=1 mode=ASCENT valve=shut pitch=1.222
@103 boot=1 mode=ASCENT valve=shut pitch=1.232
@104 boot=1 mode=ASCENT valve=open pitch=1.242
@105 boot=1 mode=ASCENT valve=open pitch=1.252
@106 boot=1 mode=ASCENT valve=open pitch=1.262
@107 boot=1 mode=ASCENT valve=open pitch=1.272
@108 boot=1 mode=ASCENT valve=open pitch=1.282
@109 boot=1 mode=ASCENT valve=open pitch=1.292
@110 boot=1 mode=ASCENT valve=open pitch=1.302
@111 boot=1 mode=ASCENT valve=open pitch=1.312
