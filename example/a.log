# flight software 4.2
@100 boot=1 mode=ASCENT valve=shut pitch=1.200
@101 boot=1 mode=ASCENT valve=shut pitch=1.210
@102 boot=1 mode=ASCENT valve=shut pitch=1.220
@103 boot=1 mode=ASCENT valve=open pitch=1.230
@104 boot=1 mode=ASCENT valve=open pitch=1.240
@105 boot=1 mode=ASCENT valve=open pitch=1.250
@106 boot=1 mode=ASCENT valve=open pitch=1.260
@107 boot=1 mode=ASCENT valve=open pitch=1.270
@108 boot=1 mode=ASCENT valve=open pitch=1.280
@109 boot=1 mode=ASCENT valve=open pitch=1.290
@110 boot=1 mode=ASCENT valve=open pitch=1.300
@111 boot=1 mode=ASCENT valve=open pitch=1.310
