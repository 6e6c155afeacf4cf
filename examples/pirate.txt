# A pirate with a hook, a peg leg and a sword.
bone1 -
bone2 bone1
bone3 bone2
bone4 bone3
bone5 bone4
bone6 bone5
bone7 bone6
bone8 bone1
bone9 bone8
bone10 bone9
bone11 bone10
bone12 bone1
bone13 bone12
bone14 bone13
bone15 bone4
bone16 bone15
bone17 bone16
bone18 bone17
bone19 bone18
bone20 bone19
bone21 bone20
bone22 bone18
bone23 bone22
bone24 bone23
bone25 bone18
bone26 bone25
bone27 bone26
bone28 bone18
bone29 bone28
bone30 bone29
bone31 bone18
bone32 bone31
bone33 bone32
bone34 bone18
bone35 bone4
bone36 bone35
bone37 bone36
bone38 bone37
bone39 bone38
