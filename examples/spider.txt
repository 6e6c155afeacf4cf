# A spider with eight legs, fangs and an abdomen.
bone1 -
bone2 bone1
bone3 bone2
bone4 bone3
bone5 bone4
bone6 bone3
bone7 bone6
bone8 bone1
bone9 bone8
bone10 bone9
bone11 bone1
bone12 bone11
bone13 bone12
bone14 bone13
bone15 bone14
bone16 bone1
bone17 bone16
bone18 bone17
bone19 bone18
bone20 bone19
bone21 bone1
bone22 bone21
bone23 bone22
bone24 bone23
bone25 bone24
bone26 bone1
bone27 bone26
bone28 bone27
bone29 bone28
bone30 bone29
bone31 bone1
bone32 bone31
bone33 bone32
bone34 bone33
bone35 bone34
bone36 bone1
bone37 bone36
bone38 bone37
bone39 bone38
bone40 bone39
bone41 bone1
bone42 bone41
bone43 bone42
bone44 bone43
bone45 bone44
bone46 bone1
bone47 bone46
bone48 bone47
bone49 bone48
bone50 bone49
