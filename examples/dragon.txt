# A dragon with wings, claws, horns and a long tail.
bone1 -
bone2 bone1
bone3 bone2
bone4 bone3
bone5 bone4
bone6 bone5
bone7 bone6
bone8 bone7
bone9 bone8
bone10 bone9
bone11 bone10
bone12 bone11
bone13 bone12
bone14 bone11
bone15 bone11
bone16 bone15
bone17 bone16
bone18 bone11
bone19 bone11
bone20 bone19
bone21 bone20
bone22 bone2
bone23 bone22
bone24 bone23
bone25 bone24
bone26 bone25
bone27 bone26
bone28 bone27
bone29 bone28
bone30 bone29
bone31 bone29
bone32 bone31
bone33 bone29
bone34 bone33
bone35 bone2
bone36 bone35
bone37 bone36
bone38 bone37
bone39 bone38
bone40 bone39
bone41 bone38
bone42 bone41
bone43 bone38
bone44 bone43
bone45 bone2
bone46 bone45
bone47 bone46
bone48 bone47
bone49 bone48
bone50 bone49
bone51 bone48
bone52 bone51
bone53 bone48
bone54 bone53
bone55 bone6
bone56 bone55
bone57 bone56
bone58 bone57
bone59 bone58
bone60 bone59
bone61 bone58
bone62 bone61
bone63 bone62
bone64 bone58
bone65 bone64
bone66 bone65
bone67 bone6
bone68 bone67
bone69 bone68
bone70 bone69
bone71 bone70
bone72 bone71
bone73 bone70
bone74 bone73
bone75 bone74
bone76 bone70
bone77 bone76
bone78 bone77
bone79 bone6
bone80 bone79
bone81 bone80
bone82 bone81
bone83 bone82
bone84 bone83
bone85 bone84
bone86 bone85
bone87 bone86
bone88 bone87
bone89 bone84
bone90 bone89
bone91 bone90
bone92 bone91
bone93 bone92
bone94 bone84
bone95 bone94
bone96 bone95
bone97 bone96
bone98 bone97
bone99 bone98
bone100 bone6
bone101 bone100
bone102 bone101
bone103 bone102
bone104 bone103
bone105 bone104
bone106 bone105
bone107 bone106
bone108 bone107
bone109 bone108
bone110 bone105
bone111 bone110
bone112 bone111
bone113 bone112
bone114 bone113
bone115 bone105
bone116 bone115
bone117 bone116
bone118 bone117
bone119 bone118
bone120 bone119
