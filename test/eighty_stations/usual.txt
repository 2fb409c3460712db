[plan]
1 | W1 | T0, T1, T2, T3
2 | W2 | T4, T5, T6, T7
3 | W3 | T8, T9, T10, T11
4 | W4 | T12, T13, T14, T15
5 | W5, Lan | T16, T17
6 | W6 | T18, T19, T20, T21
7 | W7 | T22, T23, T24, T25
8 | W8 | T26, T27, T28, T29
9 | W9 | T30, T31, T32, T33
10 | W10 | T34, T35, T36, T37
11 | W11 | T38, T39, T40, T41
12 | W12 | T42, T43, T44, T45
13 | W13 | T46, T47, T48, T49
14 | W14 | T50, T51, T52, T53
15 | W15 | T54, T55, T56, T57
16 | W16 | T58, T59, T60, T61
17 | W17 | T62, T63, T64, T65
18 | W18 | T66, T67, T68, T69
19 | W19 | T70, T71, T72, T73
20 | W20 | T74, T75, T76, T77
21 | W21 | T78, T79, T80, T81
22 | W22 | T82, T83, T84, T85
23 | W23 | T86, T87, T88, T89
24 | W24 | T90, T91, T92, T93
25 | W25 | T94, T95, T96, T97
26 | W26 | T98, T99, T100, T101
27 | W27 | T102, T103, T104, T105
28 | W28 | T106, T107, T108, T109
29 | W29 | T110, T111, T112, T113
30 | W30 | T114, T115, T116, T117
31 | W31 | T118, T119, T120, T121
32 | W32 | T122, T123, T124, T125
33 | W33 | T126, T127, T128, T129
34 | W34 | T130, T131, T132, T133
35 | W35 | T134, T135, T136, T137
36 | W36 | T138, T139, T140, T141
37 | W37 | T142, T143, T144, T145
38 | W38 | T146, T147, T148, T149
39 | W39 | T150, T151, T152, T153
40 | W40 | T154, T155, T156, T157
41 | W41 | T158, T159, T160, T161
42 | W42 | T162, T163, T164, T165
43 | W43 | T166, T167, T168, T169
44 | W44 | T170, T171, T172, T173
45 | W45 | T174, T175, T176, T177
46 | W46 | T178, T179, T180, T181
47 | W47 | T182, T183, T184, T185
48 | W48 | T186, T187, T188, T189
49 | W49 | T190, T191, T192, T193
50 | W50 | T194, T195, T196, T197
51 | W51 | T198, T199, T200, T201
52 | W52 | T202, T203, T204, T205
53 | W53 | T206, T207, T208, T209
54 | W54 | T210, T211, T212, T213
55 | W55 | T214, T215, T216, T217
56 | W56 | T218, T219, T220, T221
57 | W57 | T222, T223, T224, T225
58 | W58 | T226, T227, T228, T229
59 | W59 | T230, T231, T232, T233
60 | W60 | T234, T235, T236, T237
61 | W61 | T238, T239, T240, T241
62 | W62 | T242, T243, T244, T245
63 | W63 | T246, T247, T248, T249
64 | W64 | T250, T251, T252, T253
65 | W65 | T254, T255, T256, T257
66 | W66 | T258, T259, T260, T261
67 | W67 | T262, T263, T264, T265
68 | W68 | T266, T267, T268, T269
69 | W69 | T270, T271, T272, T273
70 | W70 | T274, T275, T276, T277
71 | W71 | T278, T279, T280, T281
72 | W72 | T282, T283, T284, T285
73 | W73 | T286, T287, T288, T289
74 | W74 | T290, T291, T292, T293
75 | W75 | T294, T295, T296, T297
76 | W76 | T298, T299, T300, T301
77 | W77 | T302, T303, T304, T305
78 | W78 | T306, T307, T308, T309
79 | W79 | T310, T311, T312, T313
80 | W80 | T314, T315, T316, T317
