[line]
shape | straight
benches | 80
walk | 0.80
cross | 0.00
crew | 2
[equipment]
M3 | 1, 1
M7 | 2, 2
M13 | 4, 4
M16 | 5, 5
M17 | 5, 5
M18 | 6, 6
M19 | 6, 6
M20 | 6, 6
M21 | 6, 6
M22 | 7, 7
M23 | 7, 7
M24 | 7, 7
M29 | 8, 8
M30 | 9, 9
M31 | 9, 9
M34 | 10, 10
M35 | 10, 10
M37 | 10, 10
M40 | 11, 11
M46 | 13, 13
M47 | 13, 13
M49 | 13, 13
M50 | 14, 14
M51 | 14, 14
M55 | 15, 15
M59 | 16, 16
M68 | 18, 18
M71 | 19, 19
M72 | 19, 19
M80 | 21, 21
M82 | 22, 22
M92 | 24, 24
M95 | 25, 25
M99 | 26, 26
M105 | 27, 27
M110 | 29, 29
M115 | 30, 30
M120 | 31, 31
M121 | 31, 31
M124 | 32, 32
M125 | 32, 32
M128 | 33, 33
M129 | 33, 33
M131 | 34, 34
M142 | 37, 37
M145 | 37, 37
M155 | 40, 40
M156 | 40, 40
M157 | 40, 40
M160 | 41, 41
M161 | 41, 41
M162 | 42, 42
M171 | 44, 44
M173 | 44, 44
M174 | 45, 45
M175 | 45, 45
M176 | 45, 45
M178 | 46, 46
M182 | 47, 47
M183 | 47, 47
M184 | 47, 47
M185 | 47, 47
M186 | 48, 48
M188 | 48, 48
M189 | 48, 48
M190 | 49, 49
M195 | 50, 50
M196 | 50, 50
M200 | 51, 51
M201 | 51, 51
M202 | 52, 52
M203 | 52, 52
M206 | 53, 53
M207 | 53, 53
M213 | 54, 54
M216 | 55, 55
M218 | 56, 56
M219 | 56, 56
M223 | 57, 57
M227 | 58, 58
M228 | 58, 58
M230 | 59, 59
M232 | 59, 59
M235 | 60, 60
M238 | 61, 61
M242 | 62, 62
M243 | 62, 62
M245 | 62, 62
M249 | 63, 63
M250 | 64, 64
M252 | 64, 64
M254 | 65, 65
M257 | 65, 65
M258 | 66, 66
M259 | 66, 66
M263 | 67, 67
M264 | 67, 67
M267 | 68, 68
M272 | 69, 69
M273 | 69, 69
M274 | 70, 70
M277 | 70, 70
M278 | 71, 71
M281 | 71, 71
M283 | 72, 72
M284 | 72, 72
M285 | 72, 72
M286 | 73, 73
M292 | 74, 74
M295 | 75, 75
M296 | 75, 75
M297 | 75, 75
M299 | 76, 76
M300 | 76, 76
M302 | 77, 77
M303 | 77, 77
M304 | 77, 77
M307 | 78, 78
M308 | 78, 78
M313 | 79, 79
M316 | 80, 80
[tasks]
T0 | do | 2.00 |  | s4 | 
T1 | do | 4.00 | T0 | s18, s4 | 
T2 | do | 6.00 | T0, T1 | s18 | 
T3 | do | 8.00 | T0, T2 | s18 | M3
T4 | do | 2.00 | T0, T3 |  | 
T5 | do | 4.00 | T1, T4 | s17 | 
T6 | do | 6.00 | T0, T2 |  | 
T7 | do | 8.00 | T0, T1 |  | M7
T8 | do | 2.00 | T3, T4 | s10 | 
T9 | do | 4.00 | T1, T7 |  | 
T10 | do | 6.00 | T4, T7 |  | 
T11 | do | 8.00 | T4, T8 |  | 
T12 | do | 2.00 | T11, T4 | s16 | 
T13 | do | 4.00 | T11, T7 | s12, s16 | M13
T14 | do | 6.00 | T9 | s12 | 
T15 | do | 8.00 | T12, T14 |  | 
T16 | do | 30.00 | T11, T14 |  | M16
T17 | do | 10.00 | T12, T15 | s12 | M17
T18 | do | 2.00 | T10, T13 |  | M18
T19 | do | 4.00 | T12, T15 | s17 | M19
T20 | do | 6.00 | T12, T19 | s17 | M20
T21 | do | 8.00 | T14, T15 | s17, s19 | M21
T22 | do | 2.00 | T19, T21 | s5 | M22
T23 | do | 4.00 | T20, T21 | s5 | M23
T24 | do | 6.00 | T19, T22 | s5 | M24
T25 | do | 8.00 | T17, T19 | s5 | 
T26 | do | 2.00 | T21, T25 | s17 | 
T27 | do | 4.00 | T24, T25 | s13, s17 | 
T28 | do | 6.00 | T20, T24 | s13, s17 | 
T29 | do | 8.00 | T23, T25 | s17 | M29
T30 | do | 2.00 | T22, T24 | s1, s18 | M30
T31 | do | 4.00 | T26, T29 |  | M31
T32 | do | 6.00 | T24, T31 | s1 | 
T33 | do | 8.00 | T25, T27 | s1, s18 | 
T34 | do | 2.00 | T27, T30 |  | M34
T35 | do | 4.00 | T30, T34 | s10, s4 | M35
T36 | do | 6.00 | T30, T31 | s10, s4 | 
T37 | do | 8.00 | T33, T34 | s10, s4 | M37
T38 | do | 2.00 | T30, T35 | s15 | 
T39 | do | 4.00 | T33 | s19 | 
T40 | do | 6.00 | T33, T38 | s15 | M40
T41 | do | 8.00 | T37, T38 |  | 
T42 | do | 2.00 | T34, T38 | s8 | 
T43 | do | 4.00 | T35, T38 | s14 | 
T44 | do | 6.00 | T37, T43 | s14, s8 | 
T45 | do | 8.00 | T38, T43 | s8 | 
T46 | do | 2.00 | T39, T43 | s17, s9 | M46
T47 | do | 4.00 | T43, T44 | s17 | M47
T48 | do | 6.00 | T45, T47 | s17, s9 | 
T49 | do | 8.00 | T46, T48 | s9 | M49
T50 | do | 2.00 | T43, T49 | s7 | M50
T51 | do | 4.00 | T46, T49 | s11 | M51
T52 | do | 6.00 | T47, T48 | s7 | 
T53 | do | 8.00 | T46, T48 | s7 | 
T54 | do | 2.00 | T46 | s8 | 
T55 | do | 4.00 | T48, T49 |  | M55
T56 | do | 6.00 | T50 |  | 
T57 | do | 8.00 | T53, T54 | s8 | 
T58 | do | 2.00 | T50, T55 |  | 
T59 | do | 4.00 | T53, T54 | s9 | M59
T60 | do | 6.00 | T55, T56 |  | 
T61 | do | 8.00 | T57, T59 |  | 
T62 | do | 2.00 | T54, T61 |  | 
T63 | do | 4.00 | T55 |  | 
T64 | do | 6.00 | T58, T60 | s10 | 
T65 | do | 8.00 | T58, T59 | s10, s12 | 
T66 | do | 2.00 | T63, T65 |  | 
T67 | do | 4.00 | T63, T64 | s14 | 
T68 | do | 6.00 | T62, T65 |  | M68
T69 | do | 8.00 | T65 | s14 | 
T70 | do | 2.00 | T64, T68 | s14 | 
T71 | do | 4.00 | T63, T70 |  | M71
T72 | do | 6.00 | T64, T66 | s2 | M72
T73 | do | 8.00 | T66, T69 | s2 | 
T74 | do | 2.00 | T72 | s19 | 
T75 | do | 4.00 | T70, T74 | s19 | 
T76 | do | 6.00 | T69, T72 | s19, s2 | 
T77 | do | 8.00 | T72, T76 | s2 | 
T78 | do | 2.00 | T72, T74 | s8 | 
T79 | do | 4.00 | T75, T78 |  | 
T80 | do | 6.00 | T77, T79 | s8 | M80
T81 | do | 8.00 | T76, T79 | s7, s8 | 
T82 | do | 2.00 | T75, T76 |  | M82
T83 | do | 4.00 | T80 | s3 | 
T84 | do | 6.00 | T80, T82 | s3 | 
T85 | do | 8.00 | T78, T83 | s3 | 
T86 | do | 2.00 | T82, T84 |  | 
T87 | do | 4.00 | T82, T84 |  | 
T88 | do | 6.00 | T85, T86 |  | 
T89 | do | 8.00 | T82, T88 | s16 | 
T90 | do | 2.00 | T86, T88 |  | 
T91 | do | 4.00 | T83, T88 |  | 
T92 | do | 6.00 | T86, T88 | s0 | M92
T93 | do | 8.00 | T85, T89 |  | 
T94 | do | 2.00 | T88 |  | 
T95 | do | 4.00 | T90, T91 | s2 | M95
T96 | do | 6.00 | T89 |  | 
T97 | do | 8.00 | T89, T96 | s11 | 
T98 | do | 2.00 | T96 | s17 | 
T99 | do | 4.00 | T94, T96 | s17 | M99
T100 | do | 6.00 | T92, T98 | s17 | 
T101 | do | 8.00 | T96, T97 | s17 | 
T102 | do | 2.00 | T101, T96 | s14, s18 | 
T103 | do | 4.00 | T100, T99 | s14 | 
T104 | do | 6.00 | T100, T97 | s14, s18 | 
T105 | do | 8.00 | T98, T99 | s18 | M105
T106 | do | 2.00 | T103, T105 | s1 | 
T107 | do | 4.00 | T100, T101 | s1, s6 | 
T108 | do | 6.00 | T102, T103 | s1, s6 | 
T109 | do | 8.00 | T104, T107 | s1 | 
T110 | do | 2.00 | T102 | s6 | M110
T111 | do | 4.00 | T106, T107 | s3 | 
T112 | do | 6.00 | T104, T106 | s3, s6 | 
T113 | do | 8.00 | T105, T111 | s3, s6 | 
T114 | do | 2.00 | T106, T108 |  | 
T115 | do | 4.00 | T107, T110 | s0 | M115
T116 | do | 6.00 | T111, T115 | s9 | 
T117 | do | 8.00 | T112 | s9 | 
T118 | do | 2.00 | T110, T115 |  | 
T119 | do | 4.00 | T112, T117 |  | 
T120 | do | 6.00 | T113, T116 | s11, s13 | M120
T121 | do | 8.00 | T116, T119 | s13 | M121
T122 | do | 2.00 | T115, T119 | s16 | 
T123 | do | 4.00 | T117, T121 |  | 
T124 | do | 6.00 | T117, T120 | s15, s16 | M124
T125 | do | 8.00 | T117, T123 | s15 | M125
T126 | do | 2.00 | T121, T124 | s3 | 
T127 | do | 4.00 | T125, T126 | s12 | 
T128 | do | 6.00 | T120, T124 | s3 | M128
T129 | do | 8.00 | T122, T126 | s3 | M129
T130 | do | 2.00 | T126, T127 | s17, s9 | 
T131 | do | 4.00 | T123, T124 | s9 | M131
T132 | do | 6.00 | T125, T129 | s17 | 
T133 | do | 8.00 | T130, T131 |  | 
T134 | do | 2.00 | T130, T133 |  | 
T135 | do | 4.00 | T132 |  | 
T136 | do | 6.00 | T128, T130 | s1 | 
T137 | do | 8.00 | T130, T131 |  | 
T138 | do | 2.00 | T133, T134 | s3 | 
T139 | do | 4.00 | T132, T134 | s17 | 
T140 | do | 6.00 | T132, T137 |  | 
T141 | do | 8.00 | T136 |  | 
T142 | do | 2.00 | T135, T141 |  | M142
T143 | do | 4.00 | T135, T138 |  | 
T144 | do | 6.00 | T137, T143 |  | 
T145 | do | 8.00 | T137, T143 | s13 | M145
T146 | do | 2.00 | T142, T143 |  | 
T147 | do | 4.00 | T143, T145 |  | 
T148 | do | 6.00 | T144, T146 | s0 | 
T149 | do | 8.00 | T143 | s0, s9 | 
T150 | do | 2.00 | T146, T148 |  | 
T151 | do | 4.00 | T144 | s1 | 
T152 | do | 6.00 | T149, T151 | s1 | 
T153 | do | 8.00 | T150, T152 | s1, s18 | 
T154 | do | 2.00 | T150, T152 | s11 | 
T155 | do | 4.00 | T151, T153 | s8 | M155
T156 | do | 6.00 | T154, T155 | s11 | M156
T157 | do | 8.00 | T151, T152 | s11 | M157
T158 | do | 2.00 | T151, T156 |  | 
T159 | do | 4.00 | T156, T157 | s3 | 
T160 | do | 6.00 | T153, T158 |  | M160
T161 | do | 8.00 | T153, T156 | s12 | M161
T162 | do | 2.00 | T155, T160 |  | M162
T163 | do | 4.00 | T157, T158 |  | 
T164 | do | 6.00 | T160, T163 |  | 
T165 | do | 8.00 | T162, T164 | s14 | 
T166 | do | 2.00 | T159, T162 | s11, s8 | 
T167 | do | 4.00 | T161, T165 | s11, s8 | 
T168 | do | 6.00 | T160, T162 | s8 | 
T169 | do | 8.00 | T165 |  | 
T170 | do | 2.00 | T164, T169 | s10, s7 | 
T171 | do | 4.00 | T166, T168 |  | M171
T172 | do | 6.00 | T166, T168 | s7 | 
T173 | do | 8.00 | T165, T167 | s10 | M173
T174 | do | 2.00 | T166 |  | M174
T175 | do | 4.00 | T170, T171 |  | M175
T176 | do | 6.00 | T168, T174 | s18, s9 | M176
T177 | do | 8.00 | T169, T171 | s18, s9 | 
T178 | do | 2.00 | T170, T175 | s10, s9 | M178
T179 | do | 4.00 | T172, T174 | s10 | 
T180 | do | 6.00 | T173, T177 | s9 | 
T181 | do | 8.00 | T175, T177 |  | 
T182 | do | 2.00 | T177, T178 |  | M182
T183 | do | 4.00 | T176, T177 | s16 | M183
T184 | do | 6.00 | T176, T180 |  | M184
T185 | do | 8.00 | T179, T183 |  | M185
T186 | do | 2.00 | T178, T182 | s11 | M186
T187 | do | 4.00 | T181, T182 |  | 
T188 | do | 6.00 | T184, T185 | s17 | M188
T189 | do | 8.00 | T187, T188 | s17 | M189
T190 | do | 2.00 | T184, T188 |  | M190
T191 | do | 4.00 | T183, T189 |  | 
T192 | do | 6.00 | T190 | s0 | 
T193 | do | 8.00 | T185 |  | 
T194 | do | 2.00 | T191, T193 | s19 | 
T195 | do | 4.00 | T188, T190 | s19 | M195
T196 | do | 6.00 | T188, T193 |  | M196
T197 | do | 8.00 | T189, T195 | s19 | 
T198 | do | 2.00 | T190, T192 | s10, s14 | 
T199 | do | 4.00 | T196, T198 | s14 | 
T200 | do | 6.00 | T195, T199 | s10 | M200
T201 | do | 8.00 | T194, T196 | s10 | M201
T202 | do | 2.00 | T197, T201 | s14 | M202
T203 | do | 4.00 | T199, T202 | s14 | M203
T204 | do | 6.00 | T196, T197 |  | 
T205 | do | 8.00 | T201, T203 | s14 | 
T206 | do | 2.00 | T201, T204 | s8 | M206
T207 | do | 4.00 | T202, T205 |  | M207
T208 | do | 6.00 | T201, T203 |  | 
T209 | do | 8.00 | T203, T207 |  | 
T210 | do | 2.00 | T203, T205 | s1 | 
T211 | do | 4.00 | T203, T209 | s1, s16 | 
T212 | do | 6.00 | T204, T207 | s16 | 
T213 | do | 8.00 | T209, T212 | s16 | M213
T214 | do | 2.00 | T208, T212 |  | 
T215 | do | 4.00 | T211, T214 | s10, s17 | 
T216 | do | 6.00 | T209, T210 | s10 | M216
T217 | do | 8.00 | T213 | s10, s17 | 
T218 | do | 2.00 | T211, T213 |  | M218
T219 | do | 4.00 | T214, T217 |  | M219
T220 | do | 6.00 | T213, T215 | s19 | 
T221 | do | 8.00 | T213 | s19 | 
T222 | do | 2.00 | T217, T220 | s18, s4 | 
T223 | do | 4.00 | T220, T221 | s4 | M223
T224 | do | 6.00 | T218, T221 | s4 | 
T225 | do | 8.00 | T220, T221 | s4 | 
T226 | do | 2.00 | T222, T225 | s18 | 
T227 | do | 4.00 | T221 |  | M227
T228 | do | 6.00 | T223, T226 |  | M228
T229 | do | 8.00 | T224, T227 |  | 
T230 | do | 2.00 | T225, T228 |  | M230
T231 | do | 4.00 | T223, T225 |  | 
T232 | do | 6.00 | T228, T230 |  | M232
T233 | do | 8.00 | T226, T227 | s18, s8 | 
T234 | do | 2.00 | T227, T229 | s15 | 
T235 | do | 4.00 | T230, T234 |  | M235
T236 | do | 6.00 | T233, T234 | s15, s6 | 
T237 | do | 8.00 | T230, T234 |  | 
T238 | do | 2.00 | T230, T231 |  | M238
T239 | do | 4.00 | T235, T237 | s5 | 
T240 | do | 6.00 | T232, T239 | s4, s5 | 
T241 | do | 8.00 | T235, T237 | s5 | 
T242 | do | 2.00 | T234, T235 | s11 | M242
T243 | do | 4.00 | T240 |  | M243
T244 | do | 6.00 | T237, T241 |  | 
T245 | do | 8.00 | T242, T244 |  | M245
T246 | do | 2.00 | T240 |  | 
T247 | do | 4.00 | T244, T245 |  | 
T248 | do | 6.00 | T240, T241 | s10 | 
T249 | do | 8.00 | T245, T247 |  | M249
T250 | do | 2.00 | T244, T246 |  | M250
T251 | do | 4.00 | T244, T247 | s8 | 
T252 | do | 6.00 | T245, T247 | s8 | M252
T253 | do | 8.00 | T245, T247 | s8 | 
T254 | do | 2.00 | T246, T252 | s0 | M254
T255 | do | 4.00 | T248, T249 |  | 
T256 | do | 6.00 | T253, T255 | s0 | 
T257 | do | 8.00 | T249, T252 | s0 | M257
T258 | do | 2.00 | T251, T252 | s17 | M258
T259 | do | 4.00 | T254, T255 | s1 | M259
T260 | do | 6.00 | T253, T255 | s1 | 
T261 | do | 8.00 | T259, T260 | s17 | 
T262 | do | 2.00 | T255, T260 | s18 | 
T263 | do | 4.00 | T262 | s13 | M263
T264 | do | 6.00 | T260, T262 | s13 | M264
T265 | do | 8.00 | T257, T264 | s13 | 
T266 | do | 2.00 | T264 | s15, s6 | 
T267 | do | 4.00 | T259, T263 |  | M267
T268 | do | 6.00 | T260, T265 | s6 | 
T269 | do | 8.00 | T261, T264 | s15 | 
T270 | do | 2.00 | T265, T267 | s2 | 
T271 | do | 4.00 | T267, T268 | s2 | 
T272 | do | 6.00 | T265, T271 |  | M272
T273 | do | 8.00 | T265, T268 | s4 | M273
T274 | do | 2.00 | T266, T270 | s4 | M274
T275 | do | 4.00 | T272, T273 |  | 
T276 | do | 6.00 | T269, T273 | s4 | 
T277 | do | 8.00 | T273, T275 | s4, s6 | M277
T278 | do | 2.00 | T274, T276 | s15, s3 | M278
T279 | do | 4.00 | T273 | s15, s3 | 
T280 | do | 6.00 | T272, T275 |  | 
T281 | do | 8.00 | T273, T274 | s15, s3 | M281
T282 | do | 2.00 | T277, T281 | s0 | 
T283 | do | 4.00 | T277, T278 | s0 | M283
T284 | do | 6.00 | T276, T283 | s0 | M284
T285 | do | 8.00 | T278, T279 | s19 | M285
T286 | do | 2.00 | T279, T285 | s1, s3 | M286
T287 | do | 4.00 | T279, T284 |  | 
T288 | do | 6.00 | T281, T282 | s1, s3 | 
T289 | do | 8.00 | T282, T284 |  | 
T290 | do | 2.00 | T287 | s7 | 
T291 | do | 4.00 | T289 | s7 | 
T292 | do | 6.00 | T289, T291 |  | M292
T293 | do | 8.00 | T286, T291 |  | 
T294 | do | 2.00 | T291 | s10 | 
T295 | do | 4.00 | T289, T292 | s10, s11 | M295
T296 | do | 6.00 | T290 |  | M296
T297 | do | 8.00 | T290, T293 | s10 | M297
T298 | do | 2.00 | T292, T295 |  | 
T299 | do | 4.00 | T292, T296 |  | M299
T300 | do | 6.00 | T292, T295 |  | M300
T301 | do | 8.00 | T298 | s15, s9 | 
T302 | do | 2.00 | T297, T298 | s1 | M302
T303 | do | 4.00 | T295, T298 |  | M303
T304 | do | 6.00 | T297, T298 | s1 | M304
T305 | do | 8.00 | T299, T300 | s1 | 
T306 | do | 2.00 | T300, T305 | s19 | 
T307 | do | 4.00 | T300, T303 | s17 | M307
T308 | do | 6.00 | T300, T303 | s17, s19 | M308
T309 | do | 8.00 | T302, T306 |  | 
T310 | do | 2.00 | T302, T304 | s2 | 
T311 | do | 4.00 | T303, T308 | s14 | 
T312 | do | 6.00 | T308, T309 |  | 
T313 | do | 8.00 | T310, T312 | s14 | M313
T314 | do | 2.00 | T309, T311 | s10 | 
T315 | do | 4.00 | T313, T314 | s0 | 
T316 | do | 6.00 | T308, T309 |  | M316
T317 | do | 8.00 | T314, T316 |  | 
[workers]
W1 | s18, s2, s4, s8
W2 | s0, s12, s17, s6
W3 | s10, s13, s16, s18
W4 | s11, s12, s15, s16
W5 | s0, s12, s16, s4
Lan | s0, s12, s16, s4
Chi | s0, s12, s16, s4
W6 | s10, s14, s17, s19
W7 | s16, s5, s8, s9
W8 | s13, s16, s17, s7
W9 | s1, s14, s18, s6
W10 | s10, s13, s4, s6
W11 | s15, s19, s3, s4
W12 | s1, s14, s3, s8
W13 | s15, s17, s8, s9
W14 | s11, s2, s7, s8
W15 | s17, s18, s2, s8
W16 | s18, s4, s6, s9
W17 | s10, s12, s5, s8
W18 | s14, s16, s17, s7
W19 | s14, s16, s2, s3
W20 | s14, s19, s2, s7
W21 | s5, s6, s7, s8
W22 | s0, s18, s3, s9
W23 | s14, s16, s19, s6
W24 | s0, s13, s4, s9
W25 | s0, s11, s14, s2
W26 | s11, s17, s7, s8
W27 | s14, s18, s4, s8
W28 | s1, s15, s16, s6
W29 | s1, s2, s3, s6
W30 | s0, s1, s17, s9
W31 | s11, s13, s16, s17
W32 | s11, s15, s16, s19
W33 | s12, s18, s3, s9
W34 | s10, s13, s17, s9
W35 | s1, s16, s19, s4
W36 | s17, s19, s3, s8
W37 | s11, s13, s14, s6
W38 | s0, s17, s3, s9
W39 | s1, s11, s13, s18
W40 | s11, s4, s8, s9
W41 | s0, s12, s3, s5
W42 | s14, s15, s16, s9
W43 | s1, s11, s14, s8
W44 | s10, s17, s5, s7
W45 | s10, s13, s18, s9
W46 | s10, s7, s8, s9
W47 | s12, s13, s15, s16
W48 | s11, s16, s17, s19
W49 | s0, s17, s18, s19
W50 | s11, s16, s19, s8
W51 | s10, s14, s16, s7
W52 | s11, s14, s15, s7
W53 | s0, s14, s3, s8
W54 | s1, s16, s18, s6
W55 | s10, s14, s17, s19
W56 | s19, s4, s7, s8
W57 | s17, s18, s2, s4
W58 | s11, s18, s19, s3
W59 | s0, s18, s3, s8
W60 | s10, s12, s15, s6
W61 | s15, s4, s5, s9
W62 | s11, s12, s13, s16
W63 | s10, s11, s5, s6
W64 | s13, s2, s5, s8
W65 | s0, s10, s13, s5
W66 | s0, s1, s17, s7
W67 | s10, s13, s17, s18
W68 | s10, s15, s4, s6
W69 | s13, s2, s4, s9
W70 | s11, s4, s6, s9
W71 | s15, s16, s3, s7
W72 | s0, s17, s19, s6
W73 | s1, s10, s3, s4
W74 | s1, s6, s7, s8
W75 | s10, s11, s13, s14
W76 | s13, s15, s2, s9
W77 | s1, s19, s6, s8
W78 | s13, s14, s17, s19
W79 | s10, s14, s2, s6
W80 | s0, s10, s19, s5
