# material: Calcium oxalate
temperature,mass
25,15.099
30,15.100
35,15.100
40,15.100
45,15.101
50,15.098
55,15.100
60,15.098
65,15.100
70,15.098
75,15.099
80,15.099
85,15.097
90,15.097
95,15.096
100,15.093
105,15.090
110,15.088
115,15.082
120,15.074
125,15.066
130,15.049
135,15.031
140,15.004
145,14.967
150,14.918
155,14.850
160,14.761
165,14.643
170,14.495
175,14.316
180,14.105
185,13.880
190,13.659
195,13.475
200,13.345
205,13.276
210,13.248
215,13.243
220,13.242
225,13.243
230,13.244
235,13.242
240,13.244
245,13.243
250,13.243
255,13.241
260,13.244
265,13.243
270,13.242
275,13.243
280,13.243
285,13.244
290,13.242
295,13.244
300,13.244
305,13.244
310,13.243
315,13.242
320,13.243
325,13.243
330,13.243
335,13.244
340,13.242
345,13.241
350,13.242
355,13.241
360,13.243
365,13.243
370,13.242
375,13.242
380,13.242
385,13.241
390,13.242
395,13.240
400,13.240
405,13.238
410,13.236
415,13.231
420,13.228
425,13.219
430,13.210
435,13.196
440,13.178
445,13.149
450,13.111
455,13.057
460,12.981
465,12.875
470,12.733
475,12.544
480,12.296
485,11.992
490,11.638
495,11.258
500,10.900
505,10.618
510,10.444
515,10.366
520,10.346
525,10.344
530,10.344
535,10.343
540,10.344
545,10.343
550,10.342
555,10.341
560,10.342
565,10.343
570,10.341
575,10.341
580,10.340
585,10.339
590,10.340
595,10.338
600,10.338
605,10.335
610,10.336
615,10.333
620,10.330
625,10.329
630,10.325
635,10.320
640,10.316
645,10.311
650,10.303
655,10.295
660,10.284
665,10.271
670,10.254
675,10.236
680,10.211
685,10.182
690,10.146
695,10.106
700,10.055
705,9.992
710,9.918
715,9.831
720,9.722
725,9.599
730,9.452
735,9.277
740,9.079
745,8.851
750,8.592
755,8.307
760,7.998
765,7.670
770,7.337
775,7.009
780,6.702
785,6.430
790,6.206
795,6.037
800,5.923
805,5.855
810,5.820
815,5.804
820,5.799
825,5.801
830,5.799
835,5.799
840,5.796
845,5.799
850,5.799
