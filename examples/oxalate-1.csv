# material: Calcium oxalate
temperature,mass
25,12.400
30,12.400
35,12.400
40,12.400
45,12.399
50,12.400
55,12.400
60,12.400
65,12.400
70,12.399
75,12.399
80,12.398
85,12.396
90,12.397
95,12.395
100,12.393
105,12.389
110,12.385
115,12.380
120,12.372
125,12.362
130,12.347
135,12.326
140,12.297
145,12.259
150,12.207
155,12.137
160,12.048
165,11.931
170,11.788
175,11.619
180,11.435
185,11.252
190,11.092
195,10.976
200,10.909
205,10.882
210,10.875
215,10.875
220,10.876
225,10.874
230,10.875
235,10.875
240,10.874
245,10.875
250,10.876
255,10.874
260,10.875
265,10.875
270,10.874
275,10.875
280,10.875
285,10.874
290,10.875
295,10.875
300,10.875
305,10.876
310,10.875
315,10.875
320,10.874
325,10.875
330,10.874
335,10.874
340,10.874
345,10.874
350,10.874
355,10.875
360,10.873
365,10.874
370,10.874
375,10.875
380,10.874
385,10.872
390,10.871
395,10.872
400,10.871
405,10.869
410,10.868
415,10.864
420,10.859
425,10.852
430,10.843
435,10.829
440,10.809
445,10.781
450,10.742
455,10.686
460,10.612
465,10.508
470,10.368
475,10.183
480,9.953
485,9.677
490,9.369
495,9.064
500,8.803
505,8.622
510,8.532
515,8.500
520,8.494
525,8.494
530,8.494
535,8.494
540,8.494
545,8.493
550,8.493
555,8.494
560,8.493
565,8.492
570,8.493
575,8.493
580,8.491
585,8.490
590,8.490
595,8.489
600,8.488
605,8.487
610,8.484
615,8.483
620,8.479
625,8.477
630,8.474
635,8.470
640,8.464
645,8.457
650,8.449
655,8.439
660,8.427
665,8.411
670,8.394
675,8.372
680,8.345
685,8.313
690,8.274
695,8.228
700,8.171
705,8.102
710,8.021
715,7.925
720,7.812
725,7.678
730,7.524
735,7.346
740,7.141
745,6.917
750,6.671
755,6.408
760,6.135
765,5.862
770,5.602
775,5.365
780,5.164
785,5.009
790,4.897
795,4.826
800,4.788
805,4.770
810,4.764
815,4.760
820,4.761
825,4.762
830,4.761
835,4.762
840,4.762
845,4.762
850,4.763
