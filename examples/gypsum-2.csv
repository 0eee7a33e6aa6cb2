# material: Gypsum
temperature,mass
25,19.599
30,19.597
35,19.598
40,19.598
45,19.596
50,19.594
55,19.592
60,19.587
65,19.581
70,19.576
75,19.565
80,19.552
85,19.530
90,19.499
95,19.459
100,19.403
105,19.318
98,19.203
115,19.045
120,18.832
125,18.548
130,18.184
135,17.739
140,17.226
145,16.690
150,16.201
155,15.831
160,15.615
165,15.528
170,15.505
175,15.504
180,15.504
185,15.503
190,15.505
195,15.504
200,15.504
205,15.503
210,15.506
215,15.505
220,15.503
225,15.504
230,15.506
235,15.503
240,15.504
245,15.505
250,15.504
