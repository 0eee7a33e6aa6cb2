# material: Gypsum
temperature,mass
25,20.201
30,20.199
35,20.198
40,20.197
45,20.193
50,20.194
55,20.191
60,20.185
65,20.181
70,20.173
75,20.158
80,20.142
85,20.118
90,20.083
95,20.033
100,19.963
105,19.869
110,19.734
115,19.547
120,19.299
125,18.977
130,18.567
135,18.077
140,17.532
145,16.988
150,16.526
155,16.204
160,16.043
165,15.989
170,15.980
175,15.977
180,15.978
185,15.979
190,15.979
195,15.979
200,15.978
205,15.978
210,15.979
215,15.978
220,15.977
225,15.978
230,15.978
235,15.978
240,15.978
245,15.978
250,15.978
