No.,Job,Panel,From,To,Meters
1,Scrap,"P023, broken","Row 1, pos 23",Scrap,47
2,Scrap,"P065, broken","Row 3, pos 17",Scrap,31
3,Scrap,"P066, broken","Row 3, pos 18",Scrap,32
4,Scrap,"P070, broken","Row 3, pos 22",Scrap,36
5,Scrap,"P071, broken","Row 3, pos 23",Scrap,37
6,Scrap,"P085, broken","Row 4, pos 13",Scrap,29
7,Scrap,"P087, broken","Row 4, pos 15",Scrap,27
8,Scrap,"P088, broken","Row 4, pos 16",Scrap,26
9,Scrap,"P090, broken","Row 4, pos 18",Scrap,27
10,Scrap,"P092, broken","Row 4, pos 20",Scrap,29
11,Scrap,"P093, broken","Row 4, pos 21",Scrap,30
12,Scrap,"P105, broken","Row 5, pos 9",Scrap,28
13,Scrap,"P106, broken","Row 5, pos 10",Scrap,27
14,Scrap,"P108, broken","Row 5, pos 12",Scrap,25
15,Scrap,"P109, broken","Row 5, pos 13",Scrap,24
16,Scrap,"P112, broken","Row 5, pos 16",Scrap,21
17,Scrap,"P113, broken","Row 5, pos 17",Scrap,21
18,Scrap,"P114, broken","Row 5, pos 18",Scrap,22
19,Scrap,"P115, broken","Row 5, pos 19",Scrap,23
20,Scrap,"P119, broken","Row 5, pos 23",Scrap,27
21,Scrap,"P122, broken","Row 6, pos 2",Scrap,31
22,Scrap,"P123, broken","Row 6, pos 3",Scrap,30
23,Scrap,"P128, broken","Row 6, pos 8",Scrap,25
24,Scrap,"P131, broken","Row 6, pos 11",Scrap,21
25,Scrap,"P140, broken","Row 6, pos 20",Scrap,19
26,Scrap,"P147, broken","Row 7, pos 3",Scrap,25
27,Scrap,"P149, broken","Row 7, pos 5",Scrap,23
28,Scrap,"P155, broken","Row 7, pos 11",Scrap,16
29,Scrap,"P168, broken","Row 7, pos 24",Scrap,18
30,Set aside,"P072, 261 W","Row 3, pos 24",Stock,47
31,Set aside,"P073, 271 W","Row 4, pos 1",Stock,33
32,Set aside,"P185, 231 W","Row 8, pos 17",Stock,15
33,Relocate,"P081, 300 W","Row 4, pos 9","Row 1, pos 23",30
34,Relocate,"P191, 301 W","Row 8, pos 23","Row 4, pos 1",44
35,Relocate,"P084, 302 W","Row 4, pos 12","Row 4, pos 18",7
36,Relocate,"P083, 302 W","Row 4, pos 11","Row 4, pos 20",10
37,Relocate,"P086, 301 W","Row 4, pos 14","Row 4, pos 21",8
38,Relocate,"P111, 329 W","Row 5, pos 15","Row 5, pos 17",3
39,Relocate,"P110, 330 W","Row 5, pos 14","Row 5, pos 18",5
40,Relocate,"P107, 332 W","Row 5, pos 11","Row 5, pos 19",9
41,Relocate,"P069, 318 W","Row 3, pos 21","Row 5, pos 23",16
42,Relocate,"P067, 317 W","Row 3, pos 19","Row 6, pos 2",34
43,Relocate,"P068, 313 W","Row 3, pos 20","Row 6, pos 3",34
44,Relocate,"P186, 303 W","Row 8, pos 18","Row 6, pos 8",22
45,Relocate,"P192, 303 W","Row 8, pos 24","Row 6, pos 11",24
46,Relocate,"P190, 302 W","Row 8, pos 22","Row 6, pos 20",18
47,Relocate,"P082, 301 W","Row 4, pos 10","Row 7, pos 3",23
48,Relocate,"P189, 301 W","Row 8, pos 21","Row 7, pos 5",23
49,Relocate,"P187, 299 W","Row 8, pos 19","Row 7, pos 11",14
50,Relocate,"P188, 299 W","Row 8, pos 20","Row 7, pos 24",11
51,Fit new,"N01, 410 W",Stock,"Row 3, pos 17",40
52,Fit new,"N02, 410 W",Stock,"Row 3, pos 18",41
53,Fit new,"N03, 410 W",Stock,"Row 3, pos 19",42
54,Fit new,"N04, 410 W",Stock,"Row 3, pos 20",43
55,Fit new,"N05, 410 W",Stock,"Row 3, pos 21",44
56,Fit new,"N06, 410 W",Stock,"Row 3, pos 22",45
57,Fit new,"N07, 410 W",Stock,"Row 3, pos 23",46
58,Fit new,"N08, 410 W",Stock,"Row 3, pos 24",47
59,Fit new,"N25, 410 W",Stock,"Row 4, pos 9",26
60,Fit new,"N26, 410 W",Stock,"Row 4, pos 10",27
61,Fit new,"N27, 410 W",Stock,"Row 4, pos 11",28
62,Fit new,"N28, 410 W",Stock,"Row 4, pos 12",29
63,Fit new,"N29, 410 W",Stock,"Row 4, pos 13",30
64,Fit new,"N30, 410 W",Stock,"Row 4, pos 14",31
65,Fit new,"N31, 410 W",Stock,"Row 4, pos 15",32
66,Fit new,"N32, 410 W",Stock,"Row 4, pos 16",33
67,Fit new,"N09, 410 W",Stock,"Row 5, pos 9",21
68,Fit new,"N10, 410 W",Stock,"Row 5, pos 10",22
69,Fit new,"N11, 410 W",Stock,"Row 5, pos 11",23
70,Fit new,"N12, 410 W",Stock,"Row 5, pos 12",24
71,Fit new,"N13, 410 W",Stock,"Row 5, pos 13",25
72,Fit new,"N14, 410 W",Stock,"Row 5, pos 14",26
73,Fit new,"N15, 410 W",Stock,"Row 5, pos 15",27
74,Fit new,"N16, 410 W",Stock,"Row 5, pos 16",28
75,Fit new,"N17, 410 W",Stock,"Row 8, pos 17",15
76,Fit new,"N18, 410 W",Stock,"Row 8, pos 18",16
77,Fit new,"N19, 410 W",Stock,"Row 8, pos 19",17
78,Fit new,"N20, 410 W",Stock,"Row 8, pos 20",18
79,Fit new,"N21, 410 W",Stock,"Row 8, pos 21",19
80,Fit new,"N22, 410 W",Stock,"Row 8, pos 22",20
81,Fit new,"N23, 410 W",Stock,"Row 8, pos 23",21
82,Fit new,"N24, 410 W",Stock,"Row 8, pos 24",22
