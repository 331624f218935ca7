No.,String,Job,Panel,From,To,Meters
1,1C,Scrap,"P023, broken","Row 1, pos 23",Scrap,47
2,3C,Scrap,"P065, broken","Row 3, pos 17",Scrap,31
3,3C,Scrap,"P066, broken","Row 3, pos 18",Scrap,32
4,3C,Scrap,"P070, broken","Row 3, pos 22",Scrap,36
5,3C,Scrap,"P071, broken","Row 3, pos 23",Scrap,37
6,4B,Scrap,"P085, broken","Row 4, pos 13",Scrap,29
7,4B,Scrap,"P087, broken","Row 4, pos 15",Scrap,27
8,4B,Scrap,"P088, broken","Row 4, pos 16",Scrap,26
9,4C,Scrap,"P090, broken","Row 4, pos 18",Scrap,27
10,4C,Scrap,"P092, broken","Row 4, pos 20",Scrap,29
11,4C,Scrap,"P093, broken","Row 4, pos 21",Scrap,30
12,5B,Scrap,"P105, broken","Row 5, pos 9",Scrap,28
13,5B,Scrap,"P106, broken","Row 5, pos 10",Scrap,27
14,5B,Scrap,"P108, broken","Row 5, pos 12",Scrap,25
15,5B,Scrap,"P109, broken","Row 5, pos 13",Scrap,24
16,5B,Scrap,"P112, broken","Row 5, pos 16",Scrap,21
17,5C,Scrap,"P113, broken","Row 5, pos 17",Scrap,21
18,5C,Scrap,"P114, broken","Row 5, pos 18",Scrap,22
19,5C,Scrap,"P115, broken","Row 5, pos 19",Scrap,23
20,5C,Scrap,"P119, broken","Row 5, pos 23",Scrap,27
21,6A,Scrap,"P122, broken","Row 6, pos 2",Scrap,31
22,6A,Scrap,"P123, broken","Row 6, pos 3",Scrap,30
23,6A,Scrap,"P128, broken","Row 6, pos 8",Scrap,25
24,6B,Scrap,"P131, broken","Row 6, pos 11",Scrap,21
25,6C,Scrap,"P140, broken","Row 6, pos 20",Scrap,19
26,7A,Scrap,"P147, broken","Row 7, pos 3",Scrap,25
27,7A,Scrap,"P149, broken","Row 7, pos 5",Scrap,23
28,7B,Scrap,"P155, broken","Row 7, pos 11",Scrap,16
29,7C,Scrap,"P168, broken","Row 7, pos 24",Scrap,18
30,3C,Set aside,"P072, 261 W","Row 3, pos 24",Stock,47
31,4A,Set aside,"P073, 271 W","Row 4, pos 1",Stock,33
32,8C,Set aside,"P185, 231 W","Row 8, pos 17",Stock,15
33,1C,Relocate,"P081, 300 W","Row 4, pos 9","Row 1, pos 23",30
34,4A,Relocate,"P191, 301 W","Row 8, pos 23","Row 4, pos 1",44
35,4C,Relocate,"P084, 302 W","Row 4, pos 12","Row 4, pos 18",7
36,4C,Relocate,"P083, 302 W","Row 4, pos 11","Row 4, pos 20",10
37,4C,Relocate,"P086, 301 W","Row 4, pos 14","Row 4, pos 21",8
38,5C,Relocate,"P111, 329 W","Row 5, pos 15","Row 5, pos 17",3
39,5C,Relocate,"P110, 330 W","Row 5, pos 14","Row 5, pos 18",5
40,5C,Relocate,"P107, 332 W","Row 5, pos 11","Row 5, pos 19",9
41,5C,Relocate,"P069, 318 W","Row 3, pos 21","Row 5, pos 23",16
42,6A,Relocate,"P067, 317 W","Row 3, pos 19","Row 6, pos 2",34
43,6A,Relocate,"P068, 313 W","Row 3, pos 20","Row 6, pos 3",34
44,6A,Relocate,"P186, 303 W","Row 8, pos 18","Row 6, pos 8",22
45,6B,Relocate,"P192, 303 W","Row 8, pos 24","Row 6, pos 11",24
46,6C,Relocate,"P190, 302 W","Row 8, pos 22","Row 6, pos 20",18
47,7A,Relocate,"P082, 301 W","Row 4, pos 10","Row 7, pos 3",23
48,7A,Relocate,"P189, 301 W","Row 8, pos 21","Row 7, pos 5",23
49,7B,Relocate,"P187, 299 W","Row 8, pos 19","Row 7, pos 11",14
50,7C,Relocate,"P188, 299 W","Row 8, pos 20","Row 7, pos 24",11
51,3C,Fit new,"N01, 410 W",Stock,"Row 3, pos 17",40
52,3C,Fit new,"N02, 410 W",Stock,"Row 3, pos 18",41
53,3C,Fit new,"N03, 410 W",Stock,"Row 3, pos 19",42
54,3C,Fit new,"N04, 410 W",Stock,"Row 3, pos 20",43
55,3C,Fit new,"N05, 410 W",Stock,"Row 3, pos 21",44
56,3C,Fit new,"N06, 410 W",Stock,"Row 3, pos 22",45
57,3C,Fit new,"N07, 410 W",Stock,"Row 3, pos 23",46
58,3C,Fit new,"N08, 410 W",Stock,"Row 3, pos 24",47
59,4B,Fit new,"N25, 410 W",Stock,"Row 4, pos 9",26
60,4B,Fit new,"N26, 410 W",Stock,"Row 4, pos 10",27
61,4B,Fit new,"N27, 410 W",Stock,"Row 4, pos 11",28
62,4B,Fit new,"N28, 410 W",Stock,"Row 4, pos 12",29
63,4B,Fit new,"N29, 410 W",Stock,"Row 4, pos 13",30
64,4B,Fit new,"N30, 410 W",Stock,"Row 4, pos 14",31
65,4B,Fit new,"N31, 410 W",Stock,"Row 4, pos 15",32
66,4B,Fit new,"N32, 410 W",Stock,"Row 4, pos 16",33
67,5B,Fit new,"N09, 410 W",Stock,"Row 5, pos 9",21
68,5B,Fit new,"N10, 410 W",Stock,"Row 5, pos 10",22
69,5B,Fit new,"N11, 410 W",Stock,"Row 5, pos 11",23
70,5B,Fit new,"N12, 410 W",Stock,"Row 5, pos 12",24
71,5B,Fit new,"N13, 410 W",Stock,"Row 5, pos 13",25
72,5B,Fit new,"N14, 410 W",Stock,"Row 5, pos 14",26
73,5B,Fit new,"N15, 410 W",Stock,"Row 5, pos 15",27
74,5B,Fit new,"N16, 410 W",Stock,"Row 5, pos 16",28
75,8C,Fit new,"N17, 410 W",Stock,"Row 8, pos 17",15
76,8C,Fit new,"N18, 410 W",Stock,"Row 8, pos 18",16
77,8C,Fit new,"N19, 410 W",Stock,"Row 8, pos 19",17
78,8C,Fit new,"N20, 410 W",Stock,"Row 8, pos 20",18
79,8C,Fit new,"N21, 410 W",Stock,"Row 8, pos 21",19
80,8C,Fit new,"N22, 410 W",Stock,"Row 8, pos 22",20
81,8C,Fit new,"N23, 410 W",Stock,"Row 8, pos 23",21
82,8C,Fit new,"N24, 410 W",Stock,"Row 8, pos 24",22
