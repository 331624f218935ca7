No.,String,Job,Panel,From,To,Meters
1,1C,Scrap,"P023, broken","Row 1, pos 23",Scrap,47
2,1C,Relocate,"P081, 300 W","Row 4, pos 9","Row 1, pos 23",30
3,4A,Set aside,"P073, 271 W","Row 4, pos 1",Stock,33
4,4A,Relocate,"P191, 301 W","Row 8, pos 23","Row 4, pos 1",44
5,6B,Scrap,"P131, broken","Row 6, pos 11",Scrap,21
6,6B,Relocate,"P192, 303 W","Row 8, pos 24","Row 6, pos 11",24
7,6C,Scrap,"P140, broken","Row 6, pos 20",Scrap,19
8,6C,Relocate,"P190, 302 W","Row 8, pos 22","Row 6, pos 20",18
9,7B,Scrap,"P155, broken","Row 7, pos 11",Scrap,16
10,7B,Relocate,"P187, 299 W","Row 8, pos 19","Row 7, pos 11",14
11,7C,Scrap,"P168, broken","Row 7, pos 24",Scrap,18
12,7C,Relocate,"P188, 299 W","Row 8, pos 20","Row 7, pos 24",11
13,7A,Scrap,"P147, broken","Row 7, pos 3",Scrap,25
14,7A,Relocate,"P082, 301 W","Row 4, pos 10","Row 7, pos 3",23
15,7A,Scrap,"P149, broken","Row 7, pos 5",Scrap,23
16,7A,Relocate,"P189, 301 W","Row 8, pos 21","Row 7, pos 5",23
17,4C,Scrap,"P090, broken","Row 4, pos 18",Scrap,27
18,4C,Relocate,"P084, 302 W","Row 4, pos 12","Row 4, pos 18",7
19,4C,Scrap,"P092, broken","Row 4, pos 20",Scrap,29
20,4C,Relocate,"P083, 302 W","Row 4, pos 11","Row 4, pos 20",10
21,4C,Scrap,"P093, broken","Row 4, pos 21",Scrap,30
22,4C,Relocate,"P086, 301 W","Row 4, pos 14","Row 4, pos 21",8
23,6A,Scrap,"P122, broken","Row 6, pos 2",Scrap,31
24,6A,Relocate,"P067, 317 W","Row 3, pos 19","Row 6, pos 2",34
25,6A,Scrap,"P123, broken","Row 6, pos 3",Scrap,30
26,6A,Relocate,"P068, 313 W","Row 3, pos 20","Row 6, pos 3",34
27,6A,Scrap,"P128, broken","Row 6, pos 8",Scrap,25
28,6A,Relocate,"P186, 303 W","Row 8, pos 18","Row 6, pos 8",22
29,5C,Scrap,"P113, broken","Row 5, pos 17",Scrap,21
30,5C,Relocate,"P111, 329 W","Row 5, pos 15","Row 5, pos 17",3
31,5C,Scrap,"P114, broken","Row 5, pos 18",Scrap,22
32,5C,Relocate,"P110, 330 W","Row 5, pos 14","Row 5, pos 18",5
33,5C,Scrap,"P115, broken","Row 5, pos 19",Scrap,23
34,5C,Relocate,"P107, 332 W","Row 5, pos 11","Row 5, pos 19",9
35,5C,Scrap,"P119, broken","Row 5, pos 23",Scrap,27
36,5C,Relocate,"P069, 318 W","Row 3, pos 21","Row 5, pos 23",16
37,8C,Set aside,"P185, 231 W","Row 8, pos 17",Stock,15
38,8C,Fit new,"N17, 410 W",Stock,"Row 8, pos 17",15
39,8C,Fit new,"N18, 410 W",Stock,"Row 8, pos 18",16
40,8C,Fit new,"N19, 410 W",Stock,"Row 8, pos 19",17
41,8C,Fit new,"N20, 410 W",Stock,"Row 8, pos 20",18
42,8C,Fit new,"N21, 410 W",Stock,"Row 8, pos 21",19
43,8C,Fit new,"N22, 410 W",Stock,"Row 8, pos 22",20
44,8C,Fit new,"N23, 410 W",Stock,"Row 8, pos 23",21
45,8C,Fit new,"N24, 410 W",Stock,"Row 8, pos 24",22
46,4B,Fit new,"N25, 410 W",Stock,"Row 4, pos 9",26
47,4B,Fit new,"N26, 410 W",Stock,"Row 4, pos 10",27
48,4B,Fit new,"N27, 410 W",Stock,"Row 4, pos 11",28
49,4B,Fit new,"N28, 410 W",Stock,"Row 4, pos 12",29
50,4B,Scrap,"P085, broken","Row 4, pos 13",Scrap,29
51,4B,Fit new,"N29, 410 W",Stock,"Row 4, pos 13",30
52,4B,Fit new,"N30, 410 W",Stock,"Row 4, pos 14",31
53,4B,Scrap,"P087, broken","Row 4, pos 15",Scrap,27
54,4B,Fit new,"N31, 410 W",Stock,"Row 4, pos 15",32
55,4B,Scrap,"P088, broken","Row 4, pos 16",Scrap,26
56,4B,Fit new,"N32, 410 W",Stock,"Row 4, pos 16",33
57,3C,Scrap,"P065, broken","Row 3, pos 17",Scrap,31
58,3C,Fit new,"N01, 410 W",Stock,"Row 3, pos 17",40
59,3C,Scrap,"P066, broken","Row 3, pos 18",Scrap,32
60,3C,Fit new,"N02, 410 W",Stock,"Row 3, pos 18",41
61,3C,Fit new,"N03, 410 W",Stock,"Row 3, pos 19",42
62,3C,Fit new,"N04, 410 W",Stock,"Row 3, pos 20",43
63,3C,Fit new,"N05, 410 W",Stock,"Row 3, pos 21",44
64,3C,Scrap,"P070, broken","Row 3, pos 22",Scrap,36
65,3C,Fit new,"N06, 410 W",Stock,"Row 3, pos 22",45
66,3C,Scrap,"P071, broken","Row 3, pos 23",Scrap,37
67,3C,Fit new,"N07, 410 W",Stock,"Row 3, pos 23",46
68,3C,Set aside,"P072, 261 W","Row 3, pos 24",Stock,47
69,3C,Fit new,"N08, 410 W",Stock,"Row 3, pos 24",47
70,5B,Scrap,"P105, broken","Row 5, pos 9",Scrap,28
71,5B,Fit new,"N09, 410 W",Stock,"Row 5, pos 9",21
72,5B,Scrap,"P106, broken","Row 5, pos 10",Scrap,27
73,5B,Fit new,"N10, 410 W",Stock,"Row 5, pos 10",22
74,5B,Fit new,"N11, 410 W",Stock,"Row 5, pos 11",23
75,5B,Scrap,"P108, broken","Row 5, pos 12",Scrap,25
76,5B,Fit new,"N12, 410 W",Stock,"Row 5, pos 12",24
77,5B,Scrap,"P109, broken","Row 5, pos 13",Scrap,24
78,5B,Fit new,"N13, 410 W",Stock,"Row 5, pos 13",25
79,5B,Fit new,"N14, 410 W",Stock,"Row 5, pos 14",26
80,5B,Fit new,"N15, 410 W",Stock,"Row 5, pos 15",27
81,5B,Scrap,"P112, broken","Row 5, pos 16",Scrap,21
82,5B,Fit new,"N16, 410 W",Stock,"Row 5, pos 16",28
