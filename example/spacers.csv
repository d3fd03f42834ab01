thickness_um,count
10,8
25,6
50,6
