id,bore_um,seat_um
B-201,25409,12041
B-202,25414,12012
B-203,25416,12073
B-204,25418,11996
B-205,25413,12055
B-206,25423,12028
B-207,25420,12064
B-208,25427,12019
B-209,25417,12099
