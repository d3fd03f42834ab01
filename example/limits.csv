min_clearance_um,max_clearance_um,min_length_um,max_length_um
10,20,18100,18108
