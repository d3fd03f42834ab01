id,diameter_um,thickness_um
L-101,25398,6004
L-102,25391,5987
L-103,25402,6021
L-104,25409,5996
L-105,25400,5978
L-106,25404,6012
L-107,25397,6030
L-108,25424,6001
L-109,25406,5992
