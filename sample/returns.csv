order,returned,quantity
A1037,2025-10-22,1
A1042,2025-11-03,1
A1055,2025-11-05,1
A1076,2025-11-08,1
A1107,2025-11-16,1
A1108,2025-11-16,1
A1113,2025-11-16,1
A1098,2025-11-17,1
A1114,2025-11-19,1
A1110,2025-11-20,1
