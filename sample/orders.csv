order,product,placed,quantity
A1001,pan,2025-10-10 09:12:40,2
A1002,pan,2025-10-10 18:26:15,1
A1003,pan,2025-10-10 21:02:42,2
A1004,pan,2025-10-10 21:08:02,2
A1005,pan,2025-10-10 21:09:04,1
A1006,pan,2025-10-10 21:12:18,2
A1007,pan,2025-10-10 21:14:05,1
A1008,pan,2025-10-10 21:21:09,1
A1009,pan,2025-10-10 21:30:18,1
A1010,pan,2025-10-10 21:39:30,1
A1011,pan,2025-10-10 21:54:04,2
A1012,pan,2025-10-10 21:54:49,2
A1013,pan,2025-10-10 22:05:22,1
A1014,kimchi,2025-10-11 02:14:29,1
A1015,kimchi,2025-10-11 02:23:34,1
A1016,kimchi,2025-10-11 02:37:46,2
A1017,kimchi,2025-10-11 02:49:11,1
A1018,pan,2025-10-14 21:32:28,1
A1019,kimchi,2025-10-15 07:36:45,2
A1020,ginseng,2025-10-15 21:12:06,1
A1021,kimchi,2025-10-16 04:11:42,1
A1022,kimchi,2025-10-17 21:03:30,1
A1023,kimchi,2025-10-17 21:11:50,1
A1024,kimchi,2025-10-17 21:22:30,1
A1025,kimchi,2025-10-17 21:24:16,1
A1026,kimchi,2025-10-17 21:26:24,2
A1027,kimchi,2025-10-17 21:33:58,1
A1028,kimchi,2025-10-17 21:35:32,2
A1029,kimchi,2025-10-17 21:37:06,1
A1030,kimchi,2025-10-17 21:39:32,1
A1031,kimchi,2025-10-17 21:42:18,2
A1032,kimchi,2025-10-17 21:46:04,1
A1033,kimchi,2025-10-17 21:50:50,2
A1034,kimchi,2025-10-17 21:52:57,1
A1035,kimchi,2025-10-17 22:09:04,1
A1036,ginseng,2025-10-18 02:12:11,1
A1037,ginseng,2025-10-18 02:38:13,1
A1038,pan,2025-10-20 09:13:59,1
A1039,kimchi,2025-10-20 15:37:40,2
A1040,pan,2025-10-20 18:21:31,1
A1041,pan,2025-10-21 22:34:30,1
A1042,pan,2025-10-22 02:26:37,1
A1043,ginseng,2025-10-24 21:00:59,1
A1044,ginseng,2025-10-24 21:26:38,2
A1045,ginseng,2025-10-24 21:39:20,2
A1046,ginseng,2025-10-24 21:39:51,2
A1047,ginseng,2025-10-24 21:40:59,1
A1048,ginseng,2025-10-24 21:42:33,2
A1049,ginseng,2025-10-24 21:56:31,1
A1050,ginseng,2025-10-24 21:57:51,1
A1051,ginseng,2025-10-24 21:58:51,1
A1052,ginseng,2025-10-24 22:09:24,1
A1053,pan,2025-10-25 02:31:50,1
A1054,pan,2025-10-25 02:35:27,1
A1055,pan,2025-10-25 02:41:39,1
A1056,kimchi,2025-10-25 23:11:22,1
A1057,kimchi,2025-10-26 11:44:17,1
A1058,kimchi,2025-10-30 21:05:40,2
A1059,pan,2025-10-31 21:05:54,1
A1060,pan,2025-10-31 21:06:19,2
A1061,pan,2025-10-31 21:09:04,1
A1062,pan,2025-10-31 21:11:04,1
A1063,pan,2025-10-31 21:19:48,1
A1064,pan,2025-10-31 21:26:42,1
A1065,pan,2025-10-31 21:27:40,1
A1066,pan,2025-10-31 21:38:17,2
A1067,pan,2025-10-31 21:46:48,1
A1068,pan,2025-10-31 21:56:21,1
A1069,pan,2025-10-31 22:00:13,2
A1070,pan,2025-10-31 22:03:10,1
A1071,pan,2025-10-31 22:04:20,1
A1072,kimchi,2025-11-01 02:27:07,2
A1073,kimchi,2025-11-01 02:43:46,1
A1074,kimchi,2025-11-01 02:48:34,2
A1075,kimchi,2025-11-01 02:59:31,2
A1076,pan,2025-11-03 02:24:49,1
A1077,kimchi,2025-11-07 21:02:28,1
A1078,kimchi,2025-11-07 21:03:30,1
A1079,kimchi,2025-11-07 21:05:50,1
A1080,kimchi,2025-11-07 21:08:24,1
A1081,kimchi,2025-11-07 21:11:16,1
A1082,kimchi,2025-11-07 21:13:47,1
A1083,kimchi,2025-11-07 21:16:40,1
A1084,kimchi,2025-11-07 21:24:14,1
A1085,kimchi,2025-11-07 21:31:14,2
A1086,kimchi,2025-11-07 21:32:24,1
A1087,kimchi,2025-11-07 21:37:53,2
A1088,kimchi,2025-11-07 21:39:00,1
A1089,kimchi,2025-11-07 21:39:43,1
A1090,kimchi,2025-11-07 21:44:39,2
A1091,kimchi,2025-11-07 21:45:12,1
A1092,kimchi,2025-11-07 21:48:45,1
A1093,kimchi,2025-11-07 22:02:40,1
A1094,ginseng,2025-11-08 02:20:52,1
A1095,ginseng,2025-11-08 02:43:55,1
A1096,pan,2025-11-11 19:26:18,1
A1097,kimchi,2025-11-13 05:59:49,2
A1098,coat,2025-11-14 21:01:16,1
A1099,coat,2025-11-14 21:06:06,1
A1100,coat,2025-11-14 21:10:36,2
A1101,coat,2025-11-14 21:18:37,1
A1102,coat,2025-11-14 21:21:41,1
A1103,coat,2025-11-14 21:23:09,1
A1104,coat,2025-11-14 21:26:08,1
A1105,coat,2025-11-14 21:34:08,1
A1106,coat,2025-11-14 21:39:52,2
A1107,coat,2025-11-14 21:40:03,1
A1108,coat,2025-11-14 21:45:14,1
A1109,coat,2025-11-14 21:49:36,1
A1110,coat,2025-11-14 21:49:51,1
A1111,coat,2025-11-14 21:52:06,1
A1112,coat,2025-11-14 21:56:02,1
A1113,coat,2025-11-14 22:00:38,1
A1114,coat,2025-11-14 22:02:05,1
A1115,pan,2025-11-15 02:13:15,1
A1116,pan,2025-11-15 02:39:38,2
A1117,pan,2025-11-15 02:49:31,2
A1118,pan,2025-11-20 10:40:25,1
A1119,kimchi,2025-11-20 15:45:32,1
A1120,coat,2025-11-21 21:04:51,1
A1121,coat,2025-11-21 21:05:34,2
A1122,coat,2025-11-21 21:07:32,2
A1123,coat,2025-11-21 21:08:06,2
A1124,coat,2025-11-21 21:08:29,1
A1125,coat,2025-11-21 21:15:30,1
A1126,coat,2025-11-21 21:16:41,1
A1127,coat,2025-11-21 21:20:25,1
A1128,coat,2025-11-21 21:23:01,1
A1129,coat,2025-11-21 21:28:17,1
A1130,coat,2025-11-21 21:28:23,2
A1131,coat,2025-11-21 21:34:00,1
A1132,coat,2025-11-21 21:43:53,1
A1133,coat,2025-11-21 21:57:53,1
A1134,coat,2025-11-21 22:06:59,1
A1135,kimchi,2025-11-22 02:27:20,1
A1136,kimchi,2025-11-22 02:39:59,1
A1137,kimchi,2025-11-22 02:55:53,1
A1138,kimchi,2025-11-22 03:05:13,1
A1139,kimchi,2025-11-22 19:03:11,1
