participant,trial,side,start_ms,end_ms
cy,1,left,241,646
cy,1,right,646,946
cy,2,left,228,532
cy,2,left,532,832
cy,3,left,158,280
cy,3,right,329,748
cy,3,left,799,1298
cy,3,right,1321,2193
cy,3,left,2241,2515
cy,3,left,2515,2815
cy,4,left,254,1273
cy,4,right,1297,1892
cy,4,left,1892,2192
cy,5,left,148,439
cy,5,right,485,922
cy,5,left,974,1486
cy,5,left,1513,1813
cy,6,right,220,755
cy,6,left,798,1263
cy,6,right,1322,1602
cy,6,right,1602,1902
cy,7,left,259,711
cy,7,right,733,1167
cy,7,left,1190,1658
cy,7,right,1699,1922
cy,7,left,1956,2008
cy,7,left,2008,2308
cy,8,left,215,466
cy,8,left,466,766
cy,9,left,161,509
cy,9,right,568,584
cy,9,right,584,884
cy,10,right,136,471
cy,10,left,512,904
cy,10,left,904,1204
cy,11,left,157,654
cy,11,right,695,1106
cy,11,left,1161,1697
cy,11,right,1746,2336
cy,11,left,2369,2486
cy,11,right,2530,3440
cy,11,left,3440,3740
cy,12,left,236,331
cy,12,right,359,755
cy,12,left,755,1055
cy,13,right,221,485
cy,13,left,543,815
cy,13,right,815,1115
cy,14,left,171,551
cy,14,right,574,1084
cy,14,right,1099,1399
cy,15,left,134,447
cy,15,right,478,1081
cy,15,left,1106,1271
cy,15,left,1271,1571
cy,16,left,227,414
cy,16,right,414,714
cy,17,left,122,697
cy,17,right,745,1549
cy,17,left,1588,2750
cy,17,right,2805,3583
cy,17,left,3623,3922
cy,17,right,3964,4724
cy,17,left,4764,5442
cy,17,right,5465,5489
cy,17,left,5489,5789
cy,18,left,195,434
cy,18,right,481,1106
cy,18,left,1157,1534
cy,18,left,1534,1834
cy,19,left,169,475
cy,19,right,525,621
cy,19,left,621,921
cy,20,left,242,390
cy,20,right,445,636
cy,20,right,636,936
cy,21,right,228,574
cy,21,left,604,617
cy,21,right,617,917
cy,22,left,136,1474
cy,22,right,1494,2507
cy,22,left,2541,3239
cy,22,right,3286,4115
cy,22,left,4137,4314
cy,22,right,4314,4614
cy,23,right,151,493
cy,23,left,518,1376
cy,23,right,1409,1723
cy,23,left,1755,2155
cy,23,right,2191,3287
cy,23,right,3287,3587
cy,24,left,221,731
cy,24,left,731,1031
cy,25,left,217,541
cy,25,right,564,804
cy,25,left,804,1104
cy,26,left,223,1111
cy,26,right,1159,1532
cy,26,left,1580,1975
cy,26,right,2027,2573
cy,26,left,2628,3135
cy,26,right,3154,3454
cy,27,left,162,426
cy,27,right,459,1439
cy,27,left,1469,1687
cy,27,left,1687,1987
cy,28,right,237,550
cy,28,left,596,1755
cy,28,right,1802,2171
cy,28,left,2200,3321
cy,28,right,3321,3621
cy,29,right,202,416
cy,29,left,439,723
cy,29,right,751,1107
cy,29,left,1162,1310
cy,29,left,1310,1610
cy,30,right,186,470
cy,30,left,501,728
cy,30,left,728,1028
cy,31,left,171,316
cy,31,right,349,554
cy,31,left,554,854
cy,32,left,252,532
cy,32,right,587,673
cy,32,right,673,973
cy,33,left,253,601
cy,33,right,649,1263
cy,33,left,1312,1987
cy,33,right,2042,2407
cy,33,left,2437,2881
cy,33,right,2881,3181
cy,34,left,222,599
cy,34,right,627,1017
cy,34,left,1051,1063
cy,34,right,1063,1363
cy,35,left,202,521
cy,35,right,548,1380
cy,35,left,1408,2028
cy,35,right,2086,2376
cy,35,right,2376,2676
cy,36,left,125,937
cy,36,right,961,1358
cy,36,left,1417,1676
cy,36,right,1722,2262
cy,36,left,2319,2466
cy,36,left,2466,2766
cy,37,right,181,471
cy,37,left,520,946
cy,37,right,994,1126
cy,37,right,1126,1426
cy,38,left,159,473
cy,38,right,499,875
cy,38,left,907,1109
cy,38,right,1109,1409
cy,39,left,217,1145
cy,39,right,1173,1344
cy,39,left,1344,1644
cy,40,left,211,538
cy,40,right,591,1266
cy,40,left,1320,1552
cy,40,right,1552,1852
dee,1,left,146,504
dee,1,right,525,720
dee,1,left,743,1069
dee,1,right,1106,1517
dee,1,left,1547,1899
dee,1,right,1942,2164
dee,1,left,2208,2482
dee,2,left,210,524
dee,2,right,567,922
dee,2,left,968,1307
dee,3,left,178,519
dee,3,right,563,1114
dee,3,left,1162,1447
dee,3,right,1486,1724
dee,4,left,130,620
dee,5,left,256,362
dee,5,right,391,631
dee,5,left,657,1152
dee,5,right,1206,1276
dee,6,left,187,524
dee,6,right,574,900
dee,7,left,159,1008
dee,7,right,1049,1345
dee,8,left,122,539
dee,8,right,598,1520
dee,9,left,183,798
dee,9,right,842,1080
dee,9,left,1133,1214
dee,10,left,247,1065
dee,10,right,1116,1308
dee,10,left,1331,1658
dee,10,right,1681,1820
dee,11,right,245,863
dee,11,left,906,1549
dee,11,right,1587,1820
dee,12,left,182,339
dee,12,right,385,694
dee,12,left,724,1126
dee,12,right,1149,1688
dee,12,left,1721,2141
dee,12,right,2180,2299
dee,13,left,255,925
dee,13,right,969,1246
dee,13,left,1266,1296
dee,14,left,256,649
dee,14,right,681,1705
dee,14,left,1734,1867
dee,15,left,166,826
dee,15,right,856,869
dee,16,left,248,557
dee,16,right,614,854
dee,17,left,122,1019
dee,18,left,124,614
dee,19,right,229,442
dee,19,left,484,1318
dee,19,right,1365,1724
dee,19,left,1754,2188
dee,19,right,2214,2358
dee,20,right,251,495
dee,20,left,553,1025
dee,20,right,1083,1996
dee,21,left,143,454
dee,21,right,482,1138
dee,21,left,1172,1633
dee,21,right,1686,2084
dee,21,left,2136,2466
dee,21,right,2517,3039
dee,21,left,3079,3730
dee,21,right,3771,4535
dee,21,left,4581,5150
dee,21,right,5185,5381
dee,22,left,217,1013
dee,22,right,1040,1689
dee,22,left,1711,1990
dee,23,right,208,573
dee,23,left,630,974
dee,24,left,211,447
dee,24,right,497,864
dee,24,left,913,1255
dee,24,right,1283,1348
dee,25,left,219,536
dee,25,right,577,1436
dee,25,left,1467,1495
dee,26,right,188,783
dee,26,left,820,891
dee,27,left,220,778
dee,28,right,184,591
dee,28,left,631,1126
dee,28,right,1185,2395
dee,28,left,2423,3079
dee,28,right,3109,3360
dee,28,left,3387,3601
dee,28,right,3626,3980
dee,28,left,4017,4267
dee,29,right,240,349
dee,29,left,371,777
dee,29,right,824,844
dee,30,right,146,600
dee,30,left,621,882
dee,31,left,159,649
dee,31,right,695,1374
dee,31,left,1401,1726
dee,31,right,1749,2097
dee,32,left,243,574
dee,32,right,608,1438
dee,32,left,1481,1850
dee,32,right,1883,2481
dee,32,left,2526,3103
dee,32,right,3154,3846
dee,32,left,3871,4436
dee,33,right,223,713
dee,33,left,743,1286
dee,34,left,162,414
dee,34,right,447,712
dee,34,left,756,1820
dee,35,left,154,296
dee,35,right,344,668
dee,35,left,723,1431
dee,36,left,156,410
dee,36,right,436,1996
dee,37,right,247,400
dee,37,left,432,990
dee,37,right,1021,1144
dee,38,left,155,562
dee,38,right,609,936
dee,38,left,991,1265
dee,38,right,1302,1850
dee,38,left,1890,2344
dee,38,right,2404,2946
dee,38,left,2973,3015
dee,39,right,176,394
dee,39,left,451,1729
dee,39,right,1763,2153
dee,39,left,2203,2253
dee,40,left,211,525
dee,40,right,570,691
dee,41,right,227,482
dee,41,left,530,1388
dee,41,right,1444,2101
dee,42,left,246,876
dee,43,right,142,319
dee,43,left,358,1114
dee,43,right,1152,1312
dee,44,left,257,662
dee,44,right,686,1404
dee,44,left,1457,2576
dee,44,right,2608,2686
dee,45,left,199,379
dee,45,right,431,737
dee,45,left,764,1674
dee,45,right,1701,2489
dee,46,left,219,479
dee,46,right,517,1352
dee,47,right,195,522
dee,47,left,565,1061
dee,47,right,1081,1278
dee,47,left,1316,1729
dee,47,right,1767,2422
dee,47,left,2465,2714
dee,47,right,2743,3184
dee,48,left,140,435
dee,48,right,488,669
dee,49,right,232,1220
dee,50,right,126,639
dee,50,left,672,812
dee,51,left,237,422
dee,51,right,472,785
dee,51,left,833,2040
dee,52,right,144,480
dee,52,left,532,868
dee,52,right,911,1300
dee,52,left,1349,1896
dee,52,right,1948,2189
dee,52,left,2248,2968
dee,53,left,184,579
dee,53,right,634,1177
dee,53,left,1219,1434
dee,54,left,232,483
dee,54,right,511,1318
dee,54,left,1361,1516
dee,54,right,1557,1763
dee,55,right,158,334
dee,55,left,361,856
dee,55,right,887,1103
dee,56,left,228,460
dee,56,right,494,1155
dee,56,left,1198,1879
dee,56,right,1926,2338
dee,56,left,2396,2566
dee,56,right,2596,2961
dee,56,left,3020,3214
dee,56,right,3255,3560
dee,56,left,3613,5029
dee,56,right,5085,6043
dee,56,left,6097,6847
dee,56,right,6874,7538
dee,56,left,7578,7810
dee,56,right,7856,7929
dee,57,left,163,555
dee,57,right,578,1322
dee,57,left,1378,2217
dee,58,right,182,411
dee,58,left,469,1082
dee,58,right,1123,1373
dee,58,left,1427,1693
dee,59,left,222,629
dee,59,right,656,703
dee,60,right,234,660
eve,1,right,211,428
eve,1,left,451,977
eve,2,left,140,582
eve,2,right,625,832
eve,3,left,175,717
eve,3,right,764,1194
eve,4,left,123,488
eve,4,right,541,767
eve,5,left,214,507
eve,5,right,544,1071
eve,6,right,226,516
eve,6,left,551,639
eve,7,left,170,525
eve,7,right,573,828
eve,7,left,860,1268
eve,8,left,127,279
eve,8,right,327,790
eve,9,left,201,489
eve,9,right,538,675
eve,10,left,236,525
eve,11,right,152,551
eve,11,left,576,807
eve,11,right,864,1015
eve,12,left,134,521
eve,12,right,552,958
eve,13,right,256,623
eve,13,left,674,1134
eve,14,left,200,625
eve,14,right,660,1508
eve,15,right,149,549
eve,15,left,601,1099
eve,16,left,246,838
eve,17,left,210,396
eve,17,right,430,1011
eve,17,left,1067,1424
eve,18,left,228,651
eve,18,right,689,959
eve,19,left,197,389
eve,19,right,446,910
eve,19,left,962,1313
eve,20,left,174,655
eve,20,right,679,887
eve,21,right,163,424
eve,21,left,470,951
eve,22,right,224,482
eve,22,left,529,932
eve,22,right,989,1236
eve,23,left,248,562
eve,24,left,128,503
eve,24,right,559,970
eve,25,left,151,596
eve,25,right,649,1165
eve,26,right,259,470
eve,26,left,528,939
eve,27,left,241,395
eve,27,right,425,999
eve,27,left,1045,1274
eve,27,right,1325,1868
eve,27,left,1918,2033
eve,28,right,250,633
eve,29,left,157,725
eve,29,right,745,1368
eve,30,right,173,665
eve,31,right,195,730
eve,31,left,754,943
eve,32,left,211,377
eve,32,right,406,765
eve,33,right,228,911
eve,34,right,124,701
eve,34,left,729,881
eve,35,right,229,420
eve,35,left,455,838
eve,36,left,143,640
eve,36,right,692,1444
eve,36,left,1486,1909
eve,36,right,1938,2161
eve,36,left,2213,2441
eve,37,left,247,405
eve,37,right,441,605
eve,38,right,131,286
eve,38,left,334,768
eve,38,right,788,825
eve,39,left,147,563
eve,39,right,621,1323
eve,40,right,179,799
