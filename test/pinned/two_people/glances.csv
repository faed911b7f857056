participant,trial,side,start_ms,end_ms
ann,1,left,150,473
ann,1,right,506,1411
ann,1,left,1431,2116
ann,1,right,2150,2745
ann,1,left,2785,3076
ann,2,right,136,266
ann,2,left,311,914
ann,2,right,973,993
ann,3,left,199,999
ann,3,right,1049,1264
ann,3,left,1300,1663
ann,3,right,1703,1882
ann,3,left,1921,2093
ann,4,right,225,413
ann,4,left,451,735
ann,4,right,780,1372
ann,4,left,1401,1815
ann,4,right,1871,2941
ann,5,left,244,546
ann,5,right,590,1347
ann,6,left,220,715
ann,6,right,767,1191
ann,7,left,167,585
ann,7,right,617,1271
ann,8,right,149,303
ann,8,left,345,920
ann,8,right,969,1388
ann,8,left,1427,1950
ann,8,right,2004,2222
ann,8,left,2269,2456
ann,9,left,252,540
ann,9,right,573,1458
ann,9,left,1490,2299
ann,10,left,141,555
ann,11,right,224,382
ann,11,left,407,1469
ann,12,left,157,512
ann,12,right,567,924
ann,12,left,979,1027
ann,13,left,214,760
ann,13,right,810,862
ann,14,right,167,715
ann,14,left,747,860
ann,15,left,145,329
ann,15,right,352,676
ann,15,left,705,1256
ann,15,right,1310,1646
ann,15,left,1694,1962
ann,16,left,151,438
ann,16,right,469,1066
ann,16,left,1114,1837
ann,16,right,1869,2429
ann,16,left,2487,2985
ann,16,right,3037,3726
ann,16,left,3768,4000
ann,17,left,145,410
ann,17,right,466,861
ann,17,left,921,1701
ann,17,right,1747,2061
ann,17,left,2094,2233
ann,18,right,122,358
ann,18,left,416,1154
ann,19,left,184,404
ann,19,right,431,1167
ann,19,left,1220,1378
ann,20,left,210,857
ann,21,right,199,683
ann,21,left,720,809
ann,22,left,260,714
ann,22,right,774,1075
ann,22,left,1100,1157
ann,23,left,163,395
ann,23,right,425,673
ann,23,left,707,1087
ann,23,right,1122,1456
ann,24,left,187,614
ann,24,right,643,999
ann,24,left,1029,1858
ann,24,right,1884,2286
ann,24,left,2341,2853
ann,25,right,249,515
ann,25,left,544,873
ann,26,left,140,419
ann,26,right,458,745
ann,26,left,796,1940
ann,26,right,1998,2862
ann,26,left,2882,3424
ann,26,right,3450,3499
ann,27,right,129,502
ann,27,left,550,662
ann,28,left,169,482
ann,28,right,532,973
ann,28,left,999,1512
ann,28,right,1555,1798
ann,29,left,137,389
ann,29,right,427,686
ann,30,left,191,368
ann,30,right,422,728
ann,30,left,765,1221
ann,30,right,1275,1450
ann,31,left,212,380
ann,31,right,416,1283
ann,32,left,206,368
ann,32,right,389,895
ann,32,left,939,1874
ann,32,right,1931,2302
ann,33,left,161,649
ann,33,right,703,1399
ann,33,left,1449,1967
ann,33,right,2006,2187
ann,34,left,211,462
ann,34,right,504,1004
ann,34,left,1040,1125
ann,35,left,239,480
ann,35,right,523,782
ann,35,left,820,1281
ann,35,right,1313,1505
ann,36,left,224,547
ann,36,right,571,1020
ann,36,left,1071,2141
ann,37,left,136,653
ann,37,right,705,1329
ann,37,left,1366,1643
ann,37,right,1694,1879
ann,38,left,252,530
ann,38,right,575,1089
ann,38,left,1131,1807
ann,38,right,1841,2757
ann,39,right,132,477
ann,39,left,511,1029
ann,40,left,133,407
ann,40,right,440,1104
ann,41,right,180,519
ann,41,left,570,1223
ann,41,right,1256,1544
ann,41,left,1580,2394
ann,41,right,2427,2669
ann,42,right,170,405
ann,42,left,455,701
ann,42,right,732,1265
ann,42,left,1307,1558
ann,42,right,1591,2395
ann,42,left,2428,2692
ann,42,right,2748,3354
ann,42,left,3386,3753
ann,42,right,3802,4000
ann,43,right,239,716
ann,43,left,745,1195
ann,43,right,1242,2157
ann,43,left,2207,2516
ann,43,right,2556,2842
ann,44,left,130,419
ann,44,right,463,920
ann,44,left,974,1669
ann,44,right,1701,2638
ann,44,left,2695,3425
ann,44,right,3462,3882
ann,45,left,220,496
ann,45,right,529,990
ann,45,left,1043,1278
ann,45,right,1328,1892
ann,45,left,1935,2238
ann,46,left,146,1144
ann,46,right,1191,1460
ann,46,left,1514,1891
ann,47,left,185,539
ann,47,right,565,1056
ann,47,left,1078,1662
ann,47,right,1698,2512
ann,47,left,2536,2579
ann,48,right,183,397
ann,48,left,431,1123
ann,48,right,1158,1363
bob,1,left,141,689
bob,2,left,223,735
bob,2,right,785,1203
bob,2,left,1228,1521
bob,2,right,1566,2412
bob,2,left,2472,3371
bob,3,left,160,374
bob,3,right,413,954
bob,3,left,984,1291
bob,4,left,129,656
bob,5,right,228,398
bob,5,left,427,940
bob,5,right,985,1523
bob,5,left,1567,1908
bob,5,right,1950,2166
bob,6,left,191,568
bob,6,right,601,883
bob,7,left,223,591
bob,7,right,615,972
bob,8,left,220,632
bob,8,right,671,1263
bob,8,left,1319,1727
bob,8,right,1749,1951
bob,8,left,2009,2412
bob,8,right,2440,2718
bob,8,left,2741,3609
bob,8,right,3637,4000
bob,9,left,204,525
bob,9,right,573,866
bob,9,left,921,1387
bob,9,right,1415,1875
bob,9,left,1926,2880
bob,9,right,2910,3074
bob,10,left,150,260
bob,10,right,296,593
bob,10,left,643,1224
bob,10,right,1245,1558
bob,11,left,158,470
bob,11,right,510,1193
bob,12,left,186,460
bob,12,right,496,804
bob,13,right,259,916
bob,13,left,965,1486
bob,13,right,1507,1909
bob,14,right,248,552
bob,14,left,587,1420
bob,14,right,1466,1723
bob,15,left,192,599
bob,15,right,657,1598
bob,15,left,1641,1926
bob,16,right,150,458
bob,16,left,500,932
bob,16,right,957,973
bob,17,right,235,605
bob,17,left,649,1399
bob,17,right,1440,2137
bob,17,left,2187,2760
bob,18,left,254,628
bob,18,right,658,1074
bob,19,left,193,354
bob,19,right,405,773
bob,20,right,149,563
bob,20,left,621,1323
bob,20,right,1369,2006
bob,20,left,2034,2275
bob,20,right,2309,3281
bob,20,left,3309,3765
bob,20,right,3825,4000
bob,21,left,158,304
bob,21,right,353,643
bob,22,left,125,464
bob,22,right,504,984
bob,22,left,1034,1786
bob,23,right,202,642
bob,23,left,695,1161
bob,23,right,1192,1717
bob,23,left,1746,2218
bob,23,right,2264,2636
bob,23,left,2663,2766
bob,24,left,146,520
bob,24,right,562,1009
bob,24,left,1058,1439
bob,25,left,158,1343
bob,25,right,1367,1460
bob,26,right,247,854
bob,26,left,901,1716
bob,26,right,1772,2053
bob,26,left,2095,2467
bob,26,right,2507,2976
bob,26,left,3029,3177
bob,27,left,167,523
bob,27,right,548,1011
bob,27,left,1041,1094
bob,28,left,185,558
bob,28,right,599,1157
bob,29,right,130,488
bob,29,left,537,755
bob,30,left,225,643
bob,31,right,217,833
bob,31,left,891,1542
bob,31,right,1598,2413
bob,32,right,245,646
bob,32,left,666,1124
bob,32,right,1165,1794
bob,32,left,1822,2835
bob,32,right,2876,3011
bob,33,left,139,611
bob,33,right,633,932
bob,34,right,229,464
bob,34,left,489,724
bob,34,right,751,1132
bob,34,left,1157,1502
bob,34,right,1550,1953
bob,34,left,1990,2623
bob,34,right,2654,2909
bob,34,left,2943,3537
bob,34,right,3565,4000
bob,35,left,255,372
bob,35,right,405,1038
bob,35,left,1094,1516
bob,35,right,1576,1932
bob,35,left,1955,2465
bob,35,right,2499,2854
bob,35,left,2890,3325
bob,35,right,3357,3997
bob,36,left,166,414
bob,36,right,454,693
bob,37,left,199,453
bob,37,right,505,862
bob,38,left,229,627
bob,39,left,206,979
bob,39,right,1032,1657
bob,39,left,1704,2506
bob,39,right,2552,3450
bob,39,left,3504,3976
bob,40,left,200,602
bob,40,right,652,1251
bob,40,left,1307,2099
bob,40,right,2124,2547
bob,40,left,2572,2646
bob,41,left,257,440
bob,41,right,491,894
bob,41,left,948,1417
bob,41,right,1461,1766
bob,42,right,259,490
bob,42,left,527,1165
bob,42,right,1198,1570
bob,42,left,1624,1859
bob,42,right,1880,2365
bob,42,left,2423,2720
bob,42,right,2742,3370
bob,42,left,3421,4000
bob,43,left,198,335
bob,43,right,381,757
bob,43,left,811,1126
bob,44,left,185,610
bob,44,right,632,1057
bob,44,left,1092,1533
bob,45,left,218,585
bob,45,right,616,749
bob,46,left,137,735
bob,46,right,791,913
bob,47,left,183,463
bob,47,right,507,609
bob,48,right,126,565
bob,48,left,609,1055
bob,48,right,1102,1569
