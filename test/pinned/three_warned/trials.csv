participant,trial,left_rating,right_rating,choice,rt_ms
cy,1,5,9,right,946
cy,2,5,2,left,832
cy,3,10,8,left,2815
cy,4,2,2,left,2192
cy,5,10,10,left,1813
cy,6,3,6,right,1902
cy,7,6,6,left,2308
cy,8,6,3,left,766
cy,9,0,4,right,884
cy,10,9,9,left,1204
cy,11,10,9,left,3740
cy,12,9,4,left,1055
cy,13,6,10,right,1115
cy,14,2,3,right,1399
cy,15,5,2,left,1571
cy,16,1,3,right,714
cy,17,8,6,left,5789
cy,18,4,2,left,1834
cy,19,8,8,left,921
cy,20,1,4,right,936
cy,21,7,8,right,917
cy,22,3,2,right,4614
cy,23,3,5,right,3587
cy,24,9,5,left,1031
cy,25,10,7,left,1104
cy,26,1,1,right,3454
cy,27,6,5,left,1987
cy,28,6,7,right,3621
cy,29,5,8,left,1610
cy,30,6,4,left,1028
cy,31,6,3,left,854
cy,32,6,5,right,973
cy,33,3,3,right,3181
cy,34,5,7,right,1363
cy,35,7,8,right,2676
cy,36,6,5,left,2766
cy,37,0,1,right,1426
cy,38,4,6,right,1409
cy,39,8,6,left,1644
cy,40,8,10,right,1852
dee,1,999,4,right,2482
dee,2,4,9,right,1307
dee,3,1,2,left,1724
dee,4,10,10,left,620
dee,5,5,7,left,1276
dee,6,10,8,left,900
dee,7,999,2,left,1345
dee,8,4,7,right,1520
dee,9,4,9,right,1214
dee,10,4,3,left,1820
dee,11,4,1,left,1820
dee,12,4,1,left,2299
dee,13,999,0,left,1296
dee,14,6,6,right,1867
dee,15,10,6,left,869
dee,16,6,4,left,854
dee,17,5,9,right,1019
dee,18,2,3,right,614
dee,19,999,4,left,2358
dee,20,6,8,right,1996
dee,21,4,5,left,5381
dee,22,8,5,left,1990
dee,23,9,8,right,974
dee,24,9,5,left,1348
dee,25,999,7,right,1495
dee,26,9,9,right,891
dee,27,10,8,left,778
dee,28,7,7,right,4267
dee,29,2,6,right,844
dee,30,4,2,left,884
dee,31,999,4,left,2097
dee,32,9,7,left,4436
dee,33,9,4,left,1286
dee,34,7,8,left,1820
dee,35,5,7,left,1431
dee,36,5,3,left,1996
dee,37,999,8,left,1144
dee,38,3,2,right,3015
dee,39,0,2,right,2253
dee,40,5,3,left,691
dee,41,5,9,right,2101
dee,42,8,3,left,876
dee,43,999,8,left,1312
dee,44,6,5,left,2686
dee,45,2,0,left,2489
dee,46,3,8,right,1352
dee,47,0,3,right,3184
dee,48,9,6,left,669
dee,49,999,3,right,1220
dee,50,2,5,right,812
dee,51,10,10,left,2040
dee,52,10,6,left,2968
dee,53,7,9,right,1434
dee,54,8,7,left,1763
dee,55,999,10,left,1103
dee,56,4,5,right,7929
dee,57,3,1,left,2234
dee,58,3,2,left,1693
dee,59,9,4,left,703
dee,60,6,9,right,660
eve,1,3,-3,left,1010
eve,2,3,-3.1,left,832
eve,3,3,-3.1,left,1194
eve,4,-2,1.9,right,767
eve,5,2,-2.1,left,1071
eve,6,-3,3,right,639
eve,7,-4,3.9,right,1268
eve,8,4,-4,left,790
eve,9,-2,1.9,right,675
eve,10,4,-4.1,left,563
eve,11,4,-4.1,left,1015
eve,12,4,-4,left,958
eve,13,3,-3,left,1134
eve,14,2,-2,left,1508
eve,15,4,-4,left,1099
eve,16,-4,3.9,right,838
eve,17,-2,1.9,right,1424
eve,18,2,-2.1,left,959
eve,19,4,-3.9,left,1357
eve,20,3,-3,left,887
eve,21,3,-3.1,left,951
eve,22,3,-3,left,1236
eve,23,-4,4,right,592
eve,24,3,-3.1,left,970
eve,25,-2,1.9,right,1165
eve,26,-4,4.1,right,939
eve,27,-3,2.9,right,2033
eve,28,-3,2.9,right,633
eve,29,-2,2.1,right,1368
eve,30,4,-4,left,665
eve,31,-2,2.1,right,943
eve,32,-2,1.9,right,765
eve,33,3,-2.9,left,911
eve,34,3,-2.9,left,881
eve,35,-2,2.1,right,838
eve,36,-2,2,right,2441
eve,37,4,-4.1,left,605
eve,38,2,-2.1,left,825
eve,39,-2,2.1,right,1340
eve,40,-3,3.1,right,799
