participant,trial,left_rating,right_rating,choice,rt_ms
ann,1,1,4,right,3076
ann,2,5,0,left,993
ann,3,8,5,left,2093
ann,4,4,8,right,2941
ann,5,6,4,left,1347
ann,6,3,0,left,1191
ann,7,7,5,left,1271
ann,8,4,5,right,2497
ann,9,4,3,left,2299
ann,10,2,0,left,555
ann,11,9,6,left,1469
ann,12,6,1,left,1027
ann,13,1,1,left,862
ann,14,1,0,left,860
ann,15,9,4,left,1962
ann,16,4,2,none,4000
ann,17,4,9,right,2233
ann,18,6,2,left,1154
ann,19,4,7,right,1378
ann,20,1,1,left,866
ann,21,5,9,right,809
ann,22,8,8,left,1157
ann,23,6,1,left,1497
ann,24,6,9,left,2853
ann,25,6,6,right,873
ann,26,4,0,left,3499
ann,27,8,9,right,662
ann,28,6,7,left,1798
ann,29,1,1,right,686
ann,30,9,4,left,1450
ann,31,6,7,right,1283
ann,32,2,1,left,2302
ann,33,1,0,left,2187
ann,34,4,9,right,1125
ann,35,4,5,left,1505
ann,36,5,3,left,2141
ann,37,3,4,left,1879
ann,38,4,5,right,2757
ann,39,2,7,right,1029
ann,40,2,7,right,1104
ann,41,1,2,left,2669
ann,42,8,6,none,4000
ann,43,7,5,left,2842
ann,44,5,6,left,3882
ann,45,4,0,right,2238
ann,46,3,5,right,1904
ann,47,5,9,right,2579
ann,48,4,3,left,1363
bob,1,0,1,left,717
bob,2,7,4,left,3371
bob,3,4,9,right,1291
bob,4,9,9,left,656
bob,5,5,3,left,2166
bob,6,8,3,left,883
bob,7,8,4,left,972
bob,8,2,0,none,4000
bob,9,6,7,left,3074
bob,10,3,0,left,1558
bob,11,6,9,right,1193
bob,12,4,3,left,804
bob,13,1,0,left,1909
bob,14,9,5,left,1723
bob,15,6,6,left,1963
bob,16,3,1,right,973
bob,17,0,5,right,2760
bob,18,9,6,left,1074
bob,19,9,7,left,773
bob,20,6,6,none,4000
bob,21,9,10,left,643
bob,22,3,5,right,1800
bob,23,8,5,left,2766
bob,24,7,10,right,1456
bob,25,10,6,left,1460
bob,26,0,3,right,3177
bob,27,3,2,left,1094
bob,28,2,7,right,1202
bob,29,7,7,right,755
bob,30,4,0,left,643
bob,31,4,3,left,2413
bob,32,6,1,left,3011
bob,33,6,10,left,932
bob,34,3,6,none,4000
bob,35,5,6,right,3997
bob,36,3,7,left,693
bob,37,6,5,left,862
bob,38,7,3,left,635
bob,39,4,4,none,4000
bob,40,3,8,right,2646
bob,41,8,3,left,1766
bob,42,2,2,none,4000
bob,43,5,2,left,1126
bob,44,4,3,right,1533
bob,45,4,5,left,749
bob,46,9,10,left,913
bob,47,8,3,left,609
bob,48,6,10,right,1569
