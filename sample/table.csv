pressure_kpa,temperature_c,density_kg_m3
2000,-10,48.784
2000,-5,47.112
2000,0,45.610
2000,5,44.246
2000,10,42.996
2000,15,41.843
2000,20,40.772
2000,25,39.774
2000,30,38.839
2000,35,37.960
2000,40,37.130
2000,45,36.346
2500,-10,65.585
2500,-5,62.739
2500,0,60.290
2500,5,58.138
2500,10,56.217
2500,15,54.482
2500,20,52.900
2500,25,51.447
2500,30,50.102
2500,35,48.852
2500,40,47.684
2500,45,46.589
3000,-10,984.513
3000,-5,81.515
3000,0,77.395
3000,5,73.968
3000,10,71.029
3000,15,68.454
3000,20,66.161
3000,25,64.095
3000,30,62.214
3000,35,60.489
3000,40,58.896
3000,45,57.417
3500,-10,987.584
3500,-5,958.938
3500,0,926.961
3500,5,92.692
3500,10,88.065
3500,15,84.198
3500,20,80.873
3500,25,77.955
3500,30,75.355
3500,35,73.011
3500,40,70.877
3500,45,68.919
4000,-10,990.562
4000,-5,962.541
4000,0,931.488
4000,5,895.966
4000,10,108.506
4000,15,102.452
4000,20,97.528
4000,25,93.371
4000,30,89.773
4000,35,86.601
4000,40,83.766
4000,45,81.203
4500,-10,993.453
4500,-5,966.013
4500,0,935.798
4500,5,901.608
4500,10,135.111
4500,15,124.632
4500,20,116.957
4500,25,110.874
4500,30,105.828
4500,35,101.514
4500,40,97.748
4500,45,94.405
5000,-10,996.264
5000,-5,969.364
5000,0,939.915
5000,5,906.900
5000,10,868.402
5000,15,154.205
5000,20,140.775
5000,25,131.360
5000,30,124.070
5000,35,118.112
5000,40,113.072
5000,45,108.706
5500,-10,998.999
5500,-5,972.604
5500,0,943.857
5500,5,911.891
5500,10,875.149
5500,15,830.258
5500,20,173.038
5500,25,156.565
5500,30,145.419
5500,35,136.941
5500,40,130.091
5500,45,124.343
6000,-10,1001.662
6000,-5,975.742
6000,0,947.642
6000,5,916.618
6000,10,881.389
6000,15,839.386
6000,20,783.687
6000,25,190.793
6000,30,171.608
6000,35,158.889
6000,40,149.319
6000,45,141.640
6500,-10,1004.260
6500,-5,978.784
6500,0,951.285
6500,5,921.114
6500,10,887.205
6500,15,847.549
6500,20,797.420
6500,25,717.517
6500,30,206.715
6500,35,185.557
6500,40,171.562
6500,45,161.060
7000,-10,1006.794
7000,-5,981.739
7000,0,954.797
7000,5,925.405
7000,10,892.661
7000,15,854.963
7000,20,808.902
7000,25,744.140
7000,30,266.868
7000,35,220.390
7000,40,198.187
7000,45,183.291
7500,-10,1009.270
7500,-5,984.611
7500,0,958.189
7500,5,929.510
7500,10,897.807
7500,15,861.776
7500,20,818.863
7500,25,762.611
7500,30,660.764
7500,35,273.708
7500,40,231.816
7500,45,209.414
8000,-10,1011.689
8000,-5,987.406
8000,0,961.471
8000,5,933.449
8000,10,902.682
8000,15,868.093
8000,20,827.712
8000,25,777.158
8000,30,702.059
8000,35,425.133
8000,40,278.486
8000,45,241.255
8500,-10,1014.055
8500,-5,990.128
8500,0,964.651
8500,5,937.238
8500,10,907.317
8500,15,873.994
8500,20,835.710
8500,25,789.325
8500,30,726.631
8500,35,608.544
8500,40,355.968
8500,45,282.153
9000,-10,1016.371
9000,-5,992.783
9000,0,967.737
9000,5,940.888
9000,10,911.740
9000,15,879.538
9000,20,843.028
9000,25,799.870
9000,30,744.806
9000,35,661.274
9000,40,483.797
9000,45,338.259
9500,-10,1018.639
9500,-5,995.374
9500,0,970.734
9500,5,944.411
9500,10,915.973
9500,15,884.774
9500,20,849.790
9500,25,809.226
9500,30,759.469
9500,35,691.478
9500,40,576.704
9500,45,415.371
10000,-10,1020.862
10000,-5,997.904
10000,0,973.648
10000,5,947.818
10000,10,920.033
10000,15,889.739
10000,20,856.088
10000,25,817.669
10000,30,771.878
10000,35,713.117
10000,40,627.367
10000,45,496.889
