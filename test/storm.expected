Sampled 1,000,000 days with seed 1, and 1,038 survived the observations.
  observation  days that fit
  storm                1,038

Reran 1,038 days with bonus = 0.

Means, paired differences (rerun - actual), and days by how the rerun compares:
  variable   actual  rerun  difference  std error  lower  same  higher
  bonus           4      0          -4          0  1,038     0       0
  drivers1    251.9  219.9      -31.98      0.015  1,038     0       0
  queue1      15.81  119.7      +103.9       0.98      0     5   1,033
  wait1       1.065  1.553     +0.4878     0.0051      0     5   1,033
  drivers2    251.5  219.5      -32.01      0.015  1,038     0       0
  queue2      28.42  243.2      +214.8        1.4      0     1   1,037
  wait2       1.117  2.118      +1.002     0.0074      0     1   1,037
  drivers3    251.7  219.7         -32      0.015  1,038     0       0
  queue3      37.03  364.4      +327.4        1.8      0     0   1,038
  wait3       1.151  2.671      +1.519     0.0094      0     0   1,038
  drivers4    251.9  219.9      -31.99      0.015  1,038     0       0
  queue4      43.93  484.7      +440.7        2.1      0     0   1,038
  wait4       1.179  3.217      +2.039      0.011      0     0   1,038
  drivers5      252    220      -31.99      0.015  1,038     0       0
  queue5       48.4  604.2      +555.8        2.4      0     0   1,038
  wait5       1.196  3.759      +2.564      0.013      0     0   1,038
  drivers6    252.4  220.4      -31.97      0.015  1,038     0       0
  queue6      50.91  722.2      +671.3        2.7      0     0   1,038
  wait6       1.206  4.291      +3.085      0.014      0     0   1,038
  drivers7    251.9  219.9         -32      0.016  1,038     0       0
  queue7      54.84  841.7      +786.9        2.9      0     0   1,038
  wait7       1.222  4.845      +3.622      0.016      0     0   1,038
  drivers8    251.4  219.4      -32.02      0.015  1,038     0       0
  queue8      60.61  964.1      +903.5        3.2      0     0   1,038
  wait8       1.245   5.41      +4.165      0.017      0     0   1,038
  drivers9    251.9  219.9      -32.02      0.016  1,038     0       0
  queue9      64.88   1086       +1021        3.4      0     0   1,038
  wait9       1.262  5.956      +4.694      0.018      0     0   1,038
  drivers10   252.2  220.2      -32.01      0.015  1,038     0       0
  queue10      66.1   1205       +1139        3.5      0     0   1,038
  wait10      1.266  6.489      +5.222      0.019      0     0   1,038
  drivers11   251.8  219.8      -32.02      0.016  1,038     0       0
  queue11     69.88   1326       +1256        3.7      0     0   1,038
  wait11      1.282  7.054      +5.771       0.02      0     0   1,038
  drivers12   252.2  220.1      -32.03      0.015  1,038     0       0
  queue12     73.03   1446       +1373        3.9      0     0   1,038
  wait12      1.295  7.593      +6.298      0.021      0     0   1,038
  drivers13   251.8  219.7      -32.01      0.015  1,038     0       0
  queue13     77.54   1569       +1492          4      0     0   1,038
  wait13      1.313  8.164      +6.851      0.022      0     0   1,038
  drivers14   252.5  220.5      -31.99      0.016  1,038     0       0
  queue14     77.03   1687       +1610        4.2      0     0   1,038
  wait14      1.309  8.671      +7.361      0.023      0     0   1,038
  drivers15   251.7  219.7      -32.03      0.015  1,038     0       0
  queue15     79.21   1807       +1728        4.4      0     0   1,038
  wait15      1.319  9.249       +7.93      0.024      0     0   1,038
  drivers16   252.6  220.6         -32      0.016  1,038     0       0
  queue16     78.91   1924       +1845        4.6      0     0   1,038
  wait16      1.318  9.749      +8.431      0.026      0     0   1,038
  drivers17   252.1  220.1         -32      0.016  1,038     0       0
  queue17     80.57   2044       +1963        4.8      0     0   1,038
  wait17      1.324  10.31      +8.987      0.026      0     0   1,038
  drivers18   251.8  219.7      -32.01      0.015  1,038     0       0
  queue18     81.95   2164       +2082        4.9      0     0   1,038
  wait18       1.33  10.88      +9.547      0.028      0     0   1,038
  drivers19   251.9  219.9      -32.01      0.016  1,038     0       0
  queue19     82.94   2285       +2202        5.1      0     0   1,038
  wait19      1.334  11.42      +10.08      0.029      0     0   1,038
  drivers20   252.1  220.1      -31.99      0.015  1,038     0       0
  queue20     85.03   2406       +2321        5.2      0     0   1,038
  wait20      1.342  11.96      +10.62      0.029      0     0   1,038
  drivers21     252    220      -32.01      0.015  1,038     0       0
  queue21     85.86   2527       +2442        5.4      0     0   1,038
  wait21      1.345  12.52      +11.17      0.031      0     0   1,038
  drivers22   251.3  219.3      -32.01      0.015  1,038     0       0
  queue22     88.94   2651       +2562        5.5      0     0   1,038
  wait22      1.359  13.12      +11.76      0.032      0     0   1,038
  drivers23     252    220         -32      0.015  1,038     0       0
  queue23     89.72   2771       +2682        5.6      0     0   1,038
  wait23      1.361  13.63      +12.27      0.032      0     0   1,038
  drivers24   251.9  219.9         -32      0.015  1,038     0       0
  queue24     89.42   2890       +2801        5.8      0     0   1,038
  wait24      1.361  14.19      +12.83      0.034      0     0   1,038

The first pairs:
  variable  day  actual  rerun  difference
  queue1     24       0     54         +54

Paths from bonus to queue1, and the days on which the change traveled each:
  1,033  bonus -> drivers1 -> queue1

Not downstream of bonus, so the same in both runs:
  storm, u1, v1, u2, v2, u3, v3, u4, v4, u5, v5, u6, v6, u7, v7, u8, v8, u9, v9, u10, v10, u11, v11, u12, v12, u13, v13, u14, v14, u15, v15, u16, v16, u17, v17, u18, v18, u19, v19, u20, v20, u21, v21, u22, v22, u23, v23, u24, v24, queue0, requests1, requests2, requests3, requests4, requests5, requests6, requests7, requests8, requests9, requests10, requests11, requests12, requests13, requests14, requests15, requests16, requests17, requests18, requests19, requests20, requests21, requests22, requests23, requests24
