box (Box)

Prize        On draw 1    On draw 10000
i0_0   0.00% -> <0.01%  0.00% -> <0.01%
i0_1   0.00% -> <0.01%  0.00% -> <0.01%
i0_2             0.01%            0.01%
i0_3             0.01%            0.01%
i0_4   0.00% -> <0.01%  0.00% -> <0.01%
i0_5   0.00% -> <0.01%  0.00% -> <0.01%
i0_6             0.01%            0.01%
i0_7   0.00% -> <0.01%  0.00% -> <0.01%
i0_8   0.00% -> <0.01%  0.00% -> <0.01%
i0_9   0.00% -> <0.01%  0.00% -> <0.01%
i0_10  0.00% -> <0.01%  0.00% -> <0.01%
i0_11  0.00% -> <0.01%  0.00% -> <0.01%
i0_12  0.00% -> <0.01%  0.00% -> <0.01%
i0_13            0.01%            0.01%
i0_14            0.01%            0.01%
i0_15            0.01%            0.01%
i0_16            0.01%            0.01%
i0_17  0.00% -> <0.01%  0.00% -> <0.01%
i0_18  0.00% -> <0.01%  0.00% -> <0.01%
i0_19  0.00% -> <0.01%  0.00% -> <0.01%
i1_0   0.00% -> <0.01%  0.00% -> <0.01%
i1_1             0.01%            0.01%
i1_2   0.00% -> <0.01%  0.00% -> <0.01%
i1_3             0.01%            0.01%
i1_4   0.00% -> <0.01%  0.00% -> <0.01%
i1_5             0.01%            0.01%
i1_6             0.01%            0.01%
i1_7             0.01%            0.01%
i1_8   0.00% -> <0.01%  0.00% -> <0.01%
i1_9   0.00% -> <0.01%  0.00% -> <0.01%
i1_10  0.00% -> <0.01%  0.00% -> <0.01%
i1_11            0.01%            0.01%
i1_12            0.01%            0.01%
i1_13            0.01%            0.01%
i1_14  0.00% -> <0.01%  0.00% -> <0.01%
i1_15  0.00% -> <0.01%  0.00% -> <0.01%
i1_16            0.01%            0.01%
i1_17            0.01%            0.01%
i1_18            0.01%            0.01%
i1_19            0.01%            0.01%
i2_0             0.01%            0.01%
i2_1   0.00% -> <0.01%  0.00% -> <0.01%
i2_2             0.01%            0.01%
i2_3             0.01%            0.01%
i2_4             0.01%            0.01%
i2_5   0.00% -> <0.01%  0.00% -> <0.01%
i2_6             0.01%            0.01%
i2_7             0.01%            0.01%
i2_8             0.01%            0.01%
i2_9   0.00% -> <0.01%  0.00% -> <0.01%
i2_10  0.00% -> <0.01%  0.00% -> <0.01%
i2_11  0.00% -> <0.01%  0.00% -> <0.01%
i2_12  0.00% -> <0.01%  0.00% -> <0.01%
i2_13  0.00% -> <0.01%  0.00% -> <0.01%
i2_14  0.00% -> <0.01%  0.00% -> <0.01%
i2_15            0.01%            0.01%
i2_16  0.00% -> <0.01%  0.00% -> <0.01%
i2_17            0.01%            0.01%
i2_18            0.01%            0.01%
i2_19            0.01%            0.01%
i3_0   0.00% -> <0.01%  0.00% -> <0.01%
i3_1             0.01%            0.01%
i3_2   0.00% -> <0.01%  0.00% -> <0.01%
i3_3             0.01%            0.01%
i3_4             0.01%            0.01%
i3_5             0.01%            0.01%
i3_6   0.00% -> <0.01%  0.00% -> <0.01%
i3_7   0.00% -> <0.01%  0.00% -> <0.01%
i3_8             0.01%            0.01%
i3_9             0.01%            0.01%
i3_10  0.00% -> <0.01%  0.00% -> <0.01%
i3_11  0.00% -> <0.01%  0.00% -> <0.01%
i3_12  0.00% -> <0.01%  0.00% -> <0.01%
i3_13  0.00% -> <0.01%  0.00% -> <0.01%
i3_14  0.00% -> <0.01%  0.00% -> <0.01%
i3_15            0.01%            0.01%
i3_16            0.01%            0.01%
i3_17  0.00% -> <0.01%  0.00% -> <0.01%
i3_18  0.00% -> <0.01%  0.00% -> <0.01%
i3_19            0.01%            0.01%
gold            99.60%           99.60%

Prize         Within 1        Within 10000  Expected draws
i0_0   0.00% -> <0.01%              23.74%        36901.18
i0_1   0.00% -> <0.01%              30.40%        27592.67
i0_2             0.01%              63.30%         9976.44
i0_3             0.01%              58.46%        11384.86
i0_4   0.00% -> <0.01%               1.03%       966767.06
i0_5   0.00% -> <0.01%               6.98%       138109.58
i0_6             0.01%              39.76%        19729.94
i0_7   0.00% -> <0.01%              38.05%        20884.65
i0_8   0.00% -> <0.01%              24.62%        35378.49
i0_9   0.00% -> <0.01%              35.86%        22519.47
i0_10  0.00% -> <0.01%               3.86%       254233.71
i0_11  0.00% -> <0.01%              24.07%        36319.10
i0_12  0.00% -> <0.01%              32.49%        25457.14
i0_13            0.01%              70.34%         8229.26
i0_14            0.01%              56.55%        11997.37
i0_15            0.01%              70.80%         8123.59
i0_16            0.01%              61.10%        10591.35
i0_17  0.00% -> <0.01%              37.56%        21231.70
i0_18  0.00% -> <0.01%              20.38%        43884.77
i0_19  0.00% -> <0.01%               5.87%       165171.36
i1_0   0.00% -> <0.01%              19.98%        44858.41
i1_1             0.01%              52.92%        13275.23
i1_2   0.00% -> <0.01%              34.94%        23262.32
i1_3             0.01%              44.44%        17018.11
i1_4   0.00% -> <0.01%               7.44%       129280.42
i1_5             0.01%              41.81%        18468.63
i1_6             0.01%              42.96%        17810.12
i1_7             0.01%              50.42%        14252.77
i1_8   0.00% -> <0.01%               6.60%       146564.72
i1_9   0.00% -> <0.01%              37.97%        20937.82
i1_10  0.00% -> <0.01%              10.82%        87335.38
i1_11            0.01%              55.14%        12476.48
i1_12            0.01%              53.58%        13030.03
i1_13            0.01%              41.09%        18899.75
i1_14  0.00% -> <0.01%              37.81%        21051.68
i1_15  0.00% -> <0.01%               9.19%       103714.42
i1_16            0.01%              49.08%        14816.35
i1_17            0.01%              49.77%        14522.28
i1_18            0.01%              54.36%        12750.79
i1_19            0.01%              47.63%        15461.76
i2_0             0.01%              43.68%        17419.00
i2_1   0.00% -> <0.01%              21.84%        40573.68
i2_2             0.01%              54.26%        12784.08
i2_3             0.01%              53.25%        13151.16
i2_4             0.01%              45.53%        16459.36
i2_5   0.00% -> <0.01%              38.17%        20800.22
i2_6             0.01%              41.51%        18648.09
i2_7             0.01%              60.33%        10815.10
i2_8             0.01%              55.70%        12281.51
i2_9   0.00% -> <0.01%               4.06%       241418.94
i2_10  0.00% -> <0.01%              25.17%        34488.42
i2_11  0.00% -> <0.01%              13.38%        69638.25
i2_12  0.00% -> <0.01%               6.03%       160872.71
i2_13  0.00% -> <0.01%              35.28%        22981.82
i2_14  0.00% -> <0.01%              19.49%        46128.60
i2_15            0.01%              43.70%        17407.56
i2_16  0.00% -> <0.01%              22.05%        40143.57
i2_17            0.01%              55.10%        12488.95
i2_18            0.01%              58.93%        11238.67
i2_19            0.01%              43.47%        17534.80
i3_0   0.00% -> <0.01%              21.79%        40679.92
i3_1             0.01%              48.66%        14999.76
i3_2   0.00% -> <0.01%              36.27%        22200.21
i3_3             0.01%              64.83%         9569.60
i3_4             0.01%              62.86%        10097.02
i3_5             0.01%              45.57%        16439.33
i3_6   0.00% -> <0.01%               4.09%       239307.52
i3_7   0.00% -> <0.01%              25.36%        34186.79
i3_8             0.01%              62.97%        10065.41
i3_9             0.01%              46.75%        15871.35
i3_10  0.00% -> <0.01%              17.65%        51501.98
i3_11  0.00% -> <0.01%              26.30%        32776.41
i3_12  0.00% -> <0.01%               2.72%       363175.73
i3_13  0.00% -> <0.01%              17.53%        51882.25
i3_14  0.00% -> <0.01%              25.56%        33882.74
i3_15            0.01%              63.65%         9882.64
i3_16            0.01%              53.17%        13180.70
i3_17  0.00% -> <0.01%               3.96%       247357.24
i3_18  0.00% -> <0.01%              24.65%        35336.75
i3_19            0.01%              60.42%        10789.03
gold            99.60%  100.00% -> >99.99%            1.00

Notices that need correcting: 1 of 1
  box (Box): 123 possible wins shown as 0%, 1 uncertain win shown as 100%
