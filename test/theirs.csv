version,road grip,impact x m,impact y m,impact direction deg,impact bounce,impact friction,Sedan speed km/h,Sedan mass kg,Sedan heading deg,Sedan rolling drag,Sedan contact forward m,Sedan contact left m,Sedan rest x m,Sedan rest y m,Sedan rest heading deg,Hatchback speed km/h,Hatchback mass kg,Hatchback heading deg,Hatchback rolling drag,Hatchback contact forward m,Hatchback contact left m,Hatchback rest x m,Hatchback rest y m,Hatchback rest heading deg
443012,0.7179865,-0.02876693,0.17518753,-8.001748,0.11735947,0.5168247,68.48744,1516.5729,-2.8237734,0.058159992,2.0409136,0.046504885,13.156544,5.72306,32.90874,37.262783,1161.7535,89.960815,0.1356095,-0.8510102,0.64420253,12.585979,11.982883,202.15466
S7,0.6201,0.2999,0.2999,6.3503,0.2186,0.441,54.951,1559.9999,-0.3982,0.0101,2.0001,-0.1999,0,0,0,34.4999,1140.0001,87.0001,0.0101,-0.9498,0.798,0,0,0
S8,0.5,0.2999,0.2999,6.3503,0.2186,0.441,50,1559.9999,-0.3982,0.0101,2.0001,-0.1999,0,0,0,34.4999,0,87.0001,0.0101,-0.9498,0.798,0,0,0
