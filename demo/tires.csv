test,load,angle,force
T01,19850,0,0
T02,20070,2,6806
T03,20040,4,11282
T04,19780,6,13423
T05,19930,8,14580
T06,20280,12,15486
T07,20080,16,15376
T08,30000,0,0
T09,30100,2,9610
T10,30070,4,16132
T11,29740,6,19438
T12,30080,8,21326
T13,29700,12,22172
T14,30280,16,22688
T15,40230,0,0
T16,40000,2,11998
T17,39860,4,20346
T18,40050,6,25116
T19,39840,8,27354
T20,39820,12,28978
T21,50150,0,0
T22,50000,2,14040
T23,50040,4,24179
T24,50230,6,30153
T25,50050,8,33157
T26,50000,12,35415
T27,59950,0,0
T28,60100,2,15736
T29,60250,4,27456
T30,59790,6,34349
T31,59840,8,38212
T32,100100,0,0
T33,99790,2,19087
T34,100250,4,34821
T35,110290,0,0
T36,110030,2,19167
T37,109940,4,35312
