test,load,angle,force
R01,19900,2.03,6471
R02,19900,2.03,6437
R03,20130,2.01,6494
R04,19790,4.03,11154
R05,20050,3.98,11371
R06,19870,4.05,11390
R07,30100,2.01,9072
R08,29840,1.97,8906
R09,30080,2,9119
R10,30170,4.06,16291
R11,30230,4.03,16219
R12,30240,3.94,16334
R13,39920,2.01,11341
R14,39990,2.05,11632
R15,40020,2,11354
R16,40110,4.01,20902
R17,39830,3.99,20178
R18,39830,4.01,20329
