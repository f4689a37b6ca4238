at,what,pendulum,amount
10m,hold,8,1550ms
4h,stretch,3,5
5h,stretch,3,-5
9h,cut,12,1m
