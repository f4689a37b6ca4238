length_mm,error_mm
343.8,0.8
330.7,-1.1
318.4,0.3
306.7,1.6
295.6,-0.4
285.2,-1.9
275.2,0.9
265.8,0.0
256.9,-0.7
248.4,1.2
240.3,-1.4
232.6,0.5
225.3,-0.2
218.3,1.0
211.7,-0.9
