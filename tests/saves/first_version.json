{"settings":{"levels":[0.900000],"levels_by_horizon":[],"window":500,"patience":10},"series":[[{"horizon":5,"group":"bus"},{"window":500,"patience":10,"errors":[[2,2]],"tracks":[{"level":0.900000,"lower":{"balance":100000,"misses":0},"upper":{"balance":100000,"misses":0},"hits":1,"unbounded":1}],"issued":2,"withdrawn":0,"open":[[1,{"forecast":10,"intervals":[{"level":0.900000}]}]],"most_open":1}]]}
