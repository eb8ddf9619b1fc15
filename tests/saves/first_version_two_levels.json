{"settings":{"levels":[0.500000,0.600000],"levels_by_horizon":[],"window":5,"patience":10},"series":[[{"horizon":1,"group":""},{"window":5,"patience":10,"errors":[[2,2],[1,1],[5,5],[-1,-1],[3,3]],"tracks":[{"level":0.500000,"lower":{"balance":1500000,"misses":1},"upper":{"balance":1500000,"misses":1},"hits":5,"unbounded":3},{"level":0.600000,"lower":{"balance":800000,"misses":1},"upper":{"balance":800000,"misses":1},"hits":5,"unbounded":4}],"issued":8,"withdrawn":0,"open":[[7,{"forecast":10,"intervals":[{"level":0.500000,"lower":9,"upper":15},{"level":0.600000,"lower":9,"upper":15}]}]],"most_open":1}]]}
