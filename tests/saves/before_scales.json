{"settings":{"levels":[0.500000],"levels_by_horizon":[],"window":500,"patience":10},"series":[[{"horizon":1,"group":""},{"window":500,"patience":10,"errors":[[-1,-1],[4,4],[2,2]],"tracks":[{"level":0.500000,"lower":{"balance":1500000,"misses":0},"upper":{"balance":1500000,"misses":0},"hits":3,"unbounded":3,"last_patience":10}],"issued":4,"withdrawn":0,"open":[[3,{"forecast":20,"intervals":[{"level":0.500000,"lower":19,"upper":24}],"judged_before":3}]],"most_open":1,"lateness":{"lag":0,"round_start":0,"peak":0}}]]}
