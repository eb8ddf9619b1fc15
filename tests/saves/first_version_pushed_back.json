{"settings":{"levels":[0.500000],"levels_by_horizon":[],"window":9,"patience":2},"series":[[{"horizon":1,"group":""},{"window":9,"patience":2,"errors":[[0,0],[0,0],[0,0],[0,0],[0,0],[0,0],[0,0],[0,0],[0,0]],"tracks":[{"level":0.500000,"lower":{"balance":7500000,"misses":1},"upper":{"balance":4000000,"misses":7},"hits":52,"unbounded":3}],"issued":60,"withdrawn":0,"open":[],"most_open":1}]]}
