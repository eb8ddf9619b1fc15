{"settings":{"levels":[0.500000],"levels_by_horizon":[],"window":20,"patience":10},"series":[[{"horizon":1,"group":""},{"window":20,"patience":10,"errors":[[0,0],[37,37],[74,74],[111,111],[148,148],[185,185],[222,222],[259,259],[296,296],[333,333],[370,370],[407,407],[444,444],[481,481],[18,18],[55,55],[92,92],[129,129],[166,166],[203,203]],"tracks":[{"level":0.500000,"lower":{"balance":26000000,"misses":246},"upper":{"balance":0,"misses":265},"hits":549,"unbounded":47,"last_patience":108}],"issued":2060,"withdrawn":1000,"open":[],"most_open":1000,"lateness":{"lag":156,"round_start":1041,"peak":194},"last_restart":{"issued":2040,"forgotten":1040}}]]}
