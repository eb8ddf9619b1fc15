{"settings":{"levels":[0.900000],"levels_by_horizon":[],"window":100,"patience":10},"series":[[{"horizon":1,"group":""},{"window":100,"patience":10,"errors":[[0.3,0.3],[-2.6,-2.6],[2.5,2.5],[-0.7,-0.7],[1.8,1.8],[4.3,4.3],[3.5,3.5],[-3.1,-3.1],[0.5,0.5],[-2.1,-2.1],[2.2,2.2],[-1.4,-1.4],[1.6,1.6],[1.9,1.9],[1.7,1.7],[3.1,3.1],[-1,-1],[0.1,0.1],[-4.4,-4.4],[-3.3,-3.3],[0.1,0.1],[0.7,0.7],[0.8,0.8],[-1.7,-1.7],[1,1],[0.8,0.8],[2.6,2.6],[0.6,0.6],[3.3,3.3],[1.9,1.9],[-0.0,-0.0],[1.7,1.7],[0,0],[2.9,2.9],[-3,-3],[-0.5,-0.5],[1.5,1.5],[-2.1,-2.1],[-0.6,-0.6],[3.1,3.1],[-2.7,-2.7],[0.1,0.1],[1.8,1.8],[-0.6,-0.6],[2.2,2.2],[0.7,0.7],[-1.6,-1.6],[2.3,2.3],[-0.5,-0.5],[-1.7,-1.7],[-2.5,-2.5],[1.3,1.3],[-1,-1],[-0.7,-0.7],[-2.4,-2.4],[-0.7,-0.7],[-1.2,-1.2],[1.1,1.1],[0.6,0.6],[0.6,0.6],[-0.1,-0.1],[-2.4,-2.4],[2.2,2.2],[-0.5,-0.5],[1.3,1.3],[3,3],[2.7,2.7],[3.8,3.8],[-3.7,-3.7],[-0.4,-0.4],[1.7,1.7],[3,3],[1.4,1.4],[1.3,1.3],[1.4,1.4],[-6,-6],[-2.1,-2.1],[1.9,1.9],[-1.6,-1.6],[-0.1,-0.1],[-2.5,-2.5],[1.9,1.9],[5.7,5.7],[1,1],[-0.6,-0.6],[0.3,0.3],[1,1],[-1.5,-1.5],[-0.4,-0.4],[0.8,0.8],[-2.4,-2.4],[3.2,3.2],[0.7,0.7],[1.7,1.7],[3,3],[1.8,1.8],[2.2,2.2],[1.2,1.2],[-0.7,-0.7],[-1,-1]],"tracks":[{"level":0.900000,"lower":{"balance":230000000,"misses":50},"upper":{"balance":-122000000,"misses":226},"hits":3024,"unbounded":19}],"issued":3301,"withdrawn":0,"open":[[3300,{"forecast":0,"intervals":[{"level":0.900000,"lower":-3,"upper":3.5}]}]],"most_open":3000}]]}
