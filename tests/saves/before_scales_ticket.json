{"horizon":1,"group":"","number":3,"terms":{"forecast":20,"intervals":[{"level":0.500000,"lower":19,"upper":24}]}}
