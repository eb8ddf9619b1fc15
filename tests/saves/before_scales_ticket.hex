843541766b929a56d240030182b956e9c1e20000000000003440a103cb60447ca7b1e200000000000038401a20a107e20000000000003340
