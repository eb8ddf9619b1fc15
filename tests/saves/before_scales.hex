820e13739d84af16ad17e3889e9119f401ea0120a107000a6062823541929a400189af16971791409661e388c38fa0c5ecd0e6fa19f401620383b956196be9c1e2000000000000344003a103cb60447ca7b1e200000000000038401a20a107e200000000000033406362e2000000000000f0bfe2000000000000f0bf62e20000000000001040e2000000000000104062e20000000000000040e20000000000000040000a0401a1062430cb60447cf4ada7b123b70a82710a22481a60e316001a20a1070382710a22481a60e316000383ad200d2c5bd1000000
