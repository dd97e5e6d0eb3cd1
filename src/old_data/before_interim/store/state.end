
3933924263 6420 12 2 3564
