# Official heights, in meters
BM-101 | 2.3450 | bolt in the sluice wall
BM-102 | 2.6452 | pumping station
