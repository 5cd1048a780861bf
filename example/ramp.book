# The ramp to the harbor, as a loop from a point of the crest survey.
route ramp
point  | back  | fore     | distance | design | corr mm | height | note                        | remark
CR-2   | 1.204 |          |          |        |         | 3.3682 |                             |
R-1    | 1.310 | 1.170    | 40       | 3.400  |    +0.3 | 3.4025 |                             | top of the ramp
# The staff was wiped here.
TP     | 1.455 | 1.962    | 35.5     |        |    +0.2 | 2.7507 |                             |
BM-101 |       | IS 1.860 |          |        |         | 2.3462 | check +1.2 mm               | as a check
CR-2   |       | 0.838    | 62       |        |    +0.5 | 3.3682 | error -1.0 mm, limit 4.4 mm |
