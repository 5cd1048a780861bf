# North dike, spring inspection. Overcast, light wind.
route crest tolerance 12
point  | back  | fore     | distance | design | corr mm | height | note                        | remark
BM-101 | 1.523 |          |          |        |         | 2.3450 |                             |
CR-1   | 0.812 | 0.411    | 50       | 3.455  |    -0.2 | 3.4568 |                             | by the stile
K-1    |       | IS 0.845 |          | 3.425  |         | 3.4232 | LOW by 1.8 mm               | rut
K-2    |       | IS 0.830 |          | 3.425  |         | 3.4382 |                             |
CR-2   | 0.500 | 0.900    | 150      | 3.400  |    -0.6 | 3.3682 | LOW by 31.8 mm              | sheep track
BM-102 |       | 1.2228   | 50       |        |    -0.2 | 2.6452 | error +1.0 mm, limit 6.0 mm |
