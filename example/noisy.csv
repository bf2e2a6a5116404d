time,stage
2027-01-05T06:00:00Z,3.000
2027-01-05T06:05:00Z,3.006
2027-01-05T06:10:00Z,2.998
2027-01-05T06:15:00Z,3.004
2027-01-05T06:20:00Z,3.046
2027-01-05T06:25:00Z,3.580
