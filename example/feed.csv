time,stage
2027-01-05T06:00:00Z,2.88
2027-01-05T06:15:00Z,3.00
2027-01-05T08:00:00Z,4.95
2027-01-05T08:15:00Z,5.04
2027-01-05T14:00:00Z,3.06
2027-01-05T14:15:00Z,3.00
