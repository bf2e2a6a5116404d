time,stage
2027-01-05T06:00:00Z,3.00
2027-01-05T06:05:00Z,-9999
2027-01-05T06:10:00Z,3.06
