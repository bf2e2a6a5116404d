time,stage,flow,limb,correction,steady_flow,rate,status,reason
2027-01-05T06:00:00Z,2.88,60.396,,,60.396,,uncorrected,first_reading
2027-01-05T06:15:00Z,3,70.663,rising,1.0918,64.722,0.4800,corrected,
2027-01-05T08:00:00Z,4.95,151.573,,,151.573,,uncorrected,after_gap
2027-01-05T08:15:00Z,5.04,,,,,,no_flow,out_of_range
2027-01-05T14:00:00Z,3.06,66.927,,,66.927,,uncorrected,after_gap
2027-01-05T14:15:00Z,3,61.536,falling,0.9508,64.722,-0.2400,corrected,
