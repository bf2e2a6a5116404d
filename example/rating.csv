# Stage is in m, flow in m3/s, and rate in m/h.
limb,stage,flow,rate
rising,0.5,3.1,0.05
rising,1,10.4,0.2
rising,2,35.0,0.4
rising,3,70.9,0.5
rising,4,113.7,0.4
rising,5,157.3,0.1
falling,0.5,3.05,-0.02
falling,1,9.9,-0.05
falling,2,31.5,-0.15
falling,3,61.4,-0.25
falling,4,101.3,-0.2
falling,5,151.1,-0.1
