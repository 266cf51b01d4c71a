Log: 8 racks, every 600s from 2027-01-05T00:00:00Z to 2027-01-05T23:50:00Z
Supply air: 15.64 to 16.36 C
Overheating: 451.40 degree-minutes, at 2 racks

Work         Max supply   Rise
none              13.88  -2.48
1. seal A03       15.59  -0.77
2. seal B01       19.05  +2.69
3. seal B03       23.56  +7.20

Each step includes those above it, and keeps every predicted inlet 0.50 C under its limit.
The rise is from the warmest logged supply. Sealing is taken to stop 80% of a leak.
A03 limits the last step.

Rank  Rack  Limit  Degree-min  Cause    Leak  Max supply  If sealed              Worst at
   1  A03   27.00      450.20  exhaust   46%       13.88      23.56  2027-01-05T17:20:00Z
   2  B01   27.00        1.20  exhaust   41%       15.59      23.67  2027-01-05T20:00:00Z
   3  B03   27.00        0.00  -         33%       19.05      24.70  2027-01-05T21:30:00Z
   4  A02   27.00        0.00  -          8%       24.61      25.51  2027-01-05T13:10:00Z
   -  A04   27.00        0.00  -           ?       24.96          -  2027-01-05T17:30:00Z
   -  B04   27.00        0.00  -         <2%       25.16          -  2027-01-05T02:10:00Z
   -  A01   27.00        0.00  -         <2%       25.65          -  2027-01-05T01:00:00Z
   5  B02   32.00        0.00  -         20%       27.36      30.06  2027-01-05T17:40:00Z
