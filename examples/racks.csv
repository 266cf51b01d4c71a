rack,limit
A01,27
A02,27
A03,27
A04,27
B01,27
B02,32
B03,27
B04,27
