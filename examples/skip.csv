from,to,reason
2027-01-05T09:10:00Z,2027-01-05T09:10:00Z,a heat gun at A01
