series,member,contracts,open
XYZ 2027-01-15 50C,ACME,70,100
XYZ 2027-01-15 50C,BIRCH,12,30
XYZ 2027-01-15 45P,ACME,5,5
XYZ 2027-01-15 45P,CEDAR,30,50
