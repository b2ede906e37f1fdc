series,member,contracts
XYZ 2027-01-15 50C,ACME,70
XYZ 2027-01-15 50C,BIRCH,12
XYZ 2027-01-15 45P,ACME,5
XYZ 2027-01-15 45P,CEDAR,30
