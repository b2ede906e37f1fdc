series,member,account,contracts
XYZ 2027-01-15 50C,ACME,A-100,60
XYZ 2027-01-15 50C,ACME,A-101,40
XYZ 2027-01-15 50C,BIRCH,B-7,20
XYZ 2027-01-15 50C,BIRCH,B-9,10
XYZ 2027-01-15 45P,ACME,A-102,5
XYZ 2027-01-15 45P,CEDAR,C-1,25
XYZ 2027-01-15 45P,CEDAR,C-2,25
