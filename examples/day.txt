A101 XALD 2027-01-07T06:00Z 2027-01-07T18:00Z Fuel from the north apron only
A102 XALD 2027-01-07T06:00Z PERM crane erected 300 ft
B201 XBRK 2027-01-07T05:00Z 2027-01-07T23:59Z TWY B closed
A103 XALD 2027-01-07T09:00Z 2027-01-07T12:00Z Resurfacing, RWY 09/27
    CLSD to all traffic
B202 XBRK 2027-01-07T07:00Z 2027-01-07T10:00Z bird activity reported
B203 XBRK 2027-01-07T08:00Z 2027-01-07T23:59Z Cancels B201, TWY B no longer closed
