XY101 XALD departure 2027-01-07T08:00Z 2027-01-07T09:00Z
XY101 XBRK destination 2027-01-07T11:00Z 2027-01-07T12:00Z
XY102 XBRK departure 2027-01-07T05:00Z 2027-01-07T06:00Z
XY102 XCOL destination 2027-01-07T08:00Z 2027-01-07T09:00Z
