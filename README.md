# notices

Reads a day's aviation notices, and prints them for each airfield.
