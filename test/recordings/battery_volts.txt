12.60 12.60 12.60 12.60 12.60 12.60 12.60 12.60 12.60 12.60 12.60 12.60 12.60 12.60 12.60 12.60 12.60 12.60 12.60 12.60 12.60 12.60 12.60 12.60 12.60 12.60 12.60 12.60 12.60 12.60 12.60 12.60 12.60 12.60 12.60 12.60 12.60 12.60 12.60 12.60 12.60 12.60 12.60 12.60 12.60 12.60 12.60 12.60 12.60 12.60 12.60 12.60 12.60 12.60 12.60 12.60 12.60 12.60 12.60 12.60 12.60 12.60 12.60 12.60 12.60 12.60 12.60 12.60 12.60 12.60 12.60 12.60 12.60 12.60 12.60 12.60 12.60 12.60 12.60 12.60 12.60 12.60 12.60 12.60 12.60 12.60 12.60 12.60 12.60 12.60 12.60 12.60 12.60 12.60 12.60 12.60 12.60 12.60 12.60 12.60
12.60 12.60 12.60 12.60 12.60 12.60 12.60 12.60 12.60 12.60 12.60 12.60 12.60 12.60 12.60 12.60 12.60 12.60 12.60 12.60 12.60 12.60 12.60 12.60 12.60 10.40 10.40 10.40 10.60 10.60 10.80 10.80 10.80 10.80 11.00 11.00 11.00 11.20 11.20 11.20 11.20 11.20 11.40 11.40 11.40 11.40 11.40 11.40 11.60 11.60 11.60 11.60 11.60 11.60 11.60 11.80 11.80 11.80 11.80 11.80 11.80 11.80 11.80 11.80 11.80 11.80 11.80 12.00 12.00 12.00 12.00 12.00 12.00 12.00 12.00 12.00 12.00 12.00 12.00 11.80 11.80 11.80 11.80 11.80 11.80 11.80 11.60 11.60 11.60 11.60 11.60 11.80 11.80 11.80 11.80 12.00 12.00 12.00 12.20 12.20
12.20 12.20 12.20 12.20 12.20 12.20 12.20 12.20 12.20 12.20 12.20 12.20 12.20 12.20 12.20 12.20 12.20 12.20 12.20 12.20 12.20 12.20 12.20 12.20 12.20 12.20 12.20 12.20 12.20 12.20 12.20 12.20 12.20 12.20 12.20 12.20 12.20 12.20 12.20 12.20 12.20 12.20 12.20 12.00 12.00 12.00 12.00 12.00 12.00 12.00 12.00 12.00 12.00 12.00 12.00 12.00 12.00 12.00 12.00 12.00 12.20 12.20 12.20 12.20 12.20 12.20 12.20 12.20 12.20 12.20 12.20 12.20 12.20 12.20 12.20 12.20 12.20 12.20 12.20 12.20 12.20 12.20 12.20 12.20 12.20 12.20 12.20 12.20 12.20 12.20 12.20 12.20 12.20 12.20 12.20 12.20 12.20 12.20 12.20 12.20
12.20 12.20 12.20 12.20 12.00 12.00 12.00 12.00 12.00 12.00 11.80 11.80 11.80 11.80 11.80 11.80 11.80 11.80 12.00 12.00 12.00 12.00 12.20 12.20 12.20 12.20 12.20 12.20 12.40 12.40 12.40 12.40 12.40 12.40 12.40 12.40 12.40 12.40 12.40 12.20 12.20 12.20 12.20 12.20 12.20 12.20 12.20 12.20 12.20 12.20 12.20 12.20 12.20 12.20 12.20 12.20 12.20 12.20 12.20 12.20 12.20 12.20 12.20 12.20 12.20 12.20 12.20 12.20 12.00 12.00 12.00 12.00 12.00 12.00 12.00 12.00 12.00 12.00 12.00 12.00 12.00 12.00 12.00 12.00 12.20 12.20 12.20 12.20 12.20 12.20 12.20 12.20 12.20 12.20 12.20 12.20 12.20 12.20 12.20 12.20
12.20 12.20 12.20 12.20 12.20 12.20 12.20 12.20 12.20 12.20 12.20 12.20 12.20 12.20 12.20 12.20 12.20 12.20 12.20 12.20 12.20 12.20 12.20 12.20 12.20 12.20 12.20 12.20 12.00 12.00 12.00 12.00 12.00 12.00 11.80 11.80 11.80 11.80 11.80 11.80 11.80 11.80 12.00 12.00 12.00 12.00 12.20 12.20 12.20 12.20 12.20 12.20 12.40 12.40 12.40 12.40 12.40 12.40 12.40 12.40 12.40 12.40 12.40 12.40 12.20 12.20 12.20 12.20 12.20 12.20 12.20 12.20 12.20 12.20 12.20 12.20 12.20 12.20 12.20 12.20 12.20 12.20 12.20 12.20 12.20 12.20 12.20 12.20 12.20 12.20 12.20 12.20 12.00 12.00 12.00 12.00 12.00 12.00 12.00 12.00
12.00 12.00 12.00 12.00 12.00 12.00 12.00 12.00 12.20 12.20 12.20 12.20 12.20 12.20 12.20 12.20 12.20 12.20 12.20 12.20 12.20 12.20 12.20 12.20 12.20 12.20 12.20 12.20 12.20 12.20 12.20 12.20 12.20 12.20 12.20 12.20 12.20 12.20 12.20 12.20 12.20 12.20 12.20 12.20 12.20 12.20 12.20 12.20 12.20 12.20 12.20 12.20 12.00 12.00 12.00 12.00 12.00 12.00 12.00 11.80 11.80 11.80 11.80 11.80 11.80 11.80 11.80 12.00 12.00 12.00 12.20 12.20 12.20 12.20 12.20 12.20 12.20 12.40 12.40 12.40 12.40 12.40 12.40 12.40 12.40 12.40 12.40 12.40 12.40 12.20 12.20 12.20 12.20 12.20 12.20 12.20 12.20 12.20 12.20 12.20
12.20 12.20 12.20 12.20 12.20 12.20 12.20 12.20 12.20 12.20 12.20 12.20 12.20 12.20 12.20 12.20 12.00 12.00 12.00 12.00 12.00 12.00 12.00 12.00 12.00 12.00 12.00 12.00 12.00 12.00 12.00 12.00 12.00 12.20 12.20 12.20 12.20 12.20 12.20 12.20 12.20 12.20 12.20 12.20 12.20 12.20 12.20 12.20 12.20 12.20 12.20 12.20 12.20 12.20 12.20 12.20 12.20 12.20 12.20 12.20 12.20 12.20 12.20 12.20 12.20 12.20 12.20 12.20 12.20 12.20 12.20 12.20 12.20 12.20 12.20 12.20 12.20 12.00 12.00 12.00 12.00 12.00 12.00 12.00 11.80 11.80 11.80 11.80 11.80 11.80 11.80 11.80 12.00 12.00 12.00 12.20 12.20 12.20 12.20 12.20
12.20 12.40 12.40 12.40 12.40 12.40 12.40 12.40 12.40 12.40 12.40 12.40 12.40 12.40 12.20 12.20 12.20 12.20 12.20 12.20 12.20 12.20 12.20 12.20 12.20 12.20 12.20 12.20 12.20 12.20 12.20 12.20 12.20 12.20 12.20 12.20 12.20 12.20 12.20 12.20 12.20 12.00 12.00 12.00 12.00 12.00 12.00 12.00 12.00 12.00 12.00 12.00 12.00 12.00 12.00 12.00 12.00 12.00 12.20 12.20 12.20 12.20 12.20 12.20 12.20 12.20 12.20 12.20 12.20 12.20 12.20 12.20 12.20 12.20 12.20 12.20 12.20 12.20 12.20 12.20 12.20 12.20 12.20 12.20 12.20 12.20 12.20 12.20 12.20 12.20 12.20 12.20 12.20 12.20 12.20 12.20 12.20 12.20 12.20 12.20
12.20 12.20 12.00 12.00 12.00 12.00 12.00 12.00 12.00 11.80 11.80 11.80 11.80 11.80 11.80 11.80 11.80 12.00 12.00 12.00 12.20 12.20 12.20 12.20 12.20 12.20 12.40 12.40 12.40 12.40 12.40 12.40 12.40 12.40 12.40 12.40 12.40 12.40 12.40 12.20 12.20 12.20 12.20 12.20 12.20 12.20 12.20 12.20 12.20 12.20 12.20 12.20 12.20 12.20 12.20 12.20 12.20 12.20 12.20 12.20 12.20 12.20 12.20 12.20 12.20 12.20 12.00 12.00 12.00 12.00 12.00 12.00 12.00 12.00 12.00 12.00 12.00 12.00 12.00 12.00 12.00 12.00 12.00 12.20 12.20 12.20 12.20 12.20 12.20 12.20 12.20 12.20 12.20 12.20 12.20 12.20 12.20 12.20 12.20 12.20
12.20 12.20 12.20 12.20 12.20 12.20 12.20 12.20 12.20 12.20 12.20 12.20 12.20 12.20 12.20 12.20 12.20 12.20 12.20 12.20 12.20 12.20 12.20 12.20 12.20 12.20 12.20 12.00 12.00 12.00 12.00 12.00 12.00 12.00 11.80 11.80 11.80 11.80 11.80 11.80 11.80 11.80 12.00 12.00 12.00 12.20 12.20 12.20 12.20 12.20 12.20 12.40 12.40 12.40 12.40 12.40 12.40 12.40 12.40 12.40 12.40 12.40 12.40 12.40 12.20 12.20 12.20 12.20 12.20 12.20 12.20 12.20 12.20 12.20 12.20 12.20 12.20 12.20 12.20 12.20 12.20 12.20 12.20 12.20 12.20 12.20 12.20 12.20 12.20 12.20 12.20 12.00 12.00 12.00 12.00 12.00 12.00 12.00 12.00 12.00
12.00 12.00 12.00 12.00 12.00 12.00 12.00 12.00 12.20 12.20 12.20 12.20 12.20 12.20 12.20 12.20 12.20 12.20 12.20 12.20 12.20 12.20 12.20 12.20 12.20 12.20 12.20 12.20 12.20 12.20 12.20 12.20 12.20 12.20 12.20 12.20 12.20 12.20 12.20 12.20 12.20 12.20 12.20 12.20 12.20 12.20 12.20 12.20 12.20 12.20 12.20 12.20 12.00 12.00 12.00 12.00 12.00 12.00 12.00 11.80 11.80 11.80 11.80 11.80 11.80 11.80 11.80 12.00 12.00 12.00 12.00 12.20 12.20 12.20 12.20 12.20 12.20 12.40 12.40 12.40 12.40 12.40 12.40 12.40 12.40 12.40 12.40 12.40 12.40 12.20 12.20 12.20 12.20 12.20 12.20 12.20 12.20 12.20 12.20 12.20
12.20 12.20 12.20 12.20 12.20 12.20 12.20 12.20 12.20 12.20 12.20 12.20 12.20 12.20 12.20 12.20 12.20 12.00 12.00 12.00 12.00 12.00 12.00 12.00 12.00 12.00 12.00 12.00 12.00 12.00 12.00 12.00 12.00 12.00 12.20 12.20 12.20 12.20 12.20 12.20 12.20 12.20 12.20 12.20 12.20 12.20 12.20 12.20 12.20 12.20 12.20 12.20 12.20 12.20 12.20 12.20 12.20 12.20 12.20 12.20 12.20 12.20 12.20 12.20 12.20 12.20 12.20 12.20 12.20 12.20 12.20 12.20 12.20 12.20 12.20 12.20 12.20 12.20 12.00 12.00 12.00 12.00 12.00 12.00 11.80 11.80 11.80 11.80 11.80 11.80 11.80 11.80 11.80 12.00 12.00 12.00 12.20 12.20 12.20 12.20
12.20 12.20 12.40 12.40 12.40 12.40 12.40 12.40 12.40 12.40 12.40 12.40 12.40 12.40 12.20 12.20 12.20 12.20 12.20 12.20 12.20 12.20 12.20 12.20 12.20 12.20 12.20 12.20 12.20 12.20 12.20 12.20 12.20 12.20 12.20 12.20 12.20 12.20 12.20 12.20 12.20 12.20 12.00 12.00 12.00 12.00 12.00 12.00 12.00 12.00 12.00 12.00 12.00 12.00 12.00 12.00 12.00 12.00 12.00 12.20 12.20 12.20 12.20 12.20 12.20 12.20 12.20 12.20 12.20 12.20 12.20 12.20 12.20 12.20 12.20 12.20 12.20 12.20 12.20 12.20 12.20 12.20 12.20 12.20 12.20 12.20 12.20 12.20 12.20 12.20 12.20 12.20 12.20 12.20 12.20 12.20 12.20 12.20 12.20 12.20
12.20 12.20 12.20 12.00 12.00 12.00 12.00 12.00 12.00 12.00 11.80 11.80 11.80 11.80 11.80 11.80 11.80 11.80 12.00 12.00 12.00 12.00 12.20 12.20 12.20 12.20 12.20 12.20 12.40 12.40 12.40 12.40 12.40 12.40 12.40 12.40 12.40 12.40 12.40 12.40 12.20 12.20 12.20 12.20 12.20 12.20 12.20 12.20 12.20 12.20 12.20 12.20 12.20 12.20 12.20 12.20 12.20 12.20 12.20 12.20 12.20 12.20 12.20 12.20 12.20 12.20 12.20 12.20 12.00 12.00 12.00 12.00 12.00 12.00 12.00 12.00 12.00 12.00 12.00 12.00 12.00 12.00 12.00 12.00 12.00 12.20 12.20 12.20 12.20 12.20 12.20 12.20 12.20 12.20 12.20 12.20 12.20 12.20 12.20 12.20
12.20 12.20 12.20 12.20 12.20 12.20 12.20 12.20 12.20 12.20 12.20 12.20 12.20 12.20 12.20 12.20 12.20 12.20 12.20 12.20 12.20 12.20 12.20 12.20 12.20 12.20 12.20 12.20 12.20 12.00 12.00 12.00 12.00 12.00 12.00 12.00 11.80 11.80 11.80 11.80 11.80 11.80 11.80 11.80 12.00 12.00 12.00 12.00 12.20 12.20 12.20 12.20 12.20 12.20 12.40 12.40 12.40 12.40 12.40 12.40 12.40 12.40 12.40 12.40 12.40 12.40 12.40 12.20 12.20 12.20 12.20 12.20 12.20 12.20 12.20 12.20 12.20 12.20 12.20 12.20 12.20 12.20 12.20 12.20 12.20 12.20 12.20 12.20 12.20 12.20 12.20 12.20 12.20 12.20 12.00 12.00 12.00 12.00 12.00 12.00
12.00 12.60 12.60 12.60 12.60 12.60 12.60 12.60 12.60 12.60 12.60 12.60 12.60 12.60 12.60 12.60 12.60 12.60 12.60 12.60 12.60 12.60 12.60 12.60 12.60 12.60 12.60 12.60 12.60 12.60 12.60 12.60 12.60 12.60 12.60 12.60 12.60 12.60 12.60 12.60 12.60 12.60 12.60 12.60 12.60 12.60 12.60 12.60 12.60 12.60 12.60 12.60 12.60 12.60 12.60 12.60 12.60 12.60 12.60 12.60 12.60 12.60 12.60 12.60 12.60 12.60 12.60 12.60 12.60 12.60 12.60 12.60 12.60 12.60 12.60 12.60 12.60 12.60 12.60 12.60 12.60 12.60 12.60 12.60 12.60 12.60 12.60 12.60 12.60 12.60 12.60 12.60 12.60 12.60 12.60 12.60 12.60 12.60 12.60 12.60
12.60 12.60 12.60 12.60 12.60 12.60 12.60 12.60 12.60 12.60 12.60 12.60 12.60 12.60 12.60 12.60 12.60 12.60 12.60 12.60 12.60 12.60 12.60 12.60 12.60
