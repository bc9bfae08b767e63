batch,time,reference,merchant,amount,currency
7,2027-01-05T02:00:00Z,pay_005,Acme,-19.99,USD
7,2027-01-05T02:00:00Z,pay_001,Acme,19.99,USD
7,2027-01-04T10:20:00+01:00,PAY-002,"Birch, Ltd",250,EUR
7,2027-01-04T11:30:00Z,,Acme,5.00,USD
7,2027-01-04T12:30:00Z,,Acme,5.00,USD
7,2027-01-05T02:00:00Z,pay_004,Acme,78.50,USD
7,2027-01-05T02:00:00Z,pay_007,Acme,60.00,USD
8,2027-01-06T02:00:00Z,pay_007,Acme,40.00,USD
8,2027-01-06T02:00:00Z,pay_008,Acme,42.00,CAD
