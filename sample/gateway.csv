reference,merchant,currency,amount,time
pay_001,Acme,USD,19.99,2027-01-04T09:00:00Z
pay_002,"Birch, Ltd",EUR,250.00,2027-01-04T09:05:00Z
pay_003,Acme,USD,5.00,2027-01-04T12:00:00Z
pay_004,Acme,USD,80.00,2027-01-04T13:00:00Z
pay_005,Acme,USD,-19.99,2027-01-04T14:00:00Z
pay_006,"Birch, Ltd",EUR,12.50,yesterday
pay_007,Acme,USD,100.00,2027-01-04T15:00:00Z
pay_008,Acme,USD,42.00,2027-01-04T16:00:00Z
