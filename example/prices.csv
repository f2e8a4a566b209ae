block,period,eur_per_mwh,bid_eur_per_mwh
base,2028,81.40,80.90
base,2028-Q1,92.10,91.60
base,2028-Q2,68.75,68.25
base,2028-Q3,74.30,73.80
base,2028-Q4,91.20,90.70
base,2028-01,98.50,98.00
base,2028-02,96.25,95.75
base,2028-03,82.60,82.10
peak,2028,90.80,90.00
peak,2028-Q1,113.40,112.60
peak,2028-Q2,62.90,62.10
peak,2028-Q3,70.15,69.35
peak,2028-Q4,117.65,116.85
peak,2028-01,128.00,127.20
peak,2028-02,119.35,118.55
peak,2028-03,95.80,95.00
