block,period,eur_per_mwh
base,2028,81.40
base,2028-Q1,92.10
base,2028-Q2,68.75
base,2028-Q3,74.30
base,2028-Q4,91.20
base,2028-01,98.50
base,2028-02,96.25
base,2028-03,82.60
peak,2028,90.80
peak,2028-Q1,113.40
peak,2028-Q2,62.90
peak,2028-Q3,70.15
peak,2028-Q4,117.65
peak,2028-01,128.00
peak,2028-02,119.35
peak,2028-03,95.80
