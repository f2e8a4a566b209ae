block,period,mw
base,2028,15
base,2028-Q1,5
peak,2028,2.5
