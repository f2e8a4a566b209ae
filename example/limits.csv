period,min_percent,max_percent
2028,90,110
2028-Q1,97,103
