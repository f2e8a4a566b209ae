date,from,to
2028-03-26,02:00,03:00
2028-10-29,03:00,02:00
