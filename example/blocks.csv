block,days,hours,lot_mw
base,Mon-Sun,00:00-24:00,1
peak,Mon-Fri,08:00-20:00,1
