name,price,protein_min,protein_max,ash_min,ash_max,order
Patent,540,10.6,11.4,,0.42,70
Bakers,480,11.8,13,,0.55,75
Biscuit,450,,10.4,,0.5,20
Clears,340,13.5,,0.7,1.2,18
Feed,190,,,,,
