name,flow,protein,ash,reach,lane
Break 1,520,12.4,0.52,Bakers|Clears|Patent,Bakers
Break 2,640,13.2,0.49,Bakers|Clears|Patent,Bakers
Break 3,410,14.8,0.63,Bakers|Clears,Bakers
Break 4,230,16.3,0.98,Bakers|Clears|Feed,Clears
Break 5,120,17.1,1.62,Clears|Feed,Feed
Grader 1,380,12.1,0.47,Patent|Bakers,Bakers
Grader 2,210,13,0.58,Bakers|Clears,Clears
Sizing 1,690,10.3,0.39,Patent|Bakers|Biscuit,Biscuit
Sizing 2,340,10.7,0.43,Patent|Bakers|Biscuit,Patent
Mids 1a,1350,10.8,0.36,Patent|Bakers,Patent
Mids 1b,620,10.2,0.37,Patent|Bakers|Biscuit,Patent
Mids 2,1120,11.2,0.38,Patent|Bakers,Patent
Mids 3,830,11.5,0.44,Patent|Bakers,Bakers
Mids 4,460,11.9,0.56,Patent|Bakers|Clears,Bakers
Mids 5,310,12.3,0.71,Bakers|Clears,Bakers
Mids 6,190,13.1,1.04,Bakers|Clears|Feed,Clears
Mids 7,110,14,1.55,Clears|Feed,Clears
Redust,260,9.6,0.46,Bakers|Biscuit,Biscuit
Tailings,150,12.8,0.88,Bakers|Biscuit|Clears|Feed,Clears
Filter,90,10.1,0.92,Biscuit|Clears|Feed,Biscuit
Duster,130,17.6,2.1,Clears|Feed,Feed
Red dog,240,15.9,2.85,Clears|Feed,Feed
Shorts,980,16.4,4.3,Feed,Feed
Bran,2050,15.8,6.1,Feed,Feed
