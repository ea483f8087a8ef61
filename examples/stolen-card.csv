event,id,card,shop,amount
purchase,1,1,10,38.00
purchase,2,1,10,42.00
purchase,3,1,11,35.00
purchase,4,1,10,45.00
purchase,5,1,11,40.00
purchase,6,1,666,55.00
purchase,7,1,666,95.00
purchase,8,1,10,41.00
fraud,6,,,
purchase,9,1,666,120.00
purchase,10,1,11,39.00
