user ann signed in from the office
GET /orders/17 returned 200 in 31 ms
user bo signed in from the office
GET /orders/18 returned 200 in 28 ms
job 401 sent 12 emails
user cy signed in from the airport
GET /orders/19 returned 200 in 35 ms
job 402 sent 9 emails
GET /cart returned 200 in 12 ms
user dee signed in from the office
the disk is full, so nothing was saved
GET /orders/20 returned 200 in 30 ms
job 403 sent 15 emails
user ann signed in from the train
GET /orders/21 returned 200 in 44 ms
certificate expires in 3 days
user eli signed in from the office
GET /cart returned 200 in 11 ms
job 404 sent 12 emails
GET /orders/22 returned 200 in 29 ms
