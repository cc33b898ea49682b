two lines, 1000 compromises: 65387 requests
two lines, swapped, 1000 compromises: 2926 requests
two lines, 2000 compromises: 255776 requests
two lines, swapped, 2000 compromises: 5854 requests
10000 beaten solutions, 3 objectives, 2 compromises: 10004 requests
before raising by 1, 200 compromises: 2757 requests
raised by 1, leaving 10560 boxes, 200 compromises: 10560 requests
started again with one upper end raised by 1, 200 compromises: 2757 requests
before raising by 1, 2000 compromises: 27777 requests
raised by 1, leaving 1005600 boxes, 2000 compromises: 1005600 requests
started again with one upper end raised by 1, 2000 compromises: 27777 requests
raised in 1 step, 300 compromises: 4272 requests
raised in 100 steps, 300 compromises: 89595 requests
two objectives, 1 compromises: 1 requests
two objectives, widened, 1 compromises: 7455 requests
40 upper ends raised by 1, 4 compromises: 979335 requests
started again with 40 upper ends raised by 1, 4 compromises: 30133 requests
stopped with 47 confirmed, 10000 compromises: 35010 requests
