2 objectives, 10000 compromises: 10001 requests
3 objectives, 10000 compromises: 38901 requests
4 objectives, 1000 compromises: 20209 requests
5 objectives, 300 compromises: 35562 requests
6 objectives, 100 compromises: 36859 requests
8 objectives, 60 compromises: 173498 requests
giving up, 5 objectives, 300 compromises: 38701 requests
giving up, 8 objectives, 60 compromises: 78887 requests
after widening from 100000, 5 objectives, 300 compromises: 29929 requests
after widening from 900000, 2 objectives, 10000 compromises: 994 requests
after widening from 900000, 4 objectives, 1000 compromises: 2073 requests
after widening from 900000, 5 objectives, 300 compromises: 4272 requests
after widening from 900000, 8 objectives, 60 compromises: 34296 requests
