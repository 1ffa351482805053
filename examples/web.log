2027-01-06T10:00:00.100Z POST /checkout send=req-7
2027-01-06T10:00:00.180Z health check passed
2027-01-06T10:00:00.460Z 500 Internal Server Error recv=res-7
