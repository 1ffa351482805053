2027-01-06T10:00:00.290Z query failed send=res-7 recv=err-1
2027-01-06T10:00:00.310Z charging order 7 recv=req-7
2027-01-06T10:00:00.320Z UPDATE orders send=sql-1
