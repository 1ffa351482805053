2027-01-06T09:59:59.900Z vacuum started
2027-01-06T10:00:00.020Z waiting for a lock recv=sql-1
2027-01-06T10:00:00.070Z lock timeout send=err-1
2027-01-06T10:00:00.350Z vacuum finished
